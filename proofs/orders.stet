// Why a situation shows just the breaks of an order that the moves which led to it show.

part of orders

proof fn situation_tells_what_was_missed(level: Level, order: [Text], made: [Move], key: KeyId) {
  require can_play(level, opening(level), made)

  spec now = after(level, opening(level), made)
  claim can_take_early(level, order, now, key)
    == (is_allowed(level, now, :collect(key)) and is_too_early(level, order, made, key))

  prove every other in 0..level.keys.size {
    (now.keys.get(other) == :lying) == not made.has(:collect(other))
  } by {
    promises.key_lies_until_collected(level, opening(level), made, other)
    promises.collected_key_never_lies(level, opening(level), made, other)
  }
}

pub proof fn early_key_breaks_order(level: Level, order: [Text], made: [Move], key: KeyId) {
  require can_play(level, opening(level), made)
  require can_take_early(level, order, after(level, opening(level), made), key)
  claim breaks_order(level, order, made + [:collect(key)])

  situation_tells_what_was_missed(level, order, made, key)
  promises.plays_one_more(level, opening(level), made, :collect(key))
}

pub proof fn break_takes_early_key(level: Level, order: [Text], moves: [Move]) {
  require breaks_order(level, order, moves)
  claim not is_in_order(level, order, after(level, opening(level), moves[..moves.size - 1]))

  promises.plays_one_fewer(level, opening(level), moves)
  if moves.last() is some(:collect(key)) {
    situation_tells_what_was_missed(level, order, moves[..moves.size - 1], key)
  }
}
