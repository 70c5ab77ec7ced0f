// Lemmas about the definitions in promises.stet.

part of promises

pub proof fn playable_moves_use_keys_fairly(level: Level, moves: [Move]) {
  require can_play(level, opening(level), moves)
  claim uses_keys_fairly(level, moves)

  prove every at, move in moves {
    if key_used(move) is some(key) {
      moves[..at].has(:collect(key))
        and if is_spent_by_use(level, key) { moves[..at].all(earlier => key_used(earlier) != key) }
    }
  } by {
    if key_used(move) is some(key) { history_of_key(level, opening(level), moves, at, key) }
  }
}

proof fn history_of_key(level: Level, now: Situation, moves: [Move], at: Int, key: KeyId) {
  require can_play(level, now, moves) and 0 <= at < moves.size and key_used(moves[at]) == key
  claim now.keys.get(key) == :held
    or (now.keys.get(key) == :lying and moves[..at].has(:collect(key)))
  claim if is_spent_by_use(level, key) {
    every earlier in 0..at { key_used(moves[earlier]) != key }
  }

  if at > 0 {
    history_of_key(level, outcome(level, now, moves[0]), moves[1..], at - 1, key)
  }
}

pub proof fn key_lies_until_collected(level: Level, now: Situation, moves: [Move], key: KeyId) {
  claim if now.keys.get(key) == :lying and not moves.has(:collect(key)) {
    after(level, now, moves).keys.get(key) == :lying
  }

  if moves.first() is some(move) {
    key_lies_until_collected(level, outcome(level, now, move), moves[1..], key)
  }
}

pub proof fn collected_key_never_lies(level: Level, now: Situation, moves: [Move], key: KeyId) {
  require can_play(level, now, moves)
  claim if now.keys.get(key) != :lying or moves.has(:collect(key)) {
    after(level, now, moves).keys.get(key) != :lying
  }

  if moves.first() is some(move) {
    collected_key_never_lies(level, outcome(level, now, move), moves[1..], key)
  }
}

pub proof fn wins_at_goal(level: Level, now: Situation, barred: [DoorId]) {
  claim if now.place == level.goal { can_win_without(level, now, barred) }

  wins_by(level, now, Plan { moves: [] }, barred)
}

pub proof fn wins_a_move_earlier(level: Level, now: Situation, move: Move, barred: [DoorId]) {
  require is_allowed(level, now, move) and not move.goes_through(barred)
  require can_win_without(level, outcome(level, now, move), barred)
  claim can_win_without(level, now, barred)

  prove every plan: Plan {
    if wins_without(level, outcome(level, now, move), plan.moves, barred) {
      can_win_without(level, now, barred)
    }
  } by {
    prove ([move] + plan.moves)[1..] == plan.moves
    wins_by(level, now, Plan { moves: [move] + plan.moves }, barred)
  }
}

proof fn wins_by(level: Level, now: Situation, plan: Plan, barred: [DoorId]) {
  claim if wins_without(level, now, plan.moves, barred) { can_win_without(level, now, barred) }
}

pub proof fn gets_there_by(level: Level, plan: Plan) {
  require can_play(level, opening(level), plan.moves)
  claim can_get_into(level, after(level, opening(level), plan.moves))
  claim can_get_to(level, after(level, opening(level), plan.moves).place)
}

pub proof fn plays_one_more(level: Level, now: Situation, moves: [Move], move: Move) {
  require can_play(level, now, moves) and is_allowed(level, after(level, now, moves), move)
  claim can_play(level, now, moves + [move])
  claim after(level, now, moves + [move]) == outcome(level, after(level, now, moves), move)

  if moves.first() is some(first) {
    plays_one_more(level, outcome(level, now, first), moves[1..], move)
  }
}

pub proof fn plays_one_fewer(level: Level, now: Situation, moves: [Move]) {
  require can_play(level, now, moves) and moves.size > 0

  spec made = moves[..moves.size - 1]
  claim can_play(level, now, made) and is_allowed(level, after(level, now, made), moves[made.size])

  if moves.size > 1 {
    plays_one_fewer(level, outcome(level, now, moves[0]), moves[1..])
  }
}

pub proof fn has_more_by(level: Level, situations: Situations, count: Int) {
  claim if are_more_than(level, situations, count) { has_more_situations_than(level, count) }
}
