// What the package promises, defined by the rules of play alone. None of this is compiled.

import ./levels { DoorId, KeyId, Level }
import ./play { Move, Situation, is_allowed, is_spent_by_use, opening, outcome }

// Some moves, however many.
pub spec data Plan { moves: List<Move> }

pub spec data Situations { items: List<Situation> }

// Whatever moves a player has made, there are more that lead to the goal.
pub spec fn never_strands(level: Level) -> Bool {
  every plan: Plan { can_win(level, after(level, opening(level), plan.moves)) }
}

// A player can make these moves from the start, and then has no way to the goal.
pub spec fn strands(level: Level, moves: [Move]) -> Bool {
  can_play(level, opening(level), moves) and not can_win(level, after(level, opening(level), moves))
}

// No way from the start to the goal has fewer moves than this.
pub spec fn takes_at_least(level: Level, count: Int) -> Bool {
  every plan: Plan {
    if wins(level, opening(level), plan.moves) { plan.moves.size >= count }
  }
}

// No player can be stranded in fewer moves than this.
pub spec fn is_safe_before(level: Level, count: Int) -> Bool {
  every plan: Plan {
    if strands(level, plan.moves) { plan.moves.size >= count }
  }
}

// Every way from the start to the goal, however long, picks up this key.
pub spec fn needs_key(level: Level, key: KeyId) -> Bool {
  every plan: Plan {
    if wins(level, opening(level), plan.moves) { plan.moves.has(:collect(key)) }
  }
}

// Every way from the start to the goal, however long, goes through at least one of these doors.
pub spec fn needs_a_door(level: Level, doors: [DoorId]) -> Bool {
  every plan: Plan {
    if wins(level, opening(level), plan.moves) {
      any move in plan.moves {
        move is :walk(door) | :walk_with(door, _) and doors.has(door)
      }
    }
  }
}

// No player can pick up a key too early, whatever way they take.
pub spec fn keeps_order(level: Level, order: [Text]) -> Bool {
  every plan: Plan { not breaks_order(level, order, plan.moves) }
}

// These moves end by picking up a key too early, and no fewer would.
pub spec fn is_shortest_break(level: Level, order: [Text], moves: [Move]) -> Bool {
  breaks_order(level, order, moves) and every plan: Plan {
    if breaks_order(level, order, plan.moves) { plan.moves.size >= moves.size }
  }
}

pub spec fn breaks_order(level: Level, order: [Text], moves: [Move]) -> Bool {
  can_play(level, opening(level), moves)
    and moves.last() is some(:collect(key))
    and is_too_early(level, order, moves[..moves.size - 1], key)
}

// The key's kind is listed after one that the moves made so far have missed.
pub spec fn is_too_early(level: Level, order: [Text], made: [Move], key: Int) -> Bool {
  any turn in 0..order.size {
    is_of_kind(level, key, order[turn])
      and any earlier in 0..turn { misses(level, made, order[earlier]) }
  }
}

// The level has a key of this kind, and the moves pick up none.
pub spec fn misses(level: Level, moves: [Move], kind: Str) -> Bool {
  (any key in 0..level.keys.size { is_of_kind(level, key, kind) })
    and every key in 0..level.keys.size {
      if is_of_kind(level, key, kind) { not moves.has(:collect(key)) }
    }
}

pub spec fn is_of_kind(level: Level, key: Int, name: Str) -> Bool {
  level.keys.get(key) is some(placed)
    and level.kinds.get(placed.kind) is some(kind)
    and kind.name == name
}

// The level strands nobody, and has no more situations than the budget.
pub spec fn is_safe_within(level: Level, budget: Int) -> Bool {
  never_strands(level) and not has_more_situations_than(level, budget)
}

// A player can get into exactly this many different situations.
pub spec fn has_situations(level: Level, count: Int) -> Bool {
  has_more_situations_than(level, count - 1) and not has_more_situations_than(level, count)
}

pub spec fn has_more_situations_than(level: Level, count: Int) -> Bool {
  any situations: Situations { are_more_than(level, situations, count) }
}

pub spec fn are_more_than(level: Level, situations: Situations, count: Int) -> Bool {
  situations.items.size > count
    and situations.items.all_distinct(situation => situation)
    and every situation in situations.items { can_get_into(level, situation) }
}

// A player can get to every place in the level that they could get to in the given one.
pub spec fn seals_nothing_off(level: Level, given: Level) -> Bool {
  every place in 0..given.places.size {
    if can_get_to(given, place) { can_get_to(level, place) }
  }
}

// A player can go through every door in the level that they could go through in the given one,
// though perhaps in one direction only.
pub spec fn blocks_no_door(level: Level, given: Level) -> Bool {
  every door in 0..given.doors.size {
    if can_go_through(given, door) { can_go_through(level, door) }
  }
}

// Nobody can go through a door in the level that nobody could go through in the given one.
pub spec fn keeps_doors_shut(level: Level, given: Level) -> Bool {
  every door in 0..given.doors.size {
    if not can_go_through(given, door) { not can_go_through(level, door) }
  }
}

// Each key that every way to the goal picks up in the given level is picked up by every way in this
// one.
pub spec fn keeps_keys_needed(level: Level, given: Level) -> Bool {
  every key in 0..given.keys.size {
    if needs_key(given, key) { needs_key(level, key) }
  }
}

pub spec fn can_go_through(level: Level, door: Int) -> Bool {
  any plan: Plan {
    can_play(level, opening(level), plan.moves)
      and can_go_through_now(level, after(level, opening(level), plan.moves), door)
  }
}

pub spec fn can_go_through_now(level: Level, now: Situation, door: Int) -> Bool {
  any move: Move { move.door_walked() == door and is_allowed(level, now, move) }
}

pub spec fn can_get_to(level: Level, place: Int) -> Bool {
  any plan: Plan {
    can_play(level, opening(level), plan.moves)
      and after(level, opening(level), plan.moves).place == place
  }
}

pub spec fn can_get_into(level: Level, situation: Situation) -> Bool {
  any plan: Plan {
    can_play(level, opening(level), plan.moves)
      and after(level, opening(level), plan.moves) == situation
  }
}

pub spec fn can_win(level: Level, now: Situation) -> Bool {
  any plan: Plan { wins(level, now, plan.moves) }
}

pub spec fn wins(level: Level, now: Situation, moves: [Move]) -> Bool {
  can_play(level, now, moves) and after(level, now, moves).place == level.goal
}

pub spec fn can_win_without(level: Level, now: Situation, barred: [DoorId]) -> Bool {
  any plan: Plan { wins_without(level, now, plan.moves, barred) }
}

pub spec fn wins_without(level: Level, now: Situation, moves: [Move], barred: [DoorId]) -> Bool {
  wins(level, now, moves) and every move in moves { not move.goes_through(barred) }
}

// Each move is allowed when its turn comes.
pub spec fn can_play(level: Level, now: Situation, moves: [Move]) -> Bool {
  move = moves.first() else return true
  is_allowed(level, now, move) and can_play(level, outcome(level, now, move), moves[1..])
}

pub spec fn after(level: Level, now: Situation, moves: [Move]) -> Situation {
  move = moves.first() else return now
  after(level, outcome(level, now, move), moves[1..])
}

// This reads the moves alone, and not the rules, so that a mistake in the rules can't hide here. A
// key is collected before it's used, and a key that's used up by a lock is never used again.
pub spec fn uses_keys_fairly(level: Level, moves: [Move]) -> Bool {
  every at, move in moves {
    if key_used(move) is some(key) {
      moves[..at].has(:collect(key))
        and if is_spent_by_use(level, key) { moves[..at].all(earlier => key_used(earlier) != key) }
    }
  }
}

pub spec fn key_used(move: Move) -> KeyId? {
  if move is :walk_with(_, key) | :spend(_, key) { key } else { none }
}

pub proof fn playable_moves_use_keys_fairly(level: Level, moves: [Move]) {
  require can_play(level, opening(level), moves)
  claim uses_keys_fairly(level, moves)

  prove every at, move in moves {
    if key_used(move) is some(key) {
      moves[..at].has(:collect(key))
        and if is_spent_by_use(level, key) { moves[..at].all(earlier => key_used(earlier) != key) }
    }
  } by {
    if key_used(move) is some(key) { history_of_key(level, opening(level), moves, at, key) }
  }
}

proof fn history_of_key(level: Level, now: Situation, moves: [Move], at: Int, key: KeyId) {
  require can_play(level, now, moves) and 0 <= at < moves.size and key_used(moves[at]) == key
  claim now.keys.get(key) == :held
    or (now.keys.get(key) == :lying and moves[..at].has(:collect(key)))
  claim if is_spent_by_use(level, key) {
    every earlier in 0..at { key_used(moves[earlier]) != key }
  }

  if at > 0 {
    history_of_key(level, outcome(level, now, moves[0]), moves[1..], at - 1, key)
  }
}

pub proof fn key_lies_until_collected(level: Level, now: Situation, moves: [Move], key: KeyId) {
  claim if now.keys.get(key) == :lying and not moves.has(:collect(key)) {
    after(level, now, moves).keys.get(key) == :lying
  }

  if moves.first() is some(move) {
    key_lies_until_collected(level, outcome(level, now, move), moves[1..], key)
  }
}

pub proof fn collected_key_never_lies(level: Level, now: Situation, moves: [Move], key: KeyId) {
  require can_play(level, now, moves)
  claim if now.keys.get(key) != :lying or moves.has(:collect(key)) {
    after(level, now, moves).keys.get(key) != :lying
  }

  if moves.first() is some(move) {
    collected_key_never_lies(level, outcome(level, now, move), moves[1..], key)
  }
}

pub proof fn wins_at_goal(level: Level, now: Situation, barred: [DoorId]) {
  claim if now.place == level.goal { can_win_without(level, now, barred) }

  wins_by(level, now, Plan { moves: [] }, barred)
}

pub proof fn wins_a_move_earlier(level: Level, now: Situation, move: Move, barred: [DoorId]) {
  require is_allowed(level, now, move) and not move.goes_through(barred)
  require can_win_without(level, outcome(level, now, move), barred)
  claim can_win_without(level, now, barred)

  prove every plan: Plan {
    if wins_without(level, outcome(level, now, move), plan.moves, barred) {
      can_win_without(level, now, barred)
    }
  } by {
    prove ([move] + plan.moves)[1..] == plan.moves
    wins_by(level, now, Plan { moves: [move] + plan.moves }, barred)
  }
}

proof fn wins_by(level: Level, now: Situation, plan: Plan, barred: [DoorId]) {
  claim if wins_without(level, now, plan.moves, barred) { can_win_without(level, now, barred) }
}

pub proof fn gets_there_by(level: Level, plan: Plan) {
  require can_play(level, opening(level), plan.moves)
  claim can_get_into(level, after(level, opening(level), plan.moves))
  claim can_get_to(level, after(level, opening(level), plan.moves).place)
}

pub proof fn plays_one_more(level: Level, now: Situation, moves: [Move], move: Move) {
  require can_play(level, now, moves) and is_allowed(level, after(level, now, moves), move)
  claim can_play(level, now, moves + [move])
  claim after(level, now, moves + [move]) == outcome(level, after(level, now, moves), move)

  if moves.first() is some(first) {
    plays_one_more(level, outcome(level, now, first), moves[1..], move)
  }
}

pub proof fn plays_one_fewer(level: Level, now: Situation, moves: [Move]) {
  require can_play(level, now, moves) and moves.size > 0

  spec made = moves[..moves.size - 1]
  claim can_play(level, now, made) and is_allowed(level, after(level, now, made), moves[made.size])

  if moves.size > 1 {
    plays_one_fewer(level, outcome(level, now, moves[0]), moves[1..])
  }
}

pub proof fn has_more_by(level: Level, situations: Situations, count: Int) {
  claim if are_more_than(level, situations, count) { has_more_situations_than(level, count) }
}
