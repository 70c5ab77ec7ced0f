// What the package promises, defined by the rules of play alone. None of this is compiled.

part proofs/promises

import ./levels { DoorId, KeyId, Level }
import ./play { Move, Situation, is_allowed, is_spent_by_use, opening, outcome }

// Some moves, however many.
pub spec data Plan { moves: List<Move> }

pub spec data Situations { items: List<Situation> }

// Whatever moves a player has made, there are more that lead to the goal.
pub spec fn never_strands(level: Level) -> Bool {
  every plan: Plan { can_win(level, after(level, opening(level), plan.moves)) }
}

// A player can make these moves from the start, and then has no way to the goal.
pub spec fn strands(level: Level, moves: [Move]) -> Bool {
  can_play(level, opening(level), moves) and not can_win(level, after(level, opening(level), moves))
}

// No way from the start to the goal has fewer moves than this.
pub spec fn takes_at_least(level: Level, count: Int) -> Bool {
  every plan: Plan {
    if wins(level, opening(level), plan.moves) { plan.moves.size >= count }
  }
}

// No player can be stranded in fewer moves than this.
pub spec fn is_safe_before(level: Level, count: Int) -> Bool {
  every plan: Plan {
    if strands(level, plan.moves) { plan.moves.size >= count }
  }
}

// Every way from the start to the goal, however long, picks up this key.
pub spec fn needs_key(level: Level, key: KeyId) -> Bool {
  every plan: Plan {
    if wins(level, opening(level), plan.moves) { plan.moves.has(:collect(key)) }
  }
}

// Every way from the start to the goal, however long, goes through at least one of these doors.
pub spec fn needs_a_door(level: Level, doors: [DoorId]) -> Bool {
  every plan: Plan {
    if wins(level, opening(level), plan.moves) {
      any move in plan.moves {
        move is :walk(door) | :walk_with(door, _) and doors.has(door)
      }
    }
  }
}

// No player can pick up a key too early, whatever way they take.
pub spec fn keeps_order(level: Level, order: [Text]) -> Bool {
  every plan: Plan { not breaks_order(level, order, plan.moves) }
}

// These moves end by picking up a key too early, and no fewer would.
pub spec fn is_shortest_break(level: Level, order: [Text], moves: [Move]) -> Bool {
  breaks_order(level, order, moves) and every plan: Plan {
    if breaks_order(level, order, plan.moves) { plan.moves.size >= moves.size }
  }
}

pub spec fn breaks_order(level: Level, order: [Text], moves: [Move]) -> Bool {
  can_play(level, opening(level), moves)
    and moves.last() is some(:collect(key))
    and is_too_early(level, order, moves[..moves.size - 1], key)
}

// The key's kind is listed after one that the moves made so far have missed.
pub spec fn is_too_early(level: Level, order: [Text], made: [Move], key: Int) -> Bool {
  any turn in 0..order.size {
    is_of_kind(level, key, order[turn])
      and any earlier in 0..turn { misses(level, made, order[earlier]) }
  }
}

// The level has a key of this kind, and the moves pick up none.
pub spec fn misses(level: Level, moves: [Move], kind: Str) -> Bool {
  (any key in 0..level.keys.size { is_of_kind(level, key, kind) })
    and every key in 0..level.keys.size {
      if is_of_kind(level, key, kind) { not moves.has(:collect(key)) }
    }
}

pub spec fn is_of_kind(level: Level, key: Int, name: Str) -> Bool {
  level.keys.get(key) is some(placed)
    and level.kinds.get(placed.kind) is some(kind)
    and kind.name == name
}

// The level strands nobody, and has no more situations than the budget.
pub spec fn is_safe_within(level: Level, budget: Int) -> Bool {
  never_strands(level) and not has_more_situations_than(level, budget)
}

// A player can get into exactly this many different situations.
pub spec fn has_situations(level: Level, count: Int) -> Bool {
  has_more_situations_than(level, count - 1) and not has_more_situations_than(level, count)
}

pub spec fn has_more_situations_than(level: Level, count: Int) -> Bool {
  any situations: Situations { are_more_than(level, situations, count) }
}

pub spec fn are_more_than(level: Level, situations: Situations, count: Int) -> Bool {
  situations.items.size > count
    and situations.items.all_distinct(situation => situation)
    and every situation in situations.items { can_get_into(level, situation) }
}

// A player can get to every place in the level that they could get to in the given one.
pub spec fn seals_nothing_off(level: Level, given: Level) -> Bool {
  every place in 0..given.places.size {
    if can_get_to(given, place) { can_get_to(level, place) }
  }
}

// A player can go through every door in the level that they could go through in the given one,
// though perhaps in one direction only.
pub spec fn blocks_no_door(level: Level, given: Level) -> Bool {
  every door in 0..given.doors.size {
    if can_go_through(given, door) { can_go_through(level, door) }
  }
}

// Nobody can go through a door in the level that nobody could go through in the given one.
pub spec fn keeps_doors_shut(level: Level, given: Level) -> Bool {
  every door in 0..given.doors.size {
    if not can_go_through(given, door) { not can_go_through(level, door) }
  }
}

// Each key that every way to the goal picks up in the given level is picked up by every way in this
// one.
pub spec fn keeps_keys_needed(level: Level, given: Level) -> Bool {
  every key in 0..given.keys.size {
    if needs_key(given, key) { needs_key(level, key) }
  }
}

pub spec fn can_go_through(level: Level, door: Int) -> Bool {
  any plan: Plan {
    can_play(level, opening(level), plan.moves)
      and can_go_through_now(level, after(level, opening(level), plan.moves), door)
  }
}

pub spec fn can_go_through_now(level: Level, now: Situation, door: Int) -> Bool {
  any move: Move { move.door_walked() == door and is_allowed(level, now, move) }
}

pub spec fn can_get_to(level: Level, place: Int) -> Bool {
  any plan: Plan {
    can_play(level, opening(level), plan.moves)
      and after(level, opening(level), plan.moves).place == place
  }
}

pub spec fn can_get_into(level: Level, situation: Situation) -> Bool {
  any plan: Plan {
    can_play(level, opening(level), plan.moves)
      and after(level, opening(level), plan.moves) == situation
  }
}

pub spec fn can_win(level: Level, now: Situation) -> Bool {
  any plan: Plan { wins(level, now, plan.moves) }
}

pub spec fn wins(level: Level, now: Situation, moves: [Move]) -> Bool {
  can_play(level, now, moves) and after(level, now, moves).place == level.goal
}

pub spec fn can_win_without(level: Level, now: Situation, barred: [DoorId]) -> Bool {
  any plan: Plan { wins_without(level, now, plan.moves, barred) }
}

pub spec fn wins_without(level: Level, now: Situation, moves: [Move], barred: [DoorId]) -> Bool {
  wins(level, now, moves) and every move in moves { not move.goes_through(barred) }
}

// Each move is allowed when its turn comes.
pub spec fn can_play(level: Level, now: Situation, moves: [Move]) -> Bool {
  move = moves.first() else return true
  is_allowed(level, now, move) and can_play(level, outcome(level, now, move), moves[1..])
}

pub spec fn after(level: Level, now: Situation, moves: [Move]) -> Situation {
  move = moves.first() else return now
  after(level, outcome(level, now, move), moves[1..])
}

// This reads the moves alone, and not the rules, so that a mistake in the rules can't hide here. A
// key is collected before it's used, and a key that's used up by a lock is never used again.
pub spec fn uses_keys_fairly(level: Level, moves: [Move]) -> Bool {
  every at, move in moves {
    if key_used(move) is some(key) {
      moves[..at].has(:collect(key))
        and if is_spent_by_use(level, key) { moves[..at].all(earlier => key_used(earlier) != key) }
    }
  }
}

pub spec fn key_used(move: Move) -> KeyId? {
  if move is :walk_with(_, key) | :spend(_, key) { key } else { none }
}
