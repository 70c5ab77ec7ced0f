// The definitions and lemmas behind the claims in atlas.stet.

part of atlas

// The first situation is the opening, and each arrival is a move that really leads where it says.
spec fn is_truthful(level: Level, arrivals: Map<Situation, List<Arrival>>) -> Bool {
  arrivals.size > 0 and arrivals.key_at(0) == opening(level) and every at in 0..arrivals.size {
    fits(level, arrivals.key_at(at)) and every way in arrivals.value_at(at) {
      way.from < arrivals.size
        and is_allowed(level, arrivals.key_at(way.from), way.move)
        and outcome(level, arrivals.key_at(way.from), way.move) == arrivals.key_at(at)
    }
  }
}

// Every move from the first `count` situations is on the chart.
spec fn is_explored(level: Level, arrivals: Map<Situation, List<Arrival>>, count: Int) -> Bool {
  count <= arrivals.size and every at in 0..count {
    every move: Move {
      if is_allowed(level, arrivals.key_at(at), move) { is_recorded(level, arrivals, at, move) }
    }
  }
}

// Each situation after the opening was found from an earlier one, no later than `latest`. No way
// into it, or into any that follows it, comes from a situation that's earlier still.
spec fn is_breadth_first(arrivals: Map<Situation, List<Arrival>>, latest: Int) -> Bool {
  every at in 1..arrivals.size {
    arrivals.value_at(at).size > 0
      and arrivals.value_at(at)[0].from < at
      and arrivals.value_at(at)[0].from <= latest
      and every later in at..arrivals.size {
        every way in arrivals.value_at(later) { arrivals.value_at(at)[0].from <= way.from }
      }
  }
}

spec fn is_recorded(
  level: Level,
  arrivals: Map<Situation, List<Arrival>>,
  from: Int,
  move: Move,
) -> Bool {
  0 <= from < arrivals.size
    and leads_to(arrivals, Arrival { from, move }, outcome(level, arrivals.key_at(from), move))
}

spec fn leads_to(
  arrivals: Map<Situation, List<Arrival>>,
  way: Arrival,
  situation: Situation,
) -> Bool {
  arrivals.get(situation) is some(ways) and ways.has(way)
}

// The goal can be reached from every situation that's marked, by no barred door.
spec fn Atlas.marks_only_winners(
  self,
  level: Level,
  barred: [DoorId],
  is_winner: [Bool],
  pending: [Size],
) -> Bool {
  is_winner.size == @arrivals.size
    and (every at in pending { at < is_winner.size and is_winner[at] })
    and every at in 0..is_winner.size {
      if is_winner[at] { can_win_without(level, @arrivals.key_at(at), barred) }
    }
}

// Every situation at the goal is marked, and so is every way into one that's marked and dealt with,
// unless it's through a barred door.
spec fn Atlas.misses_none(
  self,
  level: Level,
  barred: [DoorId],
  is_winner: [Bool],
  pending: [Size],
  current: Int,
) -> Bool {
  is_winner.size == @arrivals.size and every at in 0..is_winner.size {
    (if @arrivals.key_at(at).place == level.goal { is_winner[at] })
      and if is_winner[at] and at != current and not pending.has(at) {
        every way in @arrivals.value_at(at) {
          way.move.goes_through(barred) or is_winner.get(way.from) == true
        }
      }
  }
}

proof fn winners_are_marked(
  atlas: Atlas,
  level: Level,
  barred: [DoorId],
  is_winner: [Bool],
  at: Int,
  moves: [Move],
) {
  require atlas.charts(level)
    and atlas.misses_none(level, barred, is_winner, [], -1)
    and 0 <= at < is_winner.size
  claim if wins_without(level, atlas.arrivals.key_at(at), moves, barred) { is_winner[at] }

  now = atlas.arrivals.key_at(at)
  if moves.first() is some(move) and is_allowed(level, now, move) {
    if atlas.arrivals.position(outcome(level, now, move)) is some(next) {
      winners_are_marked(atlas, level, barred, is_winner, next, moves[1..])
    }
  }
}

proof fn stays_on_chart(atlas: Atlas, level: Level, now: Situation, moves: [Move]) {
  require atlas.charts(level) and atlas.arrivals.has(now)
  claim atlas.arrivals.has(after(level, now, moves))

  if moves.first() is some(move) and atlas.arrivals.position(now) is some(at) {
    stays_on_chart(atlas, level, outcome(level, now, move), moves[1..])
  }
}

proof fn all_safe_never_strands(atlas: Atlas, level: Level) {
  require atlas.charts(level)
  claim if every at in 0..atlas.arrivals.size { can_win(level, atlas.arrivals.key_at(at)) } {
    never_strands(level)
  }

  prove every plan: Plan { atlas.arrivals.has(after(level, opening(level), plan.moves)) } by {
    stays_on_chart(atlas, level, opening(level), plan.moves)
  }
}

// None of the first `count` situations is at the goal with this key still lying.
spec fn Atlas.finishes_have_key(self, level: Level, key: Int, count: Int) -> Bool {
  count <= @arrivals.size and every at in 0..count {
    if @arrivals.key_at(at).place == level.goal { @arrivals.key_at(at).keys.get(key) != :lying }
  }
}

proof fn key_at_every_finish_is_needed(atlas: Atlas, level: Level, key: KeyId) {
  require atlas.charts(level) and key < level.keys.size
  claim if atlas.finishes_have_key(level, key, atlas.arrivals.size) { needs_key(level, key) }

  if atlas.finishes_have_key(level, key, atlas.arrivals.size) {
    prove every plan: Plan {
      if wins(level, opening(level), plan.moves) { plan.moves.has(:collect(key)) }
    } by {
      stays_on_chart(atlas, level, opening(level), plan.moves)
      promises.key_lies_until_collected(level, opening(level), plan.moves, key)
    }
  }
}

proof fn needed_key_is_at_every_finish(atlas: Atlas, level: Level, key: KeyId) {
  require atlas.charts(level)
  claim if needs_key(level, key) { atlas.finishes_have_key(level, key, atlas.arrivals.size) }

  prove every at in 0..atlas.arrivals.size {
    if needs_key(level, key) and atlas.arrivals.key_at(at).place == level.goal {
      atlas.arrivals.key_at(at).keys.get(key) != :lying
    }
  } by {
    plan = Plan { moves: way_to(atlas.arrivals, at) }
    way_leads_there(level, atlas.arrivals, at)
    promises.collected_key_never_lies(level, opening(level), plan.moves, key)
  }
}

// The moves that lead to a situation by the first way into each.
spec fn way_to(arrivals: Map<Situation, List<Arrival>>, at: Int) -> [Move] {
  decreases max(at, 0)

  if not 0 < at < arrivals.size { return [] }

  first = arrivals.value_at(at).first() else return []
  if first.from < at { way_to(arrivals, first.from) + [first.move] } else { [] }
}

proof fn way_leads_there(level: Level, arrivals: Map<Situation, List<Arrival>>, at: Int) {
  require is_truthful(level, arrivals) and is_breadth_first(arrivals, arrivals.size)
  require 0 <= at < arrivals.size
  claim can_play(level, opening(level), way_to(arrivals, at))
  claim after(level, opening(level), way_to(arrivals, at)) == arrivals.key_at(at)
  decreases at

  if at > 0 {
    first = arrivals.value_at(at)[0]
    way_leads_there(level, arrivals, first.from)
    promises.plays_one_more(level, opening(level), way_to(arrivals, first.from), first.move)
  }
}

// This holds of an unfinished chart too, which is how one is known to be over its budget.
proof fn charted_situations_are_real(
  level: Level,
  arrivals: Map<Situation, List<Arrival>>,
  count: Int,
) {
  require is_truthful(level, arrivals) and is_breadth_first(arrivals, arrivals.size)
  claim if count < arrivals.size { has_more_situations_than(level, count) }

  prove every at in 0..arrivals.size { can_get_into(level, arrivals.key_at(at)) } by {
    way_leads_there(level, arrivals, at)
    promises.gets_there_by(level, Plan { moves: way_to(arrivals, at) })
  }

  promises.has_more_by(level, Situations { items: arrivals.keys() }, count)
}

proof fn no_situation_is_missed(atlas: Atlas, level: Level, count: Int) {
  require atlas.charts(level)
  claim if count >= atlas.arrivals.size { not has_more_situations_than(level, count) }

  prove every plan: Plan { atlas.arrivals.has(after(level, opening(level), plan.moves)) } by {
    stays_on_chart(atlas, level, opening(level), plan.moves)
  }

  prove every situations: Situations {
    if are_more_than(level, situations, count) { count < atlas.arrivals.size }
  } by {
    pigeonhole(situations.items, situation => situation, atlas.arrivals.keys())
  }
}

// One of the first `count` situations is at this place.
spec fn Atlas.has_place(self, place: Int, count: Int) -> Bool {
  count <= @arrivals.size and any at in 0..count { @arrivals.key_at(at).place == place }
}

proof fn charted_places_are_real(atlas: Atlas, level: Level, place: Int) {
  require atlas.charts(level)
  claim atlas.has_place(place, atlas.arrivals.size) == can_get_to(level, place)

  prove every at in 0..atlas.arrivals.size {
    can_get_to(level, atlas.arrivals.key_at(at).place)
  } by {
    way_leads_there(level, atlas.arrivals, at)
  }

  prove every plan: Plan {
    atlas.has_place(after(level, opening(level), plan.moves).place, atlas.arrivals.size)
  } by {
    stays_on_chart(atlas, level, opening(level), plan.moves)
  }
}

// Some way into one of the first `count` situations goes through this door.
spec fn Atlas.has_walk(self, door: Int, count: Int) -> Bool {
  count <= @arrivals.size and any at in 0..count { any_walks(@arrivals.value_at(at), door) }
}

spec fn any_walks(ways: [Arrival], door: Int) -> Bool {
  any way in ways { way.move.door_walked() == door }
}

proof fn charted_walks_are_real(atlas: Atlas, level: Level, door: Int) {
  require atlas.charts(level)
  claim if atlas.has_walk(door, atlas.arrivals.size) { can_go_through(level, door) }

  prove every at in 0..atlas.arrivals.size {
    if can_go_through_now(level, atlas.arrivals.key_at(at), door) { can_go_through(level, door) }
  } by {
    way_leads_there(level, atlas.arrivals, at)
  }
}

proof fn real_walks_are_charted(atlas: Atlas, level: Level, door: Int) {
  require atlas.charts(level)
  claim if can_go_through(level, door) { atlas.has_walk(door, atlas.arrivals.size) }

  prove every plan: Plan {
    if can_go_through_now(level, after(level, opening(level), plan.moves), door) {
      atlas.has_walk(door, atlas.arrivals.size)
    }
  } by {
    stays_on_chart(atlas, level, opening(level), plan.moves)
  }
}

spec fn Atlas.depth(self, at: Int) -> Int { way_to(@arrivals, at).size }

proof fn later_is_deeper(atlas: Atlas, level: Level, earlier: Int, later: Int) {
  require atlas.charts(level) and 0 <= earlier <= later < atlas.arrivals.size
  claim atlas.depth(earlier) <= atlas.depth(later)
  decreases later

  if earlier > 0 {
    later_is_deeper(
      atlas,
      level,
      atlas.arrivals.value_at(earlier)[0].from,
      atlas.arrivals.value_at(later)[0].from,
    )
  }
}

// A move leads at most one step deeper, so it takes as many moves as the depths differ by to get
// to the target or past it.
proof fn fewer_moves_end_earlier(atlas: Atlas, level: Level, at: Int, moves: [Move], target: Int) {
  require atlas.charts(level)
    and 0 <= at < atlas.arrivals.size
    and 0 <= target < atlas.arrivals.size
  claim if atlas.depth(at) + moves.size < atlas.depth(target) {
    atlas.comes_before(after(level, atlas.arrivals.key_at(at), moves), target)
  }

  decreases moves.size

  now = atlas.arrivals.key_at(at)
  if moves.first() is some(move) {
    if atlas.arrivals.position(outcome(level, now, move)) is some(next) {
      if next > 0 and is_allowed(level, now, move) {
        later_is_deeper(atlas, level, atlas.arrivals.value_at(next)[0].from, at)
      }

      // The first way into `next` comes from a situation that's no deeper than this one.
      prove atlas.depth(next) <= atlas.depth(at) + 1
      fewer_moves_end_earlier(atlas, level, next, moves[1..], target)
    }
  } else if target <= at {
    later_is_deeper(atlas, level, target, at)
  }
}

// In none of the first `count` situations can a key be picked up too early.
spec fn Atlas.is_in_order_before(self, level: Level, order: [Text], count: Int) -> Bool {
  count <= @arrivals.size
    and every at in 0..count { is_in_order(level, order, @arrivals.key_at(at)) }
}

proof fn break_comes_later(atlas: Atlas, level: Level, order: [Text], count: Int, moves: [Move]) {
  require atlas.is_in_order_before(level, order, count) and breaks_order(level, order, moves)
  claim not atlas.comes_before(after(level, opening(level), moves[..moves.size - 1]), count)

  orders.break_takes_early_key(level, order, moves)
}
