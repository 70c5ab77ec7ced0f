// Charts every situation that a player can get into on a level.

part proofs/atlas

import ./levels { DoorId, KeyId, Level, PlaceId }
import ./orders { is_in_order }
import ./play { Move, Situation, fits, is_allowed, opening, outcome }
import ./promises {
  Plan, Situations, after, are_more_than, breaks_order, is_shortest_break, keeps_order,
  can_get_into, can_get_to, can_go_through, can_go_through_now, can_play, can_win, can_win_without,
  has_more_situations_than, has_situations, needs_a_door, needs_key, never_strands, wins,
  wins_without,
}

// A way into a situation, from the one at position `from`.
data Arrival { from: Size, move: Move }

// Situations are in breadth-first order, so the first arrival at each is on a shortest way to it.
pub type Atlas { arrivals: Map<Situation, List<Arrival>> }

// Returns none if the level has more situations than the budget.
pub fn Atlas.chart(level: Level, budget: Size) -> Atlas? {
  claim if result is some(atlas) { atlas.charts(level) and atlas.size() <= budget }
  claim if result is some(atlas) { has_situations(level, atlas.size()) }
  claim (result is none) == has_more_situations_than(level, budget)

  var arrivals = Map<Situation, List<Arrival>>()
  arrivals[play.first_situation(level)] = []

  var from = 0
  while from < arrivals.size {
    // The chart has only real moves, and has every move from the situations before `from`.
    invariant is_truthful(level, arrivals) and is_explored(level, arrivals, from)
    invariant is_breadth_first(arrivals, from)
    decreases max(budget - from, 0)

    proof charted_situations_are_real(level, arrivals, budget)
    if arrivals.size > budget { return none }

    now = copy arrivals.key_at(from)
    moves = play.allowed_moves(level, now)
    for done, move in moves {
      invariant from < arrivals.size and arrivals.key_at(from) == now
      invariant is_truthful(level, arrivals) and is_explored(level, arrivals, from)
      invariant is_breadth_first(arrivals, from)
      invariant every made in moves[..done] { is_recorded(level, arrivals, from, made) }

      record(edit arrivals, play.make_move(level, now, move), Arrival { from, move })
    }

    from += 1
  }

  atlas = Atlas { arrivals }
  proof charted_situations_are_real(level, atlas.arrivals, atlas.size() - 1)
  proof no_situation_is_missed(atlas, level, atlas.size())
  proof no_situation_is_missed(atlas, level, budget)
  atlas
}

fn record(edit arrivals: Map<Situation, List<Arrival>>, situation: Situation, arrival: Arrival) {
  claim leads_to(arrivals, arrival, situation) and arrivals.size >= old arrivals.size
  claim every known: Situation {
    every way: Arrival {
      if leads_to(old arrivals, way, known) { leads_to(arrivals, way, known) }
    }
  }

  claim every at in 0..old arrivals.size { arrivals.key_at(at) == (old arrivals).key_at(at) }
  claim every at in old arrivals.size..arrivals.size { arrivals.key_at(at) == situation }
  claim every at in 0..arrivals.size {
    every way in arrivals.value_at(at) {
      (way == arrival and arrivals.key_at(at) == situation)
        or (at < old arrivals.size and (old arrivals).value_at(at).has(way))
    }
  }

  claim if arrival.from < old arrivals.size and is_breadth_first(old arrivals, arrival.from) {
    is_breadth_first(arrivals, arrival.from)
  }

  arrivals.get_or_insert(situation, []).push(arrival)
}

pub fn Atlas.size(self) -> Size { @arrivals.size }

// Returns the position of the nearest situation at this place.
pub fn Atlas.find_place(self, place: PlaceId) -> Size? {
  claim if result is some(at) { at < @size() and @situation(at).place == place }
  claim every earlier in 0..(result else @size()) { @situation(earlier).place != place }

  for at in 0..@arrivals.size {
    if @arrivals.key_at(at).place == place { return at }
  }

  none
}

// Returns, for each place, whether a player can get there.
pub fn Atlas.can_visit(self, level: Level) -> List<Bool> {
  proved require @charts(level)
  claim result.size == level.places.size
  claim every place in 0..result.size { result[place] == can_get_to(level, place) }

  var can_visit = List.filled(level.places.size, false)
  for at in 0..@arrivals.size {
    invariant every place in 0..can_visit.size { can_visit[place] == @has_place(place, at) }

    can_visit[@arrivals.key_at(at).place] = true
  }

  prove every place in 0..can_visit.size { can_visit[place] == can_get_to(level, place) } by {
    charted_places_are_real(self, level, place)
  }

  can_visit
}

// Returns, for each door, whether a player can go through it in some direction.
pub fn Atlas.can_use(self, level: Level) -> List<Bool> {
  proved require @charts(level)
  claim result.size == level.doors.size
  claim every door in 0..result.size { result[door] == can_go_through(level, door) }

  var can_use = List.filled(level.doors.size, false)
  for at in 0..@arrivals.size {
    // The marked doors are those on the ways into the situations so far.
    invariant every door in 0..can_use.size { can_use[door] == @has_walk(door, at) }

    for done, way in @arrivals.value_at(at) {
      invariant every door in 0..can_use.size {
        can_use[door] == (@has_walk(door, at) or any_walks(@arrivals.value_at(at)[..done], door))
      }

      if way.move.door_walked() is some(door) { can_use[door] = true }
    }
  }

  prove every door in 0..can_use.size { can_use[door] == can_go_through(level, door) } by {
    charted_walks_are_real(self, level, door)
    real_walks_are_charted(self, level, door)
  }

  can_use
}

// Returns, for each key, whether a player can get to the goal and leave it lying.
pub fn Atlas.can_skip(self, level: Level) -> List<Bool> {
  proved require @charts(level)
  claim result.size == level.keys.size
  claim every key in 0..result.size { result[key] == not needs_key(level, key) }

  var can_skip = List.filled(level.keys.size, false)
  for at in 0..@arrivals.size {
    invariant every key in 0..can_skip.size {
      can_skip[key] == not @finishes_have_key(level, key, at)
    }

    now = @arrivals.key_at(at)
    if now.place != level.goal { continue }
    for key, state in now.keys {
      if state == :lying { can_skip[key] = true }
    }
  }

  prove every key in 0..can_skip.size { can_skip[key] == not needs_key(level, key) } by {
    key_at_every_finish_is_needed(self, level, key)
    needed_key_is_at_every_finish(self, level, key)
  }

  can_skip
}

// Returns the fewest moves that end by picking up a key too early, or none if no player can.
pub fn Atlas.find_order_break(self, level: Level, order: [Text]) -> List<Move>? {
  proved require @charts(level)
  claim (result is none) == keeps_order(level, order)
  claim if result is some(moves) { is_shortest_break(level, order, moves) }

  if order.is_empty() { return none }

  for at in 0..@arrivals.size {
    // Nearer situations come first, so the first break that's found is a shortest one.
    invariant @is_in_order_before(level, order, at)

    if orders.find_early_key(level, order, @arrivals.key_at(at)) is some(key) {
      made = @moves_to(at, level)
      proof orders.early_key_breaks_order(level, order, made, key)
      prove every plan: Plan {
        if breaks_order(level, order, plan.moves) { plan.moves.size > made.size }
      } by {
        if breaks_order(level, order, plan.moves) {
          break_comes_later(self, level, order, at, plan.moves)
          shorter = Plan { moves: plan.moves[..plan.moves.size - 1] }
          prove shorter.moves.size >= made.size
        }
      }

      return made + [:collect(key)]
    }
  }

  prove every plan: Plan { not breaks_order(level, order, plan.moves) } by {
    if breaks_order(level, order, plan.moves) {
      stays_on_chart(self, level, opening(level), plan.moves[..plan.moves.size - 1])
    }
  }

  none
}

// Returns the position of the nearest situation from which the goal can't be reached.
pub fn Atlas.find_stranded(self, level: Level) -> Size? {
  proved require @charts(level)
  claim if result is some(at) {
    at < @size()
      and not can_win(level, @situation(at))
      and every earlier in 0..at { can_win(level, @situation(earlier)) }
  } else {
    never_strands(level) and any at in 0..@size() { @situation(at).place == level.goal }
  }

  is_safe = @mark_winners(level, barred: [])
  proof all_safe_never_strands(self, level)
  is_safe.find(false)
}

// Whether some way to the goal goes through none of these doors.
pub fn Atlas.can_avoid(self, level: Level, doors: [DoorId]) -> Bool {
  proved require @charts(level)
  claim result == not needs_a_door(level, doors)

  @mark_winners(level, barred: doors)[0]
}

// Returns, for each situation, whether the goal can be reached from it without going through a
// barred door.
fn Atlas.mark_winners(self, level: Level, barred: [DoorId]) -> List<Bool> {
  proved require @charts(level)
  claim result.size == @size()
  claim every at in 0..result.size { result[at] == can_win_without(level, @situation(at), barred) }

  // Marks the situations at the goal, and then works backward along the ways into marked ones.
  var is_winner = List.filled(@arrivals.size, false), pending = List<Size>()
  for at in 0..@arrivals.size {
    invariant every marked in 0..is_winner.size {
      if is_winner[marked] { pending.has(marked) }
    }

    if @arrivals.key_at(at).place == level.goal {
      proof promises.wins_at_goal(level, @arrivals.key_at(at), barred)
      is_winner[at] = true
      pending.push(at)
    }
  }

  while pending.pop() is some(at) {
    invariant @marks_only_winners(level, barred, is_winner, pending)
    invariant @misses_none(level, barred, is_winner, pending, -1)
    decreases is_winner.count(marked => not marked) + pending.size

    spec left = is_winner.count(marked => not marked) + pending.size
    for done, arrival in @arrivals.value_at(at) {
      invariant @marks_only_winners(level, barred, is_winner, pending)
      invariant @misses_none(level, barred, is_winner, pending, at)
      invariant every way in @arrivals.value_at(at)[..done] {
        way.move.goes_through(barred) or is_winner.get(way.from) == true
      }

      invariant is_winner.count(marked => not marked) + pending.size == left

      if not is_winner[arrival.from] and not arrival.move.goes_through(barred) {
        proof promises.wins_a_move_earlier(
          level,
          @arrivals.key_at(arrival.from),
          arrival.move,
          barred,
        )
        is_winner[arrival.from] = true
        pending.push(arrival.from)
      }
    }
  }

  prove every at in 0..is_winner.size {
    if can_win_without(level, @situation(at), barred) { is_winner[at] }
  } by {
    prove every plan: Plan {
      if wins_without(level, @situation(at), plan.moves, barred) { is_winner[at] }
    } by {
      winners_are_marked(self, level, barred, is_winner, at, plan.moves)
    }
  }

  is_winner
}

// Returns the fewest moves that lead from the start to the situation at this position.
pub fn Atlas.moves_to(self, target: Size, level: Level) -> List<Move> {
  proved require @charts(level) and target < @size()
  claim can_play(level, opening(level), result)
  claim after(level, opening(level), result) == @situation(target)

  // No fewer moves lead to this situation, or to any that comes after it.
  claim every plan: Plan {
    plan.moves.size >= result.size
      or @comes_before(after(level, opening(level), plan.moves), target)
  }

  var moves = Deque<Move>(), at = target
  while at > 0 {
    invariant 0 <= at < @arrivals.size and can_play(level, @situation(at), moves.items())
    invariant after(level, @situation(at), moves.items()) == @situation(target)
    invariant @depth(at) + moves.size == @depth(target)

    arrival = @arrivals.value_at(at)[0]
    moves.push_front(arrival.move)
    at = arrival.from
  }

  prove every plan: Plan {
    plan.moves.size >= moves.size or @comes_before(after(level, opening(level), plan.moves), target)
  } by {
    fewer_moves_end_earlier(self, level, 0, plan.moves, target)
  }

  moves.map(move => move)
}

pub spec fn Atlas.situation(self, at: Int) -> Situation { @arrivals.key_at(at) }

pub spec fn Atlas.comes_before(self, situation: Situation, at: Int) -> Bool {
  @arrivals.position(situation) is some(earlier) and earlier < at
}

pub spec fn Atlas.charts(self, level: Level) -> Bool {
  is_truthful(level, @arrivals)
    and is_explored(level, @arrivals, @arrivals.size)
    and is_breadth_first(@arrivals, @arrivals.size)
}
