// Charts every situation that a player can get into on a level.

import ./levels { Level, PlaceId }
import ./play { Move, Situation }

// A way into a situation, from the one at position `from`.
data Arrival { from: Size, move: Move }

// Situations are in breadth-first order, so the first arrival at each is on a shortest way to it.
pub type Atlas { arrivals: Map<Situation, List<Arrival>> }

// Returns none if the level has more situations than the budget.
pub fn Atlas.chart(level: Level, budget: Size) -> Atlas? {
  var arrivals = Map<Situation, List<Arrival>>()
  arrivals[play.first_situation(level)] = []

  var from = 0
  while from < arrivals.size {
    if arrivals.size > budget { return none }

    now = copy arrivals.key_at(from)
    for move in play.allowed_moves(level, now) {
      arrivals.get_or_insert(play.make_move(level, now, move), []).push(Arrival { from, move })
    }

    from += 1
  }

  Atlas { arrivals }
}

pub fn Atlas.size(self) -> Size { @arrivals.size }

// Returns the position of the nearest situation at this place.
pub fn Atlas.find_place(self, place: PlaceId) -> Size? {
  for at in 0..@arrivals.size {
    if @arrivals.key_at(at).place == place { return at }
  }

  none
}

// Returns, for each place, whether a player can get there.
pub fn Atlas.can_visit(self, level: Level) -> List<Bool> {
  var can_visit = List.filled(level.places.size, false)
  for situation, _ in @arrivals { can_visit[situation.place] = true }
  can_visit
}

// Returns the position of the nearest situation from which the goal can't be reached.
pub fn Atlas.find_stranded(self, level: Level) -> Size? {
  var can_win = List.filled(@arrivals.size, false), pending = List<Size>()
  for at in 0..@arrivals.size {
    if @arrivals.key_at(at).place == level.goal {
      can_win[at] = true
      pending.push(at)
    }
  }

  while pending.pop() is some(at) {
    for arrival in @arrivals.value_at(at) {
      if not can_win[arrival.from] {
        can_win[arrival.from] = true
        pending.push(arrival.from)
      }
    }
  }

  can_win.find(false)
}

// Returns the fewest moves that lead from the start to the situation at this position.
pub fn Atlas.moves_to(self, target: Size) -> List<Move> {
  var backwards = List<Move>(), at = target
  while at > 0 {
    arrival = @arrivals.value_at(at)[0]
    backwards.push(arrival.move)
    at = arrival.from
  }

  backwards.reversed()
}
