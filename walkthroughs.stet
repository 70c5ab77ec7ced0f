// A way through a level, and how much backtracking it involves.

import ./levels { Level, PlaceId }
import ./play { Move }

pub data Walkthrough {
  moves: List<Move>,

  // The start, and then the place that each walk leads to.
  route: List<PlaceId>,

  // How many of the walks lead to a place that has already been visited.
  backtracking: Size,
}

// The moves have to be ones that a player can make, in this order, from the start.
pub fn Walkthrough.of(level: Level, take moves: List<Move>) -> Walkthrough {
  var route: List<PlaceId> = [level.start], place = level.start
  for move in moves {
    if move.door_walked() is some(door) {
      place = level.doors[door].leads_from(place) else panic("the moves can be made")
      route.push(place)
    }
  }

  Walkthrough { moves, backtracking: count_returns(route), route }
}

fn count_returns(route: [PlaceId]) -> Size {
  var visited = Set<PlaceId>(), returns = 0
  for place in route {
    if not visited.add(place) { returns += 1 }
  }

  returns
}
