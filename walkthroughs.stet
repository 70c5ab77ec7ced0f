// A way through a level, and how much backtracking it involves.

import ./levels { Level, PlaceId }
import ./play { Move }

pub data Walkthrough {
  moves: List<Move>,

  // The start, and then the place that each walk leads to.
  route: List<PlaceId>,

  // How many of the walks lead to a place that has already been visited.
  backtracking: Size,
}

// The moves have to be ones that a player can make, in this order, from the start.
pub fn Walkthrough.of(level: Level, take moves: List<Move>) -> Walkthrough {
  var route: List<PlaceId> = [level.start], place = level.start
  for move in moves {
    if move.door_walked() is some(door) {
      place = level.doors[door].leads_from(place) else panic("the moves can be made")
      route.push(place)
    }
  }

  Walkthrough { moves, backtracking: count_returns(route), route }
}

// Returns a sentence for each move. The level has to be the one that the walkthrough is for.
pub fn Walkthrough.describe(self, level: Level) -> List<Text> {
  var lines = List<Text>(), step = 0
  for move in @moves {
    if move.door_walked() is not none { step += 1 }
    place = @route[step]
    way = "{if @route[..step].has(place) { "back to" } else { "to" }} {level.places[place]}"
    lines.push(match move {
      :collect(key) => "Pick up the {level.key_name(key)}."
      :walk(_) => "Go {way}."
      :walk_with(_, key) => "Use the {level.key_name(key)} to go {way}."
      :spend(door, key) => {
        beyond = level.doors[door].leads_from(place) else panic("the moves can be made")
        "Spend the {level.key_name(key)} on the door to {level.places[beyond]}."
      }
    })
  }

  lines
}

fn count_returns(route: [PlaceId]) -> Size {
  var visited = Set<PlaceId>(), returns = 0
  for place in route {
    if not visited.add(place) { returns += 1 }
  }

  returns
}
