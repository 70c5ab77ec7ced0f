// A way through a level, and how much backtracking it involves.

part proofs/walkthroughs

import ./levels { DoorId, Level, PlaceId }
import ./play { Move, Situation, opening, outcome }
import ./promises { can_play, takes_at_least, uses_keys_fairly, wins }

pub data Walkthrough {
  moves: List<Move>,

  // The start, and then the place that each walk leads to.
  route: List<PlaceId>,

  // How many of the walks lead to a place that has already been visited.
  backtracking: Size,
}

// What's promised of each walkthrough that the package returns.
pub spec fn Walkthrough.solves(self, level: Level) -> Bool {
  wins(level, opening(level), @moves)
    and uses_keys_fairly(level, @moves)
    and @route == [level.start] + arrivals(level, opening(level), @moves)
    and @backtracking == returns_in(@route)
}

// No way to the goal has fewer moves.
pub spec fn Walkthrough.is_shortest(self, level: Level) -> Bool {
  takes_at_least(level, @moves.size)
}

// It only names the level's own keys, doors and places, and has a place for each walk.
pub spec fn Walkthrough.fits(self, level: Level) -> Bool {
  names_only_its_own(level, @moves)
    and @route.size == @moves.count(move => move.door_walked() is not none) + 1
    and @route[0] == level.start
    and every place in @route { place < level.places.size }
}

pub spec fn names_only_its_own(level: Level, moves: [Move]) -> Bool {
  every move in moves {
    (if move is :collect(key) { key < level.keys.size })
      and if move.door_walked() is some(door) { door < level.doors.size }
  }
}

// Where the player is after each of the moves that goes through a door.
pub spec fn arrivals(level: Level, now: Situation, moves: [Move]) -> [PlaceId] {
  move = moves.first() else return []
  next = outcome(level, now, move)
  rest = arrivals(level, next, moves[1..])
  if move is :walk(_) | :walk_with(_, _) { [next.place] + rest } else { rest }
}

pub spec fn returns_in(route: [PlaceId]) -> Int {
  last = route.last() else return 0
  before = route[..route.size - 1]
  returns_in(before) + if before.has(last) { 1 } else { 0 }
}

internal fn Walkthrough.of(level: Level, take moves: List<Move>) -> Walkthrough {
  proved require wins(level, opening(level), moves)
  claim result.moves == old moves and result.solves(level)

  var route: List<PlaceId> = [level.start], place = level.start
  spec var now = opening(level)
  for at, move in moves {
    invariant now.place == place and can_play(level, now, moves[at..])
    invariant route + arrivals(level, now, moves[at..])
      == [level.start] + arrivals(level, opening(level), moves)

    spec now = outcome(level, now, move)
    if move.door_walked() is some(door) {
      place = level.doors[door].leads_from(place) else panic("the moves can be made")
      route.push(place)
    }
  }

  proof promises.playable_moves_use_keys_fairly(level, moves)
  Walkthrough { moves, backtracking: count_returns(route), route }
}

// Returns a sentence for each move. The level has to be the one that the walkthrough is for.
pub fn Walkthrough.describe(self, level: Level) -> List<Text> {
  var lines = List<Text>(), step = 0
  for move in @moves {
    if move.door_walked() is not none { step += 1 }
    place = @route[step]
    way = "{if @route[..step].has(place) { "back to" } else { "to" }} {level.places[place]}"
    lines.push(match move {
      :collect(key) => "Pick up the {level.key_name(key)}."
      :walk(door) => "Go {way}{which(level, door)}."
      :walk_with(door, key) => "Use the {level.key_name(key)} to go {way}{which(level, door)}."
      :spend(door, key) => {
        beyond = level.doors[door].leads_from(place) else panic("the moves can be made")
        "Spend the {level.key_name(key)} on the door to {level.places[beyond]}{which(level, door)}."
      }
    })
  }

  lines
}

// Returns " (door 1)" if another door joins the same places, in either direction.
fn which(level: Level, id: DoorId) -> Text {
  ends = (level.doors[id].from, level.doors[id].to)
  count = level.doors.count(door => (door.from, door.to) == ends or (door.to, door.from) == ends)
  if count > 1 { " (door {id})" } else { "" }
}

fn count_returns(route: [PlaceId]) -> Size {
  claim result == returns_in(route)

  var visited = Set<PlaceId>(), count = 0
  for at, place in route {
    invariant count == returns_in(route[..at])  // The count is right for the part that's done.
    invariant every known: PlaceId { visited.has(known) == route[..at].has(known) }

    if not visited.add(place) { count += 1 }
  }

  count
}
