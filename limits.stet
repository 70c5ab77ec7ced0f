// The limits that a designer can set on what growth does.

import ./levels { DoorId, Level, PlaceId }
import ./play { Move }

// How growth may make a door one-way. `entered_from` names one of the door's ends.
pub type OneWay = either_way | entered_from(Text) | not_at_all

// Each is optional, and `Limits {}` limits nothing. Places and kinds go by name, and doors by id.
// A `default_` limit is for each door or place that the Map above it leaves out.
pub data Limits {
  one_way: Map<DoorId, OneWay> = Map(),
  default_one_way: OneWay = :either_way,

  // No player can pick up a key of a listed kind until they've picked up a key of each kind before
  // it. A kind that has no key in the level is passed over.
  order: List<Text> = [],

  // The most backtracking that the walkthrough may have.
  max_backtracking: Size? = none,
}

// Why growth can't start under these limits.
pub type LimitError =
  // A limit names something that the level lacks.
  | unknown_place(Text)
  | unknown_kind(Text)
  | unknown_door(DoorId)

  // A door's one-way limit names an entrance that isn't one of its ends.
  | not_an_end(DoorId, Text)

  // The order lists this kind more than once.
  | listed_twice(Text)

  // The fewest moves in the given level that end by picking up a key too early.
  | breaks_order(List<Move>)

  // The walkthrough of the given level already has this much backtracking.
  | backtracks_too_much(Size)

LimitError is Shown {
  fn text(self) -> Text {
    match self {
      :unknown_place(name) => "there's no place called {name}"
      :unknown_kind(name) => "there's no kind of key called {name}"
      :unknown_door(door) => "there's no door {door}"
      :not_an_end(door, name) => "{name} isn't an end of door {door}"
      :listed_twice(name) => "the order lists {name} twice"
      :breaks_order(moves) => {
        "a player can pick up a key too early in {moves.size.with_noun("move", "moves")}"
      }
      :backtracks_too_much(amount) => "the level's backtracking is already {amount}, over the limit"
    }
  }
}

// Fails if a limit makes no sense for this level.
internal fn Limits.check_against(self, level: Level) fails LimitError {
  for door, _ in @one_way { check_door(level, door) }
  if @default_one_way is :entered_from(name) { check_place(level, name) }
  for id, door in level.doors {
    :entered_from(name) = @one_way_for(id) else continue
    check_place(level, name)
    if name != level.places[door.from] and name != level.places[door.to] {
      fail :not_an_end(id, name)
    }
  }

  for at, kind in @order {
    check_kind(level, kind)
    if @order[..at].has(kind) { fail :listed_twice(kind) }
  }
}

fn check_door(level: Level, door: DoorId) fails LimitError {
  if door >= level.doors.size { fail :unknown_door(door) }
}

fn check_place(level: Level, name: Str) fails LimitError {
  if not level.places.any(place => place == name) { fail :unknown_place(name) }
}

fn check_kind(level: Level, name: Str) fails LimitError {
  if not level.kinds.any(kind => kind.name == name) { fail :unknown_kind(name) }
}

fn Limits.one_way_for(self, door: DoorId) -> read OneWay {
  @one_way.get(door) else @default_one_way
}

// Whether growth may leave the door so that it can only be entered from this place.
internal fn Limits.allows_entrance(self, level: Level, door: DoorId, entrance: PlaceId) -> Bool {
  proved require entrance < level.places.size

  match @one_way_for(door) {
    :either_way => true
    :entered_from(name) => name == level.places[entrance]
    :not_at_all => false
  }
}

internal fn Limits.allows_backtracking(self, amount: Size) -> Bool {
  @max_backtracking is not some(most) or amount <= most
}
