// The limits that a designer can set on what growth does.

import ./changes { has_room, may_enter, may_lock }
import ./levels { DoorId, KindId, Level, PlaceId }
import ./play { Move }

// How growth may make a door one-way. `entered_from` names one of the door's ends.
pub type OneWay = either_way | entered_from(Text) | not_at_all

// Each is optional, and `Limits {}` limits nothing. Places and kinds go by name, and doors by id.
// A `default_` limit is for each door or place that the Map above it leaves out.
pub data Limits {
  // The kinds that growth may lock a door with. With an empty list, it can't be locked.
  lock_kinds: Map<DoorId, List<Text>> = Map(),
  default_lock_kinds: List<Text>? = none,

  one_way: Map<DoorId, OneWay> = Map(),
  default_one_way: OneWay = :either_way,

  // For a kind, the places where growth may put its keys.
  key_places: Map<Text, List<Text>> = Map(),

  // The most keys that a place may hold. The designer's own count, but are never taken away.
  max_keys_in: Map<Text, Size> = Map(),
  default_max_keys_in: Size? = none,

  // The same, for all the keys of a kind.
  max_keys_of: Map<Text, Size> = Map(),

  // No player can pick up a key of a listed kind until they've picked up a key of each kind before
  // it. A kind that has no key in the level is passed over.
  order: List<Text> = [],

  // The most backtracking that the walkthrough may have.
  max_backtracking: Size? = none,
}

// Why growth can't start under these limits.
pub type LimitError =
  // A limit names something that the level lacks.
  | unknown_place(Text)
  | unknown_kind(Text)
  | unknown_door(DoorId)

  // A door's one-way limit names an entrance that isn't one of its ends.
  | not_an_end(DoorId, Text)

  // The order lists this kind more than once.
  | listed_twice(Text)

  // The fewest moves in the given level that end by picking up a key too early.
  | breaks_order(List<Move>)

  // The walkthrough of the given level already has this much backtracking.
  | backtracks_too_much(Size)

LimitError is Shown {
  fn text(self) -> Text {
    match self {
      :unknown_place(name) => "there's no place called {name}"
      :unknown_kind(name) => "there's no kind of key called {name}"
      :unknown_door(door) => "there's no door {door}"
      :not_an_end(door, name) => "{name} isn't an end of door {door}"
      :listed_twice(name) => "the order lists {name} twice"
      :breaks_order(moves) => {
        "a player can pick up a key too early in {moves.size.with_noun("move", "moves")}"
      }
      :backtracks_too_much(amount) => "the level's backtracking is already {amount}, over the limit"
    }
  }
}

// The limits name only what the level has, each entrance is an end of its door, and the order
// lists no kind twice.
pub spec fn Limits.fit(self, level: Level) -> Bool {
  @locks_fit(level) and @one_way_fits(level) and @keys_fit(level) and @order_fits(level)
}

spec fn Limits.locks_fit(self, level: Level) -> Bool {
  (every door, kinds in @lock_kinds { door < level.doors.size and has_kinds(level, kinds) })
    and if @default_lock_kinds is some(kinds) { has_kinds(level, kinds) }
}

spec fn Limits.one_way_fits(self, level: Level) -> Bool {
  (every door, _ in @one_way { door < level.doors.size })
    and (if @default_one_way is :entered_from(name) { level.has_place(name) })
    and every id, door in level.doors {
      if (@one_way.get(id) else @default_one_way) is :entered_from(name) {
        name == level.places[door.from] or name == level.places[door.to]
      }
    }
}

spec fn Limits.keys_fit(self, level: Level) -> Bool {
  (every kind, places in @key_places { level.has_kind(kind) and has_places(level, places) })
    and (every place, _ in @max_keys_in { level.has_place(place) })
    and every kind, _ in @max_keys_of { level.has_kind(kind) }
}

spec fn Limits.order_fits(self, level: Level) -> Bool {
  every at, kind in @order { level.has_kind(kind) and not @order[..at].has(kind) }
}

spec fn has_kinds(level: Level, names: [Text]) -> Bool {
  every name in names { level.has_kind(name) }
}

spec fn has_places(level: Level, names: [Text]) -> Bool {
  every name in names { level.has_place(name) }
}

// Fails if a limit makes no sense for this level.
internal fn Limits.check_against(self, level: Level) fails LimitError {
  claim succeeds == @fit(level)
  claim never fails :breaks_order(_) | :backtracks_too_much(_)

  @check_locks(level)
  @check_one_way(level)
  @check_keys(level)
  @check_order(level)
}

fn Limits.check_locks(self, level: Level) fails LimitError {
  claim succeeds == @locks_fit(level)

  for door, kinds in @lock_kinds {
    check_door(level, door)
    for kind in kinds { check_kind(level, kind) }
  }

  if @default_lock_kinds is some(kinds) {
    for kind in kinds { check_kind(level, kind) }
  }
}

fn Limits.check_one_way(self, level: Level) fails LimitError {
  claim succeeds == @one_way_fits(level)

  for door, _ in @one_way { check_door(level, door) }
  if @default_one_way is :entered_from(name) { check_place(level, name) }
  for id, door in level.doors {
    :entered_from(name) = @one_way_for(id) else continue
    check_place(level, name)
    if name != level.places[door.from] and name != level.places[door.to] {
      fail :not_an_end(id, name)
    }
  }
}

fn Limits.check_keys(self, level: Level) fails LimitError {
  claim succeeds == @keys_fit(level)

  for kind, places in @key_places {
    check_kind(level, kind)
    for place in places { check_place(level, place) }
  }

  for place, _ in @max_keys_in { check_place(level, place) }
  for kind, _ in @max_keys_of { check_kind(level, kind) }
}

fn Limits.check_order(self, level: Level) fails LimitError {
  claim succeeds == @order_fits(level)

  for at, kind in @order {
    check_kind(level, kind)
    if @order[..at].has(kind) { fail :listed_twice(kind) }
  }
}

fn check_door(level: Level, door: DoorId) fails LimitError {
  if door >= level.doors.size { fail :unknown_door(door) }
}

fn check_place(level: Level, name: Str) fails LimitError {
  if not level.places.any(place => place == name) { fail :unknown_place(name) }
}

fn check_kind(level: Level, name: Str) fails LimitError {
  if not level.kinds.any(kind => kind.name == name) { fail :unknown_kind(name) }
}

internal fn Limits.binds_locks_or_keys(self) -> Bool {
  not @lock_kinds.is_empty()
    or @default_lock_kinds is not none
    or not @key_places.is_empty()
    or not @max_keys_in.is_empty()
    or @default_max_keys_in is not none
    or not @max_keys_of.is_empty()
}

internal fn Limits.allows_lock(self, level: Level, door: DoorId, kind: KindId) -> Bool {
  proved require kind < level.kinds.size
  claim result == may_lock(self, level, door, kind)

  name = level.kinds[kind].name
  if @lock_kinds.get(door) is some(own) { return own.has(name) }
  @default_lock_kinds is not some(kinds) or kinds.has(name)
}

// Whether growth may add one more key of this kind, in this place.
internal fn Limits.allows_key(self, level: Level, kind: KindId, place: PlaceId) -> Bool {
  proved require kind < level.kinds.size and place < level.places.size
  claim result == has_room(self, level, kind, place, 1)

  kind_name = level.kinds[kind].name
  place_name = level.places[place]
  if @key_places.get(kind_name) is some(places) and not places.has(place_name) { return false }
  if @max_keys_of.get(kind_name) is some(most)
      and level.keys.count(key => key.kind == kind) >= most {
    return false
  }

  most = (@max_keys_in.get(place_name) else @default_max_keys_in) else return true
  level.keys.count(key => key.place == place) < most
}

fn Limits.one_way_for(self, door: DoorId) -> read OneWay {
  @one_way.get(door) else @default_one_way
}

// Whether growth may leave the door so that it can only be entered from this place.
internal fn Limits.allows_entrance(self, level: Level, door: DoorId, entrance: PlaceId) -> Bool {
  proved require entrance < level.places.size
  claim result == may_enter(self, level, door, entrance)

  match @one_way_for(door) {
    :either_way => true
    :entered_from(name) => name == level.places[entrance]
    :not_at_all => false
  }
}

internal fn Limits.allows_backtracking(self, amount: Size) -> Bool {
  @max_backtracking is not some(most) or amount <= most
}
