// A map of places, with the doors, locks and keys that are on it.

// Each id is a position in one of a Level's lists.
pub type PlaceId = Size
pub type DoorId = Size
pub type KindId = Size
pub type KeyId = Size

// A key opens the locks of its kind. If it's spent it opens just one, and otherwise it's kept.
pub data KeyKind { name: Text, is_spent: Bool = false }

// A one-way door only leads from `from` to `to`. `lock` is the kind of key that opens it.
pub data Door { from: PlaceId, to: PlaceId, is_one_way: Bool, lock: KindId? }

pub data PlacedKey { kind: KindId, place: PlaceId }

pub type Level {
  pub readonly places: List<Text>,
  pub readonly start: PlaceId,
  pub readonly goal: PlaceId,
  pub readonly kinds: List<KeyKind>,
  pub readonly doors: List<Door> = [],
  pub readonly keys: List<PlacedKey> = [],
}
  claim @start < @places.size and @goal < @places.size
  claim every door in @doors { door.from < @places.size and door.to < @places.size }
  claim every door in @doors {
    if door.lock is some(kind) { kind < @kinds.size }
  }
  claim every key in @keys { key.kind < @kinds.size and key.place < @places.size }

Level is Equal

pub type NameError =
  | unknown_place(Text)
  | unknown_kind(Text)
  | repeated_place(Text)
  | repeated_kind(Text)

NameError is Shown {
  fn text(self) -> Text {
    match self {
      :unknown_place(name) => "there's no place called {name}"
      :unknown_kind(name) => "there's no kind of key called {name}"
      :repeated_place(name) => "two places are called {name}"
      :repeated_kind(name) => "two kinds of key are called {name}"
    }
  }
}

// No door joins these two places.
pub data NoDoor { one: Text, other: Text }

NoDoor is Shown {
  fn text(self) -> Text { "there's no door between {@one} and {@other}" }
}

// Returns a level that has no doors yet.
pub fn Level.new(places: [Text], start: Str, goal: Str, kinds: [KeyKind]) -> Level fails NameError {
  claim if succeeds { result.places == places and result.kinds == kinds }
  claim if succeeds {
    places[result.start] == start and places[result.goal] == goal
  }

  claim if succeeds { result.doors.is_empty() and result.keys.is_empty() }

  if first_repeat(places) is some(name) { fail :repeated_place(name) }
  if first_repeat(kinds.map(kind => kind.name)) is some(name) { fail :repeated_kind(name) }

  Level {
    places: copy places,
    start: find_place(places, start),
    goal: find_place(places, goal),
    kinds: copy kinds,
  }
}

// Joins two places. `lock` names a kind of key, for a door that you want to lock yourself.
pub fn Level.add_door(edit self, from: Str, to: Str, is_one_way: Bool = false, lock: Str? = none)
    fails NameError {
  claim succeeds
    == (@has_place(from) and @has_place(to) and if lock is some(name) { @has_kind(name) })
  claim if fails { self == old self }
  claim if succeeds {
    @doors.last() is some(door)
      and self == Level { ..old self, doors: old @doors + [door] }
      and @places[door.from] == from
      and @places[door.to] == to
      and door.is_one_way == is_one_way
      and if door.lock is some(kind) { lock == @kinds[kind].name } else { lock is none }
  }

  @doors.push(Door {
    from: find_place(@places, from),
    to: find_place(@places, to),
    is_one_way,
    lock: if lock is some(name) { find_kind(@kinds, name) } else { none },
  })
}

// Places a key yourself.
pub fn Level.add_key(edit self, kind: Str, place: Str) fails NameError {
  claim succeeds == (@has_kind(kind) and @has_place(place))
  claim if fails { self == old self }
  claim if succeeds {
    @keys.last() is some(key)
      and self == Level { ..old self, keys: old @keys + [key] }
      and @kinds[key.kind].name == kind
      and @places[key.place] == place
  }

  @keys.push(PlacedKey { kind: find_kind(@kinds, kind), place: find_place(@places, place) })
}

// Returns the doors that join two places, whichever way they lead, in the order they were added.
// It fails if there are none, so that a misspelled name can't quietly leave a door without a limit.
pub fn Level.doors_between(self, one: Str, other: Str) -> List<DoorId> fails NoDoor {
  claim succeeds == any id in 0..@doors.size { @joins(id, one, other) }
  claim if succeeds {
    every id: DoorId { result.has(id) == @joins(id, one, other) }
  }

  var found = List<DoorId>()
  for id, door in @doors {
    from = @places[door.from]
    to = @places[door.to]
    if (from == one and to == other) or (from == other and to == one) { found.push(id) }
  }

  if found.is_empty() { fail NoDoor { one, other } }
  found
}

pub spec fn Level.joins(self, id: Int, one: Str, other: Str) -> Bool {
  @doors.get(id) is some(door)
    and ((@places[door.from] == one and @places[door.to] == other)
      or (@places[door.to] == one and @places[door.from] == other))
}

pub spec fn Level.has_place(self, name: Str) -> Bool { @places.any(place => place == name) }

pub spec fn Level.has_kind(self, name: Str) -> Bool { @kinds.any(kind => kind.name == name) }

// Returns the name of the key's kind.
pub fn Level.key_name(self, key: KeyId) -> Str { @kinds[@keys[key].kind].name }

// Returns "Hall - Study", or "Hall -> Study" for a one-way door.
pub fn Level.door_name(self, id: DoorId) -> Text {
  door = @doors[id]
  "{@places[door.from]} {if door.is_one_way { "->" } else { "-" }} {@places[door.to]}"
}

// Whether the level has a key or a lock of this kind.
internal fn Level.uses_kind(self, kind: KindId) -> Bool {
  @keys.any(key => key.kind == kind) or @doors.any(door => door.lock == kind)
}

internal fn Level.lock_door(edit self, door: DoorId, kind: KindId) {
  require door < @doors.size and kind < @kinds.size

  @doors[door].lock = kind
}

// Leaves a door that can only be entered from `entrance`, which has to be one of its ends.
internal fn Level.make_one_way(edit self, door: DoorId, entrance: PlaceId) {
  edit changed = @doors[door]
  if entrance != changed.from { swap(edit changed.from, edit changed.to) }
  changed.is_one_way = true
}

internal fn Level.place_key(edit self, kind: KindId, place: PlaceId) -> KeyId {
  require kind < @kinds.size and place < @places.size

  @keys.push(PlacedKey { kind, place })
  @keys.size - 1
}

internal fn Level.unlock_door(edit self, door: DoorId) { @doors[door].lock = none }

// `first` is the end that the door's name starts with, and has to be one of its ends.
internal fn Level.make_two_way(edit self, door: DoorId, first: PlaceId) {
  edit changed = @doors[door]
  if first != changed.from { swap(edit changed.from, edit changed.to) }
  changed.is_one_way = false
}

// Later keys move up, so their ids change.
internal fn Level.remove_key(edit self, key: KeyId) { @keys.remove(key) }

// Returns where the door leads from this place, whatever its lock, or none if it can't be entered
// from there.
pub fn Door.leads_from(self, place: PlaceId) -> PlaceId? {
  if place == @from { @to } else if place == @to and not @is_one_way { @from } else { none }
}

fn find_place(places: [Text], name: Str) -> PlaceId fails NameError {
  places.find_where(place => place == name) else fail :unknown_place(name)
}

fn find_kind(kinds: [KeyKind], name: Str) -> KindId fails NameError {
  kinds.find_where(kind => kind.name == name) else fail :unknown_kind(name)
}

fn first_repeat(names: [Text]) -> Text? {
  var seen = Set<Text>()
  for name in names {
    if not seen.add(name) { return name }
  }

  none
}
