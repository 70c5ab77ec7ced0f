// Levels that several modules' tests share.

import graph
import random
import ./levels { KeyKind, Level }
import ./limits { Limits, OneWay }

pub const brass = KeyKind { name: "brass" }
pub const iron = KeyKind { name: "iron" }
pub const coin = KeyKind { name: "coin", is_spent: true }

// Builds a level that starts at S and ends at G. "S-a" is a door, "a>G" is a one-way door, and
// "a-G:brass" is a locked one. "coin@a" is a key. The places in `first` get the first ids.
pub fn sketch(items: Str, kinds: [KeyKind] = [brass, coin], first: Str = "S G") -> Level {
  var places = List<Text>()
  for name in first.words() { places.push(name) }
  for item in items.words() {
    (kind, place) = item.cut('@')
    for name in if place is some(it) { [it, it] } else { [kind[..1], kind[2..3]] } {
      places.push_unique(name)
    }
  }

  var level = Level.new(places, "S", "G", kinds)
  for item in items.words() {
    if item.cut('@') is (kind, some(place)) {
      level.add_key(kind, place)
    } else {
      level.add_door(item[..1], item[2..3], item[1] == '>', item.cut(':').1)
    }
  }

  level
}

// The map of the README's first example.
pub fn house() -> Level {
  places: List<Text> = ["Hall", "Study", "Attic", "Cellar", "Garden", "Vault"]
  kinds = [KeyKind { name: "brass key" }, KeyKind { name: "coin", is_spent: true }]
  var map = Level.new(places, start: "Hall", goal: "Vault", kinds)
  map.add_door("Hall", "Study")
  map.add_door("Hall", "Cellar")
  map.add_door("Hall", "Garden")
  map.add_door("Study", "Attic")
  map.add_door("Attic", "Garden", is_one_way: true)
  map.add_door("Study", "Vault")
  map
}

// It runs from p1 to the goal. Each option is the number of a place: the one that a side room x is
// off, and those whose doors onward are one-way, or locked by brass.
pub fn corridor(
  length: Size,
  kinds: [KeyKind] = [brass],
  side_room_off: Int? = none,
  one_way_from: Int? = none,
  locked_from: Int? = none,
) -> Level {
  var places = List<Text>.filled_by(length, n => "p{n + 1}")
  if side_room_off is not none { places.push("x") }

  var level = Level.new(places, "p1", "p{length}", kinds)
  for n in 1..length {
    lock: Str? = if n == locked_from { "brass" } else { none }
    level.add_door("p{n}", "p{n + 1}", n == one_way_from, lock)
  }

  if side_room_off is some(n) { level.add_door("p{n}", "x") }
  level
}

// A small level of any shape, with locks and keys strewn at random. It may well be unwinnable.
pub fn strewn(seed: Int) -> Level {
  var rng = random.new(seed)
  count = rng.between(1, 6)
  places: List<Text> = List.filled_by(count, n => "{n}")
  kinds = [brass, coin, KeyKind { name: "token", is_spent: true }]
  var level = Level.new(places, "0", "{count - 1}", kinds)
  for _ in 0..rng.below(2 * count + 2) {
    lock: Str? = if rng.chance(0.35) { kinds[rng.below(3)].name } else { none }
    level.add_door("{rng.below(count)}", "{rng.below(count)}", rng.chance(0.25), lock)
  }

  for _ in 0..rng.below(5) {
    level.add_key(kinds[rng.below(3)].name, "{rng.below(count)}")
  }

  level
}

// A maze on a grid, from one corner to the opposite one, with some extra doors that make loops.
pub fn maze(width: Int, height: Int, loops: Size, edit rng: random.Rng) -> Level {
  count = width * height
  kinds = ["brass", "iron", "silver", "gold"].map(name => KeyKind { name }) + [coin]
  var level = Level.new(List<Text>.filled_by(count, n => "{n}"), "0", "{count - 1}", kinds)
  var walls = List<(Int, Int)>()
  for n in 0..count {
    if (n + 1) % width != 0 { walls.push((n, n + 1)) }
    if n + width < count { walls.push((n, n + width)) }
  }

  rng.shuffle(edit walls)
  var joined = graph.UnionFind.new(), spare = loops
  for (a, b) in walls {
    if not joined.union(a, b) {
      if spare == 0 { continue }
      spare -= 1
    }

    level.add_door("{a}", "{b}")
  }

  level
}

// A level of up to eight places that all hang together, with loops, and a few one-way doors, locks
// and keys of its own. Most are safe, and have more room to grow than a strewn one.
pub fn tangle(seed: Int) -> Level {
  var rng = random.new(seed)
  count = rng.between(4, 8)
  places: List<Text> = List.filled_by(count, n => "{n}")
  kinds = [brass, coin, iron, KeyKind { name: "token", is_spent: true }]
  var level = Level.new(places, "0", "{count - 1}", kinds)
  for n in 1..count { level.add_door("{rng.below(n)}", "{n}") }
  for _ in 0..rng.below(5) {
    lock: Str? = if rng.chance(0.25) { kinds[rng.below(2)].name } else { none }
    level.add_door("{rng.below(count)}", "{rng.below(count)}", rng.chance(0.25), lock)
  }

  if rng.chance(0.3) {
    level.add_key(kinds[rng.below(2)].name, "{rng.below(count)}")
  }

  level
}

// A long, thin level of up to nine places, whose own locks may bar the way to the goal. Most of its
// locks and keys are coins, which an added coin could stand in for. It may well be unsafe.
pub fn toll_road(seed: Int) -> Level {
  var rng = random.new(seed)
  count = rng.between(4, 9)
  places: List<Text> = List.filled_by(count, n => "{n}")
  kinds = [coin, brass, iron, KeyKind { name: "token", is_spent: true }][..rng.between(1, 4)]
  var level = Level.new(places, "0", "{count - 1}", kinds)
  for n in 1..count + rng.below(3) {
    is_extra = n >= count
    from = if is_extra or rng.chance(0.3) { rng.below(min(n, count)) } else { n - 1 }
    to = if is_extra { rng.below(count) } else { n }
    kind = kinds[if rng.chance(0.6) { 0 } else { rng.below(kinds.size) }].name
    lock: Str? = if rng.chance(if is_extra { 0.5 } else { 0.15 }) { kind } else { none }
    level.add_door("{from}", "{to}", rng.chance(if is_extra { 0.4 } else { 0.08 }), lock)
    if rng.chance(if lock is none { 0.05 } else { 0.8 }) {
      level.add_key(kind, "{rng.below(min(n, count))}")
    }
  }

  level
}

// Limits of any sort that fit the level, from none at all to very tight ones.
pub fn drawn_limits(level: Level, edit rng: random.Rng) -> Limits {
  kinds = level.kinds.map(kind => kind.name)
  odds = rng.float() * 0.7
  var limits = Limits {}
  for id, door in level.doors {
    if rng.chance(odds) { limits.lock_kinds[id] = some_of(kinds, edit rng) }
    if rng.chance(odds) {
      ends = [door.from, door.to].map(end => OneWay.entered_from(level.places[end]))
      limits.one_way[id] = (ends + [:either_way, :not_at_all])[rng.below(4)]
    }
  }

  for place in level.places {
    if rng.chance(odds) { limits.max_keys_in[place] = rng.below(3) }
  }

  for kind in kinds {
    if rng.chance(odds) { limits.key_places[kind] = some_of(level.places, edit rng) }
    if rng.chance(odds) { limits.max_keys_of[kind] = rng.below(3) }
  }

  if rng.chance(odds) { limits.default_lock_kinds = some_of(kinds, edit rng) }
  if rng.chance(odds) { limits.default_one_way = :not_at_all }
  if rng.chance(odds) { limits.default_max_keys_in = rng.below(3) }
  if rng.chance(odds) { limits.order = some_of(kinds, edit rng) }
  if rng.chance(odds) { limits.max_backtracking = rng.below(4) }
  limits
}

fn some_of(names: [Text], edit rng: random.Rng) -> List<Text> {
  count = rng.between(0, names.size)
  rng.sample(names, count)
}
