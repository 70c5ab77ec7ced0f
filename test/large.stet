// Runs the package at the far end of "a small map", and on a level that's far over its budget.
import detours { KeyKind, Level, Limits, Options, Progression, Unverified }
import random

const side = 10

fn grid() -> Level {
  kinds = List.filled_by(8, n => KeyKind { name: "key {n}", is_spent: n < 2 })
  places = List<Text>.filled_by(side * side, n => "{n}")
  var level = Level.new(places, "0", "{side * side - 1}", kinds)
  for n in 0..side * side {
    if (n + 1) % side != 0 { level.add_door("{n}", "{n + 1}") }
    if n + side < side * side and n % 3 == 0 { level.add_door("{n}", "{n + side}") }
  }

  level
}

fn grow_grid(seed: Int, additions: Size) {
  var rng = random.new(seed)
  progression = detours.grow(grid(), edit rng, Options { additions })
  if progression.additions.size != additions { panic("the grid has room for all the additions") }
  Console.print("grid with {additions} additions: {progression.situation_count} situations")
  take_apart(progression)
}

// Tries each position, and then takes every addition out, from the last to the first.
fn take_apart(whole: Progression) {
  var accepted = 0
  for position in 0..whole.additions.size {
    _ = detours.take_out(whole, position) catch :breaks_rule(_, _) { continue }
    accepted += 1
  }

  var left = copy whole
  for position in reverse 0..whole.additions.size { left = detours.take_out(left, position) }
  if left.level != grid() { panic("only the grid is left") }
  Console.print("  {accepted} could each be taken out")
}

// Growth is asked for more than these limits have room for, so it ends with a search of all there
// is.
fn grow_limited_grid(seed: Int) {
  map = grid()
  var limits = Limits {
    default_lock_kinds: [],
    default_max_keys_in: 1,
    order: ["key 2", "key 3"],
    max_backtracking: 60,
  }

  for door in 0..map.doors.size by 2 { limits.lock_kinds[door] = map.kinds.map(kind => kind.name) }
  for n, kind in map.kinds { limits.key_places[kind.name] = ["{n * 11}", "{n * 7}"] }

  var rng = random.new(seed)
  progression = detours.grow(map, edit rng, Options { additions: 30, limits })
  if progression.level.keys.size < 4 { panic("the limits leave room for four keys") }
  Console.print("grid under limits: {progression.additions.size} additions")
  take_apart(progression)
}

// The designer's coin would open any gate but one on the first door, so growth has to look at them
// all if it may not lock that one.
fn grow_long_corridor() {
  places = List<Text>.filled_by(300, n => "{n}")
  var map = Level.new(places, "0", "299", [KeyKind { name: "coin", is_spent: true }])
  for n in 1..300 { map.add_door("{n - 1}", "{n}") }
  map.add_key("coin", "1")

  var rng = random.new(1), options = Options { additions: 1 }
  if detours.grow(map, edit rng, options).additions.size != 1 { panic("the first door has room") }

  options.limits.lock_kinds[0] = []
  if detours.grow(map, edit rng, options).level != map { panic("no other door has room") }
  Console.print("corridor: found the one gate that fits")
}

// Any of the 2^100 sets of keys can be picked up.
fn hoard() -> Level {
  var level = Level.new(["Hall", "Vault"], "Hall", "Vault", [KeyKind { name: "coin" }])
  level.add_door("Hall", "Vault")
  for _ in 0..100 { level.add_key("coin", "Hall") }
  level
}

fn main() {
  grow_grid(seed: 1, additions: 12)
  grow_grid(seed: 4, additions: 30)
  grow_limited_grid(seed: 1)
  grow_long_corridor()

  _ = detours.verify(hoard()) catch Unverified.over_budget(budget) {
    Console.print("hoard: stopped at {budget} situations")
    return
  }

  panic("the hoard is over any budget")
}
