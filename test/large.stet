// Runs the package at the far end of "a small map", and on a level that's far over its budget.
import detours { KeyKind, Level, Options, Unverified }
import random

const side = 10

fn grid() -> Level {
  kinds = List.filled_by(8, n => KeyKind { name: "key {n}", is_spent: n < 2 })
  places = List<Text>.filled_by(side * side, n => "{n}")
  var level = Level.new(places, "0", "{side * side - 1}", kinds)
  for n in 0..side * side {
    if (n + 1) % side != 0 { level.add_door("{n}", "{n + 1}") }
    if n + side < side * side and n % 3 == 0 { level.add_door("{n}", "{n + side}") }
  }

  level
}

fn grow_grid(seed: Int, additions: Size) {
  var rng = random.new(seed)
  progression = detours.grow(grid(), edit rng, Options { additions })
  if progression.additions.size != additions { panic("the grid has room for all the additions") }
  Console.print("grid with {additions} additions: {progression.situation_count} situations")
}

// Any of the 2^100 sets of keys can be picked up.
fn hoard() -> Level {
  var level = Level.new(["Hall", "Vault"], "Hall", "Vault", [KeyKind { name: "coin" }])
  level.add_door("Hall", "Vault")
  for _ in 0..100 { level.add_key("coin", "Hall") }
  level
}

fn main() {
  grow_grid(seed: 1, additions: 12)
  grow_grid(seed: 4, additions: 30)

  _ = detours.verify(hoard()) catch Unverified.over_budget(budget) {
    Console.print("hoard: stopped at {budget} situations")
    return
  }

  panic("the hoard is over any budget")
}
