// Runs the package at the far end of "a small map", and on a level that's far over its budget.
import detours { KeyKind, Level, Options, Unverified }
import random

const side = 10

fn grid() -> Level {
  kinds = List.filled_by(8, n => KeyKind { name: "key {n}", is_spent: n < 2 })
  places = List<Text>.filled_by(side * side, n => "{n}")
  var level = Level.new(places, "0", "{side * side - 1}", kinds)
  for n in 0..side * side {
    if (n + 1) % side != 0 { level.add_door("{n}", "{n + 1}") }
    if n + side < side * side and n % 3 == 0 { level.add_door("{n}", "{n + side}") }
  }

  level
}

// Any of the 2^100 sets of keys can be picked up.
fn hoard() -> Level {
  var level = Level.new(["Hall", "Vault"], "Hall", "Vault", [KeyKind { name: "coin" }])
  level.add_door("Hall", "Vault")
  for _ in 0..100 { level.add_key("coin", "Hall") }
  level
}

fn main() {
  var rng = random.new(1)
  progression = detours.grow(grid(), edit rng, Options { additions: 12 })
  if progression.additions.size != 12 { panic("the grid has room for twelve additions") }
  Console.print("grid: {progression.situation_count} situations")

  _ = detours.verify(hoard()) catch Unverified.over_budget(budget) {
    Console.print("hoard: stopped at {budget} situations")
    return
  }

  panic("the hoard is over any budget")
}
