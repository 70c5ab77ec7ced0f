// Uses the package as a stranger would, through its public names alone.
import detours { KeyKind, Level, Limits, Options }
import random
import ../helpers { added, grown }
import ../samples { house }

fn cottage() -> Level {
  kinds = [KeyKind { name: "brass key" }, KeyKind { name: "coin", is_spent: true }]
  var level = Level.new(["Hall", "Study", "Cellar", "Attic", "Vault"], "Hall", "Vault", kinds)
  level.add_door("Hall", "Study")
  level.add_door("Hall", "Cellar")
  level.add_door("Study", "Attic")
  level.add_door("Attic", "Hall", is_one_way: true)
  level.add_door("Study", "Vault")
  level
}

test "a game can play the walkthrough to the goal" (seed: Int) {
  progression = grown(cottage(), seed, Options { additions: 3 })
  level = progression.level
  var now = detours.first_situation(level)
  for move in progression.walkthrough.moves {
    now = detours.try_move(level, now, move) else panic("the walkthrough can be played")
  }

  expect now.place == level.goal
}

test "a player who moves at random gets to the goal in the end" (seed: Int) {
  level = grown(cottage(), seed, Options { additions: 3 }).level
  var rng = random.new(seed), now = detours.first_situation(level)
  for _ in 0..100_000 {
    move = rng.choice(detours.allowed_moves(level, now)) else break
    now = detours.try_move(level, now, move) else panic("the move is allowed")
  }

  expect now.place == level.goal
}

test "a level can be changed by hand and verified again" {
  progression = grown(cottage(), 1, Options { additions: 3 })
  var level = copy progression.level
  expect detours.verify(level).walkthrough == progression.walkthrough

  level.add_door("Hall", "Vault")
  expect detours.verify(level).walkthrough.route == [level.start, level.goal]
}

// A game may store just a seed, so a change to what one gives should be made on purpose.
test "the README's example gives the level that it shows" {
  progression = grown(house(), 7, Options { additions: 3 })
  expect added(progression) == [
    "gate: the coin in Attic opens Study - Vault",
    "nested key: the coin in Cellar opens Hall - Study",
    "nested key: the brass key in Garden opens Hall - Cellar",
  ]

  expect progression.walkthrough.describe(progression.level) == [
    "Go to Garden.",
    "Pick up the brass key.",
    "Go back to Hall.",
    "Use the brass key to go to Cellar.",
    "Pick up the coin.",
    "Use the brass key to go back to Hall.",
    "Spend the coin on the door to Study.",
    "Go to Study.",
    "Go to Attic.",
    "Pick up the coin.",
    "Go back to Study.",
    "Spend the coin on the door to Vault.",
    "Go to Vault.",
  ]

  expect progression.walkthrough.backtracking == 3
}

test "the README's example of limits gives the level that it shows" {
  places: List<Text> = ["Hall", "Study", "Attic", "Cellar", "Shed", "Vault", "Street"]
  kinds = [
    KeyKind { name: "crowbar" },
    KeyKind { name: "lantern" },
    KeyKind { name: "coin", is_spent: true },
  ]

  var map = Level.new(places, start: "Hall", goal: "Street", kinds)
  for place in ["Study", "Cellar", "Shed"] { map.add_door("Hall", place) }
  map.add_door("Study", "Attic")
  map.add_door("Study", "Vault")
  map.add_door("Vault", "Street")

  var limits = Limits { order: ["crowbar", "lantern"], max_backtracking: 6 }

  // The exit can't be locked, and the lantern only suits the dark door.
  limits.default_lock_kinds = ["crowbar", "coin"]
  for door in map.doors_between("Vault", "Street") { limits.lock_kinds[door] = [] }
  for door in map.doors_between("Hall", "Cellar") { limits.lock_kinds[door] = ["lantern"] }

  limits.key_places["crowbar"] = ["Shed"]
  limits.default_max_keys_in = 1
  limits.max_keys_in["Hall"] = 0
  limits.max_keys_of["coin"] = 1

  progression = grown(map, 3, Options { limits })
  expect added(progression) == [
    "gate: the coin in Cellar opens Study - Vault",
    "nested key: the lantern in Attic opens Hall - Cellar",
    "gate: the crowbar in Shed opens Hall - Study",
  ]

  expect progression.walkthrough.backtracking == 5
}
