// Grows a puzzle over a manor house, and prints it with its solution. An argument sets the seed.
import detours { KeyKind, Level, Options }
import random

// Each line is a row of places that are joined by doors.
const corridors = [
  "Porch Hall Gallery Ballroom Chapel Crypt",
  "Hall Kitchen Pantry Cellar",
  "Kitchen Garden Orchard Stables Porch",
  "Garden Greenhouse",
  "Gallery Library Study Tower Ballroom",
  "Tower Attic",
]

fn manor() -> Level {
  var places = List<Text>()
  for corridor in corridors {
    for name in corridor.words() { places.push_unique(name) }
  }

  kinds = [
    KeyKind { name: "brass key" },
    KeyKind { name: "lantern" },
    KeyKind { name: "crowbar" },
    KeyKind { name: "coin", is_spent: true },
  ]

  var level = Level.new(places, "Porch", "Crypt", kinds)
  for corridor in corridors {
    names = corridor.words().list()
    for at in 1..names.size { level.add_door(names[at - 1], names[at]) }
  }

  level
}

fn main() -> u8 {
  seed = (if Env.args().first() is some(arg) { arg.to_int() } else { 1 }) else {
    Log.line("the seed has to be a whole number")
    return 2
  }

  var rng = random.new(seed)
  progression = detours.grow(manor(), edit rng, Options { additions: 6 })
  level = progression.level

  Console.print("Placements")
  for addition in progression.additions { Console.print("  {addition.describe(level)}") }

  Console.print("\nWalkthrough")
  for line in progression.walkthrough.describe(level) { Console.print("  {line}") }

  walkthrough = progression.walkthrough
  Console.print("\nBacktracking: {walkthrough.backtracking} of {walkthrough.route.size - 1} walks")
  Console.print("Situations checked: {progression.situation_count}")
  Console.print("Additions withdrawn: {progression.withdrawals.size}")
  0
}
