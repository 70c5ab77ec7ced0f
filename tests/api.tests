// Uses the package as a stranger would, through its public names alone.
import detours { KeyKind, Level, Options, Progression }
import random

fn house() -> Level {
  kinds = [KeyKind { name: "brass key" }, KeyKind { name: "coin", is_spent: true }]
  var level = Level.new(["Hall", "Study", "Cellar", "Attic", "Vault"], "Hall", "Vault", kinds)
  level.add_door("Hall", "Study")
  level.add_door("Hall", "Cellar")
  level.add_door("Study", "Attic")
  level.add_door("Attic", "Hall", is_one_way: true)
  level.add_door("Study", "Vault")
  level
}

fn grown(seed: Int) -> Progression {
  var rng = random.new(seed)
  detours.grow(house(), edit rng, Options { additions: 3 })
}

test "a game can play the walkthrough to the goal" (seed: Int) {
  progression = grown(seed)
  level = progression.level
  var now = detours.first_situation(level)
  for move in progression.walkthrough.moves {
    now = detours.try_move(level, now, move) else panic("the walkthrough can be played")
  }

  expect now.place == level.goal
}

test "a player who moves at random gets to the goal in the end" (seed: Int) {
  level = grown(seed).level
  var rng = random.new(seed), now = detours.first_situation(level)
  for _ in 0..100_000 {
    move = rng.choice(detours.allowed_moves(level, now)) else break
    now = detours.try_move(level, now, move) else panic("the move is allowed")
  }

  expect now.place == level.goal
}

test "a level can be changed by hand and verified again" {
  progression = grown(1)
  var level = copy progression.level
  expect detours.verify(level).walkthrough == progression.walkthrough

  level.add_door("Hall", "Vault")
  expect detours.verify(level).walkthrough.route == [level.start, level.goal]
}
