import ./checks { verify }
import ./model
import ./samples { sketch, strewn, toll_road }

test "fetching a key from a dead end is backtracking" {
  level = sketch("S-a a-b S-G:brass brass@b")
  walkthrough = verify(level).walkthrough
  expect walkthrough.moves
    == [:walk(0), :walk(1), :collect(0), :walk(1), :walk(0), :walk_with(2, 0)]
  expect walkthrough.route.map(place => level.places[place]).join("") == "SabaSG"
  expect walkthrough.backtracking == 2
}

test "a loop only backtracks where it closes" {
  expect verify(sketch("S>a a>b b>S S-G:brass brass@b")).walkthrough.backtracking == 1
}

test "a key on the way needs no backtracking" {
  expect verify(sketch("S-a a-G:coin coin@a")).walkthrough.backtracking == 0
}

test "there's nothing to do if the start is the goal" {
  level = Level.new(["Hall"], "Hall", "Hall", [])
  expect verify(level).walkthrough == Walkthrough { moves: [], route: [0], backtracking: 0 }
}

test "each move is described in a sentence" {
  level = sketch("S-a S-b:coin b-G:brass coin@a brass@b")
  expect verify(level).walkthrough.describe(level) == [
    "Go to a.",
    "Pick up the coin.",
    "Go back to S.",
    "Spend the coin on the door to b.",
    "Go to b.",
    "Pick up the brass.",
    "Use the brass to go to G.",
  ]
}

test "a sentence says which of two doors between the same places it means" {
  level = sketch("S>a:coin S-a:coin a-b b>S S-G:brass coin@S brass@a")
  expect verify(level).walkthrough.describe(level) == [
    "Pick up the coin.",
    "Spend the coin on the door to a (door 1).",
    "Go to a (door 1).",
    "Pick up the brass.",
    "Go back to S (door 1).",
    "Use the brass to go to G.",
  ]
}

// How a sentence about a door has to end, for a reader to know which one it means.
fn ending(level: Level, door: Size, beyond: Size) -> Text {
  ends = level.doors[door]
  is_alone = level.doors_between(level.places[ends.from], level.places[ends.to]) == [door]
  if is_alone { " to {level.places[beyond]}." } else { " to {level.places[beyond]} (door {door})." }
}

test "a sentence that unlocks a door leaves no doubt which" {
  var named = 0
  for seed in 0..3000 {
    level = toll_road(seed)
    walkthrough = verify(level).walkthrough catch _ { continue }
    for at, line in walkthrough.describe(level) {
      :spend(door, _) = walkthrough.moves[at] else continue
      here = model.replay(level, walkthrough.moves[..at])?.place
      ends = level.doors[door]
      expect line.ends_with(
        ending(level, door, if here == ends.from { ends.to } else { ends.from })
      )
      named += Int(line.contains("(door"))
    }
  }

  expect named >= 10
}

test "the sentences follow the route, and go back as often as the backtracking says" {
  var returns = 0
  for seed in 0..3000 {
    level = strewn(seed)
    walkthrough = verify(level).walkthrough catch _ { continue }
    lines = walkthrough.describe(level)
    expect lines.size == walkthrough.moves.size
    expect lines.count(line => line.contains(" back to ")) == walkthrough.backtracking

    walks = lines.filter(line => line.starts_with("Go ") or line.starts_with("Use "))
    expect walks.size == walkthrough.route.size - 1
    doors = walkthrough.moves.filter_map(move => move.door_walked())
    for at, line in walks {
      expect line.ends_with(ending(level, doors[at], walkthrough.route[at + 1]))
    }

    returns += walkthrough.backtracking
  }

  expect returns > 0
}
