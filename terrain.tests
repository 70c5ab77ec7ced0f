import random
import ./samples { sketch }

fn names(level: Level, places: [PlaceId]) -> Text {
  places.map(place => level.places[place]).join("")
}

test "distances follow one-way doors, and stop at the goal" {
  level = sketch("S-a:brass a-G G-b c>a")
  expect distances(level, [level.start], (_, _) => true) == [0, 2, 1, none, none]
}

test "keys open up more ground, and a barred door closes it" {
  level = sketch("S-a a-b:brass b-c:coin c-G brass@a coin@b")
  expect names(level, reachable_without(level, [])) == "Sabc"
  expect names(level, reachable_without(level, [2])) == "Sab"
  expect names(level, reachable_without(level, [0])) == "S"
}

test "a border cuts every way to its target" (seed: Int) {
  level = sketch("S-a S-b a-c b-c c-d a-e e-G d-G c-f")
  var rng = random.new(seed)
  border = random_border(level, level.goal, 7, level.doors.map(_ => true), widens: false, edit rng)
  expect distances(level, [level.start], (id, _) => not border.has(id))[level.goal] is none
  expect not border.has(8)  // This door can only be reached through c, and leads nowhere else.
}

test "a region spreads until its border may be locked" (seed: Int) {
  level = sketch("S-a a-b b-c a-c c-G")
  var rng = random.new(seed)
  expect random_border(
    level,
    level.goal,
    1,
    [true, false, true, false, false],
    widens: true,
    edit rng,
  ) == [0]
  expect random_border(
    level,
    level.goal,
    1,
    [false, true, true, false, false],
    widens: true,
    edit rng,
  ) == []
}
