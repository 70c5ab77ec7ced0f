// Takes additions back out of grown levels, through the package's public names.
import detours { KeyKind, Level, Limits, Options, Progression, take_out }
import random
import ../samples { brass, coin, iron, sketch }

fn grown(level: Level, seed: Int, options: Options = Options {}) -> Progression {
  var rng = random.new(seed)
  detours.grow(level, edit rng, options)
}

fn added(result: Progression) -> List<Text> {
  result.additions.map(addition => addition.describe(result.level))
}

fn route(result: Progression) -> Text {
  result.walkthrough.route.map(place => result.level.places[place]).join(", ")
}

// The README's first example.
fn house() -> Progression {
  places: List<Text> = ["Hall", "Study", "Attic", "Cellar", "Garden", "Vault"]
  kinds = [KeyKind { name: "brass key" }, KeyKind { name: "coin", is_spent: true }]
  var map = Level.new(places, start: "Hall", goal: "Vault", kinds)
  map.add_door("Hall", "Study")
  map.add_door("Hall", "Cellar")
  map.add_door("Hall", "Garden")
  map.add_door("Study", "Attic")
  map.add_door("Attic", "Garden", is_one_way: true)
  map.add_door("Study", "Vault")
  grown(map, 7, Options { additions: 3 })
}

test "a gate's key and lock go, and later keys move up" {
  left = take_out(house(), 0)
  level = left.level
  expect level.doors[level.doors_between("Study", "Vault")[0]].lock is none
  expect level.keys.map(key => level.places[key.place]) == ["Cellar", "Garden"]
  expect added(left) == [
    "nested key: the coin in Cellar opens Hall - Study",
    "nested key: the brass key in Garden opens Hall - Cellar",
  ]

  expect left.additions[0].key == 0 and left.additions[1].key == 1
  expect route(left) == "Hall, Garden, Hall, Cellar, Hall, Study, Vault"
  expect left.walkthrough.backtracking == 2 and left.situation_count == 14
  expect left.withdrawals == house().withdrawals
}

test "another addition can be taken out of what's left" {
  left = take_out(take_out(house(), 0), 1)
  expect added(left) == ["nested key: the coin in Cellar opens Hall - Study"]
  expect left.level.keys.size == 1 and left.level.doors.count(door => door.lock is not none) == 1
  expect route(left) == "Hall, Cellar, Hall, Study, Vault"
  expect left.walkthrough.backtracking == 1 and left.situation_count == 12
}

test "a position with no addition is refused, and the failure gives it" {
  position = each(3, -1, Int.max_value(), Int.min_value())
  expect take_out(house(), position) fails :no_addition(given) and given == position
  expect take_out(grown(sketch("S-G S-a"), 1, Options { additions: 0 }), 0) fails :no_addition(0)
}

test "a one-way door is two-way again, with its ends as the designer gave them" {
  map = sketch("S-a a-G S-b b-c c-a", [])
  var limits = Limits { default_one_way: :not_at_all }
  limits.one_way[0] = :entered_from("a")
  result = grown(map, each(0..100), Options { limits })
  expect added(result) == ["one way loop: a -> S"]

  left = take_out(result, 0)
  expect left.level == map and left.level.door_name(0) == "S - a" and route(left) == "S, a, G"
}

test "the designer's own lock and key stay" {
  map = sketch("S-G:brass S-x S-y brass@x", [brass, iron])
  limits = Limits { key_places: Map.of_pairs([("iron", ["y"])]) }
  result = grown(map, each(0..100), Options { limits })
  expect added(result) == ["nested key: the iron in y opens S - x"]

  left = take_out(result, 0)
  expect left.level == map and route(left) == "S, x, S, G" and left.walkthrough.backtracking == 1
}
