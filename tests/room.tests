// Growth adds something wherever a gate on a single door would fit.
import detours { Level, Limits, Options, Progression }
import ../helpers { added, grown, route }
import ../samples { brass, coin, corridor, iron, sketch }

// Asks for one addition, with each of 100 seeds, and with both one try and the default.
fn grown_each_way(map: Level, limits: Limits) -> Progression {
  grown(map, each(0..100), Options { additions: 1, tries: each(1, 15), limits })
}

test "a key goes in the one place that's past a one-way door" {
  map = corridor(30, side_room_off: 5, one_way_from: 19)
  var limits = Limits { default_lock_kinds: [] }
  limits.lock_kinds[map.doors_between("p20", "p21")[0]] = ["brass"]
  expect added(grown_each_way(map, limits)) == ["gate: the brass in p20 opens p20 - p21"]
}

test "a key goes in the one place that the order leaves" {
  var map = corridor(10, [brass, iron], locked_from: 8)
  map.add_key("brass", "p1")

  expect added(grown_each_way(map, Limits { order: ["brass", "iron"] }))
    == ["gate: the iron in p9 opens p9 - p10"]
}

test "a key goes off the route if the only place on it would strand a player" {
  map = sketch("S>a a-b b-c c-G a-x x-c", [brass], first: "S a b c G x")
  var limits = Limits { max_backtracking: 0 }
  limits.lock_kinds[0] = []
  limits.key_places["brass"] = ["S", "x"]

  result = grown_each_way(map, limits)
  expect added(result) is [gate] and gate.starts_with("gate: the brass in x opens ")
  expect route(result) == "S, a, x, c, G"
}

test "a gate goes a door farther on if its coin would be spent too soon" {
  // The way to x by r is as short as the long one, but the walkthrough would unlock S-a first.
  map = sketch("S-a a-b b-G:coin S-q S-r:coin r>x S-u u-v v-w w-x coin@r coin@x", [coin])
  var limits = Limits { default_lock_kinds: [], default_one_way: :not_at_all, max_backtracking: 4 }
  for door in [0, 1] { limits.lock_kinds[door] = ["coin"] }
  limits.key_places["coin"] = ["q"]
  expect added(grown_each_way(map, limits)) == ["gate: the coin in q opens a - b"]
}

test "a place is before a gate even if its own key lies beyond it" {
  // The designer's coin opens the gate, and the new one opens the exit.
  map = sketch("S-a a-b:brass b-G:coin S-x:brass coin@S brass@a")
  var limits = Limits {}
  limits.key_places["coin"] = ["x"]
  expect added(grown_each_way(map, limits)) == ["gate: the coin in x opens S - a"]
}

test "there's no search unless gates are allowed, and an addition and a try are asked for" {
  map = sketch("S-a a-G")
  options = each(Options { additions: 0 }, Options { tries: 0 }, Options { motifs: [:nested_key] })
  expect grown(map, 1, options).level == map
}
