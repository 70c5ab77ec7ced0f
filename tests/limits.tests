// Grows levels under limits, through the package's public names.
import detours { Level, LimitError, Limits, OneWay, Options }
import random
import ../helpers { added, grown, grown_under, route }
import ../model
import ../samples { brass, coin, corridor, iron, sketch, strewn }

test "an addition that backtracks too much is withdrawn" {
  level = sketch("S-G S-x", [brass])
  seed = each(0..100)
  expect added(grown_under(level, seed, Limits { max_backtracking: 1 }))
    == ["gate: the brass in x opens S - G"]

  result = grown_under(level, seed, Limits { max_backtracking: 0 })
  expect result.walkthrough.backtracking == 0
  expect result.withdrawals.any(it => it.reason == :backtracks_too_much(1))
}

// The iron can be picked up before the brass, and the walkthrough backtracks twice.
fn two_locks() -> Level {
  sketch("S-a:brass a-G:iron S-x x-y brass@x iron@y", [brass, iron])
}

test "a map that already backtracks too much is refused, with the amount" {
  seed = each(0..100)
  expect grown_under(two_locks(), seed, Limits {
    max_backtracking: 1,
  }) fails LimitError.backtracks_too_much(2)

  expect grown_under(two_locks(), seed, Limits { max_backtracking: 2 }).walkthrough.backtracking
    == 2
}

test "a map that already breaks the order is refused, with the moves that do it" {
  expect grown_under(two_locks(), each(0..100), Limits {
    order: ["brass", "iron"],
  }) fails LimitError.breaks_order([:walk(2), :walk(3), :collect(1)])
}

test "an order has to list the map's kinds, once each" {
  seed = each(0..100)
  twice = Limits { order: ["brass", "brass"] }
  expect grown_under(two_locks(), seed, twice) fails LimitError.listed_twice("brass")

  unknown = Limits { order: ["coin"] }
  expect grown_under(two_locks(), seed, unknown) fails LimitError.unknown_kind("coin")
}

test "an order counts a spent key, and any one key of a kind, and passes over a kind with none" {
  level = sketch(
    each("S-a:coin a-G coin@S brass@a", "S-a:coin a-G coin@S coin@a brass@a", "S-G brass@S"),
    [brass, coin, iron],
  )

  expect grown_under(level, 1, Limits { order: ["coin", "iron", "brass"] }, []) succeeds
}

test "an order waits for every earlier kind, even one whose key nobody can get" {
  level = sketch(each("S-G coin@G brass@S", "S-G coin@z brass@S"), [brass, coin, iron])
  expect grown_under(level, 1, Limits {
    order: ["coin", "iron", "brass"],
  }) fails LimitError.breaks_order([:collect(1)])
}

test "a key at the goal is never picked up, so it can't be too early" {
  level = sketch("S-G coin@S brass@G")
  expect grown_under(level, 1, Limits { order: ["coin", "brass"] }, []) succeeds
}

test "a refusal for the order agrees with the model" {
  var refused = 0
  for seed in 0..3000 {
    level = strewn(seed)
    if not model.stranded(level).is_empty() { continue }

    var rng = random.new(seed)
    order = rng.sample(level.kinds.map(kind => kind.name), rng.between(2, 3))
    _ = grown_under(level, seed, Limits { order }, []) catch LimitError.breaks_order(moves) {
      expect model.moves_to_break(level, order) == moves.size
      expect model.replay(level, moves) is not none
        and moves.last() is some(:collect(key))
        and model.replay(level, moves[..moves.size - 1]) is some(player)
        and model.is_too_early(level, order, player, key)
      refused += 1
      continue
    }

    expect model.moves_to_break(level, order) is none
  }

  expect refused >= 100
}

test "an addition that breaks the order is withdrawn, and that's said before backtracking" {
  level = sketch("S-G:brass S-x S-y brass@x", [brass, iron])
  result =
    grown_under(level, each(0..100), Limits { order: ["brass", "iron"], max_backtracking: 1 })
  expect result.level == level and not result.withdrawals.is_empty()
  expect result.withdrawals.all(it => it.reason is :breaks_order(_))
}

test "a refusal is the first that applies" {
  strict = Limits { order: ["brass", "iron"], max_backtracking: 0 }
  unsafe = sketch("S-a:brass a-G:iron S-x x-y brass@x iron@y y>z", [brass, iron])
  expect grown_under(unsafe, 1, Limits {
    ..strict,
    order: ["brass", "iron", "brass"],
  }) fails LimitError.listed_twice("brass")

  expect grown_under(unsafe, 1, strict) fails detours.Unverified.strands(_)

  expect grown(two_locks(), 1, Options {
    limits: strict,
    budget: 3,
  }) fails detours.Unverified.over_budget(3)

  expect grown_under(two_locks(), 1, strict) fails LimitError.breaks_order(_)
}

test "a door is made one-way only from the entrance that's allowed" {
  level = sketch("S-a a-G S-b b-c c-a", [])
  seed = each(0..100)
  var limits = Limits { default_one_way: :not_at_all }
  expect grown_under(level, seed, limits).level == level

  limits.one_way[0] = each(OneWay.entered_from("a"), OneWay.either_way)
  result = grown_under(level, seed, limits)
  expect added(result) == ["one way loop: a -> S"] and route(result) == "S, b, c, a, G"

  limits.one_way[0] = :entered_from("S")
  expect grown_under(level, seed, limits).level == level
}

test "a one-way limit has to name a door of the map, and one of its ends" {
  level = sketch("S-a a-G", [])
  expect grown_under(level, 1, Limits {
    one_way: Map.of_pairs([(2, :not_at_all)]),
  }) fails LimitError.unknown_door(2)

  expect grown_under(level, 1, Limits {
    one_way: Map.of_pairs([(1, :entered_from("z"))]),
  }) fails LimitError.unknown_place("z")

  expect grown_under(level, 1, Limits {
    one_way: Map.of_pairs([(1, :entered_from("S"))]),
  }) fails LimitError.not_an_end(1, "S")
}

test "an entrance that's given for all doors has to be an end of each that has no limit of its own" {
  level = sketch("S-a a-G", [])
  var limits = Limits { default_one_way: :entered_from("S") }
  expect grown_under(level, 1, limits) fails LimitError.not_an_end(1, "S")

  limits.one_way[1] = :not_at_all
  expect grown_under(level, 1, limits) succeeds

  limits.one_way[0] = :not_at_all
  limits.default_one_way = :entered_from("z")
  expect grown_under(level, 1, limits) fails LimitError.unknown_place("z")
}

test "a refusal says which limit is wrong" {
  expect "{LimitError.unknown_place("z")}" == "there's no place called z"
  expect "{LimitError.unknown_kind("gem")}" == "there's no kind of key called gem"
  expect "{LimitError.unknown_door(7)}" == "there's no door 7"
  expect "{LimitError.not_an_end(1, "S")}" == "S isn't an end of door 1"
  expect "{LimitError.listed_twice("brass")}" == "the order lists brass twice"
  expect "{LimitError.breaks_order([:collect(0)])}"
    == "a player can pick up a key too early in 1 move"
  expect "{LimitError.backtracks_too_much(2)}"
    == "the level's backtracking is already 2, over the limit"
}

test "a gate needs one kind that all its doors allow" {
  level = sketch("S-a a-G S-b b-G S-x", [brass, iron])
  var limits = Limits {}
  for door in [0, 1] { limits.lock_kinds[door] = ["brass"] }
  for door in [2, 3] { limits.lock_kinds[door] = ["iron"] }

  seed = each(0..100)
  result = grown_under(level, seed, limits, [:gate])
  expect result.level == level and result.withdrawals.is_empty()

  for door in [2, 3] { limits.lock_kinds[door] = ["iron", "brass"] }
  expect grown_under(level, seed, limits, [:gate]).level.keys.map(key => key.kind) == [0]
}

test "two doors between the same places can have different limits" {
  level = sketch("S-a S-a a-G S-x", [brass])
  var limits = Limits { default_lock_kinds: ["brass"] }
  limits.lock_kinds[level.doors_between("S", "a")[1]] = []
  expect added(grown_under(level, each(0..100), limits)) == ["gate: the brass in x opens a - G"]
}

test "the designer's own keys count toward each most, and stay even if they pass it" {
  level = sketch("S-a:coin a-b b-G S-x S-y coin@x", [coin])
  seed = each(0..100)
  var limits = Limits {}
  limits.max_keys_of["coin"] = 2
  limits.max_keys_in["x"] = 1
  result = grown_under(level, seed, limits, [:gate])
  expect result.additions.size == 1 and level.places[result.level.keys[1].place] != "x"

  limits.max_keys_of["coin"] = 0
  limits.max_keys_in["x"] = 0
  expect grown_under(level, seed, limits, [:gate]).level == level
}

test "a place's own most replaces the one for all places" {
  level = sketch("S-a a-b b-c c-G S-x S-y", [coin])
  limits = Limits { default_max_keys_in: 0, max_keys_in: Map.of_pairs([("y", 2)]) }
  result = grown_under(level, each(0..100), limits, [:gate])
  expect result.level.keys.map(key => level.places[key.place]) == ["y", "y"]
}

test "a nested key is added if the order calls for it, and withdrawn if the order forbids it" {
  level = sketch("S-G:brass S-x S-y brass@x", [brass, iron])
  seed = each(0..100)
  limits = Limits { key_places: Map.of_pairs([("iron", ["y"])]), order: ["iron", "brass"] }
  result = grown_under(level, seed, limits)
  expect added(result) == ["nested key: the iron in y opens S - x"]
  expect route(result) == "S, y, S, x, S, G"

  reversed = grown_under(level, seed, Limits { ..limits, order: ["brass", "iron"] })
  expect reversed.level == level
  expect reversed.withdrawals.any(it => it.reason == :breaks_order([:walk(2), :collect(1)]))
}

test "a locked shortcut finds the one door, kind and place that the limits leave" {
  level = sketch("S-a S-b b-c c-d d-a S-G:brass brass@a", [brass, iron, coin])
  var limits = Limits { default_lock_kinds: [] }
  limits.lock_kinds[0] = ["iron"]
  limits.key_places["iron"] = ["d"]
  expect added(grown_under(level, each(0..100), limits, [:locked_shortcut]))
    == ["locked shortcut: the iron in d opens S - a"]
}

test "a limit on locks or keys has to name the map's doors, kinds and places" {
  expect grown_under(two_locks(), 1, Limits {
    lock_kinds: Map.of_pairs([(4, [])]),
  }) fails LimitError.unknown_door(4)

  for limits in [
    Limits { lock_kinds: Map.of_pairs([(0, ["brass", "gem"])]) },
    Limits { default_lock_kinds: ["gem"] },
    Limits { key_places: Map.of_pairs([("gem", [])]) },
    Limits { max_keys_of: Map.of_pairs([("gem", 1)]) },
  ] {
    expect grown_under(two_locks(), 1, limits) fails LimitError.unknown_kind("gem")
  }

  for limits in [
    Limits { key_places: Map.of_pairs([("iron", ["x", "z"])]) },
    Limits { max_keys_in: Map.of_pairs([("z", 1)]) },
  ] {
    expect grown_under(two_locks(), each(0..100), limits) fails LimitError.unknown_place("z")
  }
}

test "a gate finds the one door and the one place that the limits leave" {
  level = corridor(30, side_room_off: 5)
  seed = each(0..100)
  var limits = Limits { default_lock_kinds: [], max_backtracking: each(none, some(1)) }
  limits.lock_kinds[level.doors_between("p20", "p21")[0]] = ["brass"]
  limits.key_places["brass"] = ["x"]
  result = grown_under(level, seed, limits, [:gate])
  expect added(result) == ["gate: the brass in x opens p20 - p21"]
  expect result.walkthrough.backtracking == 1 and result.withdrawals.is_empty()

  direct = grown_under(level, seed, Limits { ..limits, max_backtracking: 0 }, [:gate])
  expect direct.level == level
    and direct.withdrawals.any(it => it.reason == :backtracks_too_much(1))
}

test "a gate stays clear of the only place for its key, however near the goal that is" {
  limits = Limits { key_places: Map.of_pairs([("brass", ["x"])]) }
  expect added(grown_under(corridor(60, side_room_off: 59), each(0..100), limits, [:gate]))
    == ["gate: the brass in x opens p59 - p60"]
}

test "a gate is found just before an earlier one" {
  level = corridor(60, [brass, iron], side_room_off: 5)
  var limits = Limits { default_lock_kinds: [] }
  for door in [19, 20] { limits.lock_kinds[door] = ["brass", "iron"] }
  expect grown_under(level, each(0..100), limits, [:gate]).additions.size == 2
}

test "a nested key is found though there's a way around through the goal, where play ends" {
  level = sketch("S-G:brass S-x S-y x-a a-b b-c c-d d-G brass@x", [brass, iron])
  var limits = Limits { default_lock_kinds: [] }
  limits.lock_kinds[1] = ["iron"]
  expect added(grown_under(level, each(0..100), limits, [:nested_key]))
    == ["nested key: the iron in y opens S - x"]
}

test "a key goes on the way if every side room would be too much backtracking" {
  level = sketch("S-G S-a S-b S-c S-d S-e S-f S-h S-i S-j S-k", [brass])
  expect added(grown_under(level, each(0..100), Limits { max_backtracking: 0 }))
    == ["gate: the brass in S opens S - G"]
}

test "a key goes in a near place if the far one would break the order" {
  level = sketch("S-a:brass a-G a-x S-b b-c c-y brass@S", [brass, iron])
  limits = Limits { key_places: Map.of_pairs([("iron", ["x", "y"])]), order: ["brass", "iron"] }
  expect added(grown_under(level, each(0..100), limits, [:gate]))
    == ["gate: the iron in x opens a - G"]
}

test "a key goes off the route at no cost in backtracking, if there's another way as short" {
  level = sketch("S-a a-c S-b b-c c-G", [brass])
  limits = Limits { key_places: Map.of_pairs([("brass", ["b"])]), max_backtracking: 0 }
  expect route(grown_under(level, each(0..100), limits, [:gate])) == "S, b, c, G"
}
