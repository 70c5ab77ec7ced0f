// A game may store just a seed, so these pin what seeds give, through the package's public names.
import codec
import detours { Level, LimitError, Limits, Options }
import random
import sha256
import ../helpers { added, grown, grown_under, in_full, route }
import ../samples { brass, coin, drawn_limits, iron, sketch, tangle, toll_road }

// Returns how many of 100 seeds give one addition, and how many give two.
fn ones_and_twos(limits: Limits) -> (Int, Int) {
  map = sketch("S-x S-y S-z S>A A-G", [coin], first: "S x y z A G")
  counts = List.filled_by(100, seed => grown_under(map, seed, limits).additions.size)
  (counts.count(count => count == 1), counts.count(count => count == 2))
}

test "limits that forbid nothing still change the search, each in its own way" {
  expect ones_and_twos(Limits {}) == (100, 0)
  expect ones_and_twos(Limits { default_max_keys_in: 99 }) == (10, 90)
  expect ones_and_twos(Limits { max_backtracking: 99 }) == (34, 66)
}

// With one try, many of these come from the second round or the last search.
test "seeds keep their levels on drawn maps, under drawn limits" {
  set_time_limit(120s)

  var record = ""
  for seed in 0..1000 {
    for map in [tangle(seed), toll_road(seed)] {
      var rng = random.stream(seed, 1)
      options = Options { additions: 3, tries: 1, limits: drawn_limits(map, edit rng) }
      record.add(in_full(grown(map, seed, options)) catch e { "{e}\n" })
    }
  }

  expect codec.hex(sha256.sha256(record))
    == "5639bef350a06a1220d5bcc6f7c942ff149fadf53d77b9546a31524f07e1cb81"
}

test "the last search takes the first door that fits, and adds no withdrawals" {
  map = sketch("S>a a-b b-c c-d d-G a-x x-c", [brass], first: "S a b c d G x")
  var limits = Limits { max_backtracking: 0 }
  limits.lock_kinds[0] = []
  limits.key_places["brass"] = ["S", "x"]

  result = grown(map, each(0..100), Options { additions: 1, motifs: [:gate], tries: 1, limits })
  expect added(result) == ["gate: the brass in x opens c - d"]
  expect result.withdrawals.size == 2
}

test "a kept kind that the map already uses is never added" {
  items = "S-a:brass a-b b-G b-x brass@S"
  seed = each(0..100)
  alone = grown(sketch(items, [brass], first: "S a b G x"), seed)
  expect alone.additions.is_empty() and alone.withdrawals.is_empty()

  with_iron = grown(sketch(items, [brass, iron], first: "S a b G x"), seed)
  expect added(with_iron) == ["gate: the iron in x opens b - G"]
  expect route(with_iron) == "S, a, b, x, b, G"
}

test "the order of the doors decides between two ways that are as short" {
  seed = each(0..100)
  options = Options { limits: Limits { max_backtracking: 0 } }
  map = sketch("S-a a-b S-G:brass b-G:brass brass@a", [brass], first: "S a b G")
  expect route(grown(map, seed, Options { additions: 0 })) == "S, a, S, G"
  expect grown(map, seed, options) fails LimitError.backtracks_too_much(1)

  reordered = sketch("a-b S-a S-G:brass b-G:brass brass@a", [brass], first: "a b S G")
  result = grown(reordered, seed, options)
  expect route(result) == "S, a, b, G" and result.additions.is_empty()
}

test "there's nothing to add if the start is the goal" {
  var map = Level.new(["S", "a"], start: "S", goal: "S", [brass, coin])
  map.add_door("S", "a")

  result = grown(map, each(0..100))
  expect result.additions.is_empty() and result.withdrawals.is_empty()
  expect result.walkthrough.moves.is_empty() and route(result) == "S"
  expect result.situation_count == 1
}
