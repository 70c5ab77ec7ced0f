// Takes additions back out of grown levels, through the package's public names.
import detours { Level, Limits, Options, Progression, take_out }
import ../helpers { added, grown, route }
import ../model
import ../samples { brass, coin, house, iron, sketch }

// What the README's first example gives.
fn example() -> Progression { grown(house(), 7, Options { additions: 3 }) }

test "a gate's key and lock go, and later keys move up" {
  left = take_out(example(), 0)
  level = left.level
  expect level.doors[level.doors_between("Study", "Vault")[0]].lock is none
  expect level.keys.map(key => level.places[key.place]) == ["Cellar", "Garden"]
  expect added(left) == [
    "nested key: the coin in Cellar opens Hall - Study",
    "nested key: the brass key in Garden opens Hall - Cellar",
  ]

  expect left.additions[0].key == 0 and left.additions[1].key == 1
  expect route(left) == "Hall, Garden, Hall, Cellar, Hall, Study, Vault"
  expect left.walkthrough.backtracking == 2 and left.situation_count == 14
  expect left.withdrawals == example().withdrawals
}

test "another addition can be taken out of what's left" {
  left = take_out(take_out(example(), 0), 1)
  expect added(left) == ["nested key: the coin in Cellar opens Hall - Study"]
  expect left.level.keys.size == 1 and left.level.doors.count(door => door.lock is not none) == 1
  expect route(left) == "Hall, Cellar, Hall, Study, Vault"
  expect left.walkthrough.backtracking == 1 and left.situation_count == 12
}

test "a position with no addition is refused, and the failure gives it" {
  position = each(3, -1, Int.max_value(), Int.min_value())
  expect take_out(example(), position) fails :no_addition(given) and given == position
  expect take_out(grown(sketch("S-G S-a"), 1, Options { additions: 0 }), 0) fails :no_addition(0)
}

test "a one-way door is two-way again, with its ends as the designer gave them" {
  map = sketch("S-a a-G S-b b-c c-a", [])
  var limits = Limits { default_one_way: :not_at_all }
  limits.one_way[0] = :entered_from("a")
  result = grown(map, each(0..100), Options { limits })
  expect added(result) == ["one way loop: a -> S"]

  left = take_out(result, 0)
  expect left.level == map and left.level.door_name(0) == "S - a" and route(left) == "S, a, G"
}

test "the designer's own lock and key stay" {
  map = sketch("S-G:brass S-x S-y brass@x", [brass, iron])
  limits = Limits { key_places: Map.of_pairs([("iron", ["y"])]) }
  result = grown(map, each(0..100), Options { limits })
  expect added(result) == ["nested key: the iron in y opens S - x"]

  left = take_out(result, 0)
  expect left.level == map and route(left) == "S, x, S, G" and left.walkthrough.backtracking == 1
}

// Returns the first seed's progression that has just these additions.
fn grown_with(map: Level, wanted: [Text], options: Options = Options {}) -> Progression {
  for seed in 0..1000 {
    result = grown(map, seed, Options { ..options, additions: wanted.size })
    if added(result) == wanted { return result }
  }

  panic("some seed gives these additions")
}

fn refusal(result: Progression, position: Int) -> Text {
  _ = take_out(result, position) catch e { return "{e}" }
  "it was taken out"
}

test "the key that a nested key guards can only go once the nested key has" {
  expect take_out(example(), 1) fails :breaks_rule(:key_can_be_skipped(1), _)
  expect refusal(example(), 1)
    == "without that addition, a player could skip the brass key in Garden"
  expect refusal(example(), 3) == "there's no addition at position 3"
  expect added(take_out(take_out(example(), 2), 1))
    == ["gate: the coin in Attic opens Study - Vault"]
}

test "an addition stays if a player could be stranded without it" {
  // Without the gate, the coin can be spent on the drop into a, whose other door then stays locked.
  result = grown_with(sketch("S-a S-b b-G b>a:coin"), [
    "gate: the brass in a opens S - b",
    "nested key: the coin in S opens S - a",
  ])

  expect take_out(result, 0) fails :breaks_rule(:unverified(:strands(moves)), left)
    and model.replay(left, moves) is some(player)
    and model.stranded(left).has(player)
  expect refusal(result, 0) == "without that addition, a player can be stranded in 4 moves"
}

test "an addition stays if the level would be over growth's budget without it" {
  // Without the first gate, a player can go on to b whatever they've done with the coin.
  map = sketch("S-a:coin S-b b-G coin@S", [coin, brass, iron])
  limits = Limits { key_places: Map.of_pairs([("brass", ["a"]), ("iron", ["b"])]) }
  wanted: List<Text> = ["gate: the brass in a opens S - b", "gate: the iron in b opens b - G"]

  count = take_out(grown_with(map, wanted, Options { limits }), 0).situation_count
  enough = grown_with(map, wanted, Options { limits, budget: count })
  expect take_out(enough, 0).situation_count == count

  tight = grown_with(map, wanted, Options { limits, budget: count - 1 })
  expect take_out(tight, 0) fails :breaks_rule(:unverified(:over_budget(budget)), _)
    and budget == count - 1
}

test "an addition stays if a place would be sealed off without it" {
  // The coin in b has to go on S-d, so it takes the gate's coin to open the door to a.
  map = sketch("a-c:coin c-d S-b d-G S-d:coin b-c coin@a coin@b")
  limits = Limits { key_places: Map.of_pairs([("brass", ["c"]), ("coin", ["c"])]) }
  wanted: List<Text> = [
    "one way loop: d -> c",
    "gate: the coin in c opens d - G",
    "locked shortcut: the brass in c opens b - c",
  ]

  result = grown_with(map, wanted, Options { limits })
  expect refusal(result, 1) == "without that addition, nobody could get to a"
}

test "an addition stays if a door would be blocked without it" {
  // With the gate there, it takes two coins to get to the locked b-G and open it.
  map = sketch("S-a S-c c-d d-e e-a S-f:brass f-x:coin f-b b-G b-G:coin brass@a coin@f", [
    brass,
    coin,
    iron,
  ])

  limits = Limits { key_places: Map.of_pairs([("iron", ["x"]), ("coin", ["e"])]) }
  wanted: List<Text> = [
    "locked shortcut: the coin in e opens S - a",
    "gate: the iron in x opens f - b",
  ]

  result = grown_with(map, wanted, Options { limits })
  expect refusal(result, 0) == "without that addition, nobody could go through b - G"
}

test "an addition stays if the order could be broken without it" {
  map = sketch("S-a a-G S-b a-c coin@c")
  wanted: List<Text> = ["gate: the coin in b opens S - a", "gate: the brass in a opens a - G"]
  var limits = Limits { key_places: Map.of_pairs([("brass", ["a"])]) }
  expect take_out(grown_with(map, wanted, Options { limits }), 0).additions.size == 1

  limits.order = ["coin", "brass"]
  ordered = grown_with(map, wanted, Options { limits })
  expect take_out(ordered, 0) fails :breaks_rule(:breaks_order([:walk(0), :collect(1)]), _)
  expect refusal(ordered, 0) == "without that addition, a player could pick up a key too early"
}

test "an addition stays if the walkthrough would backtrack too much without it" {
  map = sketch("S-a a-G S-b b-c c-d d-a", [brass])
  wanted: List<Text> = ["one way loop: a -> S", "gate: the brass in b opens a - G"]
  loose = grown_with(map, wanted, Options { limits: Limits { max_backtracking: 1 } })
  expect route(take_out(loose, 0)) == "S, b, S, a, G"

  tight = grown_with(map, wanted, Options { limits: Limits { max_backtracking: 0 } })
  expect take_out(tight, 0) fails :breaks_rule(:backtracks_too_much(1), _)
  expect refusal(tight, 0) == "without that addition, the backtracking would be 1, over the limit"
}

test "an addition stays if the designer's needed key could be skipped without it" {
  // Without the gate, the nested key's coin can be taken straight to the exit.
  result = grown_with(sketch("S-a a-b b>c c-d a-G:coin S-c coin@c", [coin]), [
    "gate: the coin in d opens S - a",
    "nested key: the coin in S opens S - c",
  ])

  expect take_out(result, 0) fails :breaks_rule(:map_key_can_be_skipped(0), _)
  expect refusal(result, 0) == "without that addition, a player could skip the coin in c"
}

test "an addition stays if a shut door could be opened without it" {
  // Without the gate, a player can take the coin to b.
  map = sketch("S-a S-b a-G b>G:coin")
  limits = Limits { key_places: Map.of_pairs([("brass", ["a"]), ("coin", ["S"])]) }
  wanted: List<Text> = [
    "gate: the brass in a opens S - b, a - G",
    "nested key: the coin in S opens S - a",
  ]

  result = grown_with(map, wanted, Options { limits })
  expect take_out(result, 0) fails :breaks_rule(:opens_shut_door(3), _)
  expect refusal(result, 0) == "without that addition, a player could go through b -> G"
}

test "a locked shortcut stays, even if the walkthrough no longer needs its key" {
  result = grown_with(sketch("S-G S-a S-b b-c c-d d-a", [brass, iron]), [
    "gate: the brass in a opens S - G",
    "locked shortcut: the iron in d opens S - a",
  ])

  left = take_out(result, 0)
  expect added(left) == ["locked shortcut: the iron in d opens S - a"] and route(left) == "S, G"
}

test "a second growth's additions come out, and leave the first one's as the designer's own" {
  first = grown(sketch("S-a a-G S-b b-c c-a S-d", [brass, iron, coin]), 1, Options { additions: 2 })
  second = grown(first.level, each(0..20), Options { additions: 1 })
  expect take_out(second, 0).level == first.level
  expect take_out(second, 1) fails :no_addition(1)
}
