// An added coin fits any lock of its kind, but mustn't undo a puzzle.
import detours { KeyKind, Level, Limits, Options, Reason }
import ../helpers { added, grown, grown_under, route }
import ../model
import ../samples { brass, coin, sketch }

const just_one = Options { additions: 1 }

fn locked_exit(kinds: [KeyKind]) -> Level {
  sketch("S-x S-y y-z S-G:coin coin@x", kinds, first: "S x y z G")
}

test "a nested coin doesn't stand in for the designer's" {
  result = grown(locked_exit([coin]), each(0..100), just_one)
  expect result.additions.is_empty()
  expect result.withdrawals.any(it => it.reason == :map_key_can_be_skipped(0))
}

test "the designer's coin can still be guarded by a key of another kind" {
  result = grown(locked_exit([coin, brass]), each(0..100), just_one)
  expect result.level.keys[1..].all(key => result.level.kinds[key.kind] == brass)
  expect route(result).contains("x")
}

test "a locked shortcut's coin doesn't stand in for the designer's" {
  map = sketch("S-a S-b a-c a-G:coin c-b coin@a", [coin], first: "S a b c G")
  expect not model.can_skip(grown(map, each(0..100), just_one).level, 0)
}

test "an added coin doesn't open a door that the designer left shut" {
  map = sketch("S-a a-b b-G a-G:coin", [coin], first: "S a b G")
  result = grown(map, each(0..100), just_one)
  expect route(result) == "S, a, b, G"
  expect added(result) == ["gate: the coin in S opens S - a"]
}

test "a withdrawal names the shut door that could be opened" {
  result = grown(sketch("S-G S-G:coin", [coin]), each(0..100), just_one)
  expect result.additions.is_empty()
  expect result.withdrawals.any(it => it.reason == :opens_shut_door(1))
}

// Returns the reasons for withdrawing a coin in S that opens door 0, which is all that's allowed.
fn reasons_against_first_door(items: Str) -> List<Reason> {
  var limits = Limits { default_lock_kinds: [], default_one_way: :not_at_all }
  limits.lock_kinds[0] = ["coin"]
  limits.key_places["coin"] = ["S"]

  var reasons = List<Reason>()
  result = grown_under(sketch(items, [coin]), 1, limits)
  for it in result.withdrawals { reasons.push_unique(it.reason) }
  reasons
}

test "a withdrawal gives the designer's key first, then a shut door, then doors to be avoided" {
  // Each map has the faults of those below it too.
  expect reasons_against_first_door("S>a S-G:coin a-G:coin coin@a") == [:map_key_can_be_skipped(0)]
  expect reasons_against_first_door("S-G S-G:coin") == [:opens_shut_door(1)]
  expect reasons_against_first_door("S-a a-G S-G:coin coin@a") == [:doors_can_be_avoided([0])]
}
