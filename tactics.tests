import ./checks
import ./samples { sketch }

// The map's walkthrough backtracks once.
fn tactics_under(limits: Limits, round: Round) -> Tactics {
  level = sketch("S-a S-b b-G:coin coin@a")
  leeway = leeways.find(level, limits)[0]
  choose(limits, leeway, round, checks.verify(level).walkthrough)
}

const plain = Tactics { is_thorough: false, widens_regions: false, aim: :best_spot }

test "with no limits, both rounds search in the plain way" {
  expect tactics_under(Limits {}, each(Round.all)) == plain
}

test "a limit on locks or keys makes a try thorough, even if it forbids nothing" {
  limits = each(Limits { default_max_keys_in: 99 }, Limits { default_lock_kinds: ["brass"] })
  expect tactics_under(limits, :first) == Tactics { ..plain, is_thorough: true }
  expect tactics_under(limits, :second) == Tactics { ..plain, is_thorough: true, aim: :any_spot }
}

test "a region is widened only if some door may not be locked" {
  var limits = Limits {}
  limits.lock_kinds[0] = []
  expect tactics_under(limits, :first)
    == Tactics { ..plain, is_thorough: true, widens_regions: true }
}

test "the other limits change only the second round's aim" {
  (limits, aim) = each(
    (Limits { order: ["coin"] }, Aim.any_spot),
    (Limits { default_one_way: :not_at_all }, Aim.any_spot),
    (Limits { max_backtracking: 4 }, Aim.near_route(3)),
  )

  expect tactics_under(limits, :first) == plain
  expect tactics_under(limits, :second) == Tactics { ..plain, aim }
}
