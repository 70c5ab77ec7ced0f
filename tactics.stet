// Which limits turn on which way of searching.
//
// Tactic                  Is on
// is_thorough             under any limit on locks or keys, even one that forbids nothing
// widens_regions          for a kind that some door may not be locked with
// aim is `near_route`     in the second round, under a limit on backtracking
// aim is `any_spot`       in the second round, under any other limit, even an order or `one_way`
//
// The conditions look alike, but mustn't be made the same. Each tactic draws its own random
// numbers, so turning one on or off would change the level that a seed gives. tests/seeds.tests
// pins those levels.

import ./leeways { Leeway }
import ./limits { Limits }
import ./walkthroughs { Walkthrough }

// There are two rounds of tries for each addition. The first takes only one that makes a detour.
// The second is run if the first finds none, and takes any.
pub type Round = first | second

pub data Tactics {
  // The limits may rule out most doors and places. So a try looks at every shortcut or key and not
  // just one, and shrinks a region that leaves no room.
  is_thorough: Bool,

  // A region spreads past the doors that may not be locked.
  widens_regions: Bool,
  aim: Aim,
}

// Where a try looks to put its key.
pub type Aim =
  | best_spot
  | any_spot

  // Any spot within this many doors of the walkthrough's route, if there is one.
  | near_route(Int)

pub fn choose(limits: Limits, leeway: Leeway, round: Round, walkthrough: Walkthrough) -> Tactics {
  Tactics {
    is_thorough: limits.binds_locks_or_keys(),
    widens_regions: leeway.may_lock.has(false),
    aim: if round == :first { :best_spot } else { second_aim(limits, walkthrough) },
  }
}

// A limit may make the best few spots all fail, and they'd be picked again on every try.
fn second_aim(limits: Limits, walkthrough: Walkthrough) -> Aim {
  // A side trip backtracks once for each door that it goes through on its way out.
  if limits.max_backtracking is some(most) { return :near_route(most - walkthrough.backtracking) }
  if limits == Limits {} { :best_spot } else { :any_spot }
}
