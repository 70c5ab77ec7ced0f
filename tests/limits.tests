// Grows levels under limits, through the package's public names.
import detours { Level, LimitError, Limits, Motif, Options, Progression }
import random
import ../samples { brass, iron, sketch }

fn grown(level: Level, seed: Int, limits: Limits, motifs: [Motif] = Motif.all) -> Progression {
  var rng = random.new(seed)
  detours.grow(level, edit rng, Options { limits, motifs: copy motifs })
}

fn added(result: Progression) -> List<Text> {
  result.additions.map(addition => addition.describe(result.level))
}

test "an addition that backtracks too much is withdrawn" {
  level = sketch("S-G S-x", [brass])
  seed = each(0..100)
  expect added(grown(level, seed, Limits { max_backtracking: 1 }))
    == ["gate: the brass in x opens S - G"]

  result = grown(level, seed, Limits { max_backtracking: 0 })
  expect result.walkthrough.backtracking == 0
  expect result.withdrawals.any(it => it.reason == :backtracks_too_much(1))
}

// The iron can be picked up before the brass, and the walkthrough backtracks twice.
fn two_locks() -> Level {
  sketch("S-a:brass a-G:iron S-x x-y brass@x iron@y", [brass, iron])
}

test "a map that already backtracks too much is refused, with the amount" {
  seed = each(0..100)
  expect grown(two_locks(), seed, Limits {
    max_backtracking: 1,
  }) fails LimitError.backtracks_too_much(2)

  expect grown(two_locks(), seed, Limits { max_backtracking: 2 }).walkthrough.backtracking == 2
}
