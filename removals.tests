// Compares `take_out` with the model on drawn levels. tests/removals.tests has the worked cases.

import random
import ./checks
import ./helpers { grown }
import ./limits { Limits }
import ./model
import ./options { Options }
import ./samples { drawn_limits, maze, strewn, tangle, toll_road }
import ./soundness { expect_sound }

// Judges a refusal to take an addition out by the model. `others` have their keys' old ids.
fn expect_true_refusal(
  given: Level,
  left: Level,
  others: [Addition],
  reason: Reason,
  options: Options,
) {
  players = model.futures(left, model.start(left))
  match reason {
    :unverified(:strands(moves)) => {
      expect model.replay(left, moves) is some(player) and model.stranded(left).has(player)
    }
    :unverified(:over_budget(budget)) => expect budget == options.budget and players.size > budget
    :seals_off(place) => {
      expect model.futures(given, model.start(given)).any((player, _) => player.place == place)
      expect players.all((player, _) => player.place != place)
    }
    :key_can_be_skipped(key) => {
      owner = others.filter(addition => addition.key is not none)[key - given.keys.size]
      expect owner.motif is :gate | :nested_key and model.can_skip(left, key)
    }
    :blocks_door(door) => {
      expect model.usable_doors(given).has(door) and not model.usable_doors(left).has(door)
    }
    :breaks_order(moves) => expect model.moves_to_break(left, options.limits.order) == moves.size
    :backtracks_too_much(amount) => {
      expect amount == checks.verify(left).walkthrough.backtracking
      expect options.limits.max_backtracking is some(most) and amount > most
    }
    :map_key_can_be_skipped(key) => {
      expect key < given.keys.size and not model.can_skip(given, key) and model.can_skip(left, key)
    }
    :opens_shut_door(door) => {
      expect not model.usable_doors(given).has(door) and model.usable_doors(left).has(door)
    }
    :doors_can_be_avoided(doors) => {
      expect others.any(
        addition => addition.motif is :gate | :nested_key and addition.doors == doors
      )
      expect model.can_avoid(left, doors.map(id => Int(id)))
    }
    :adds_nothing | :no_detour => panic("only growth gives these")
  }
}

// Tries each position, and goes on from one that worked. Returns how many additions came out.
fn check_removals(given: Level, seed: Int) -> Size {
  var rng = random.stream(seed, 1)
  limits = if rng.chance(0.5) { drawn_limits(given, edit rng) } else { Limits {} }
  options = Options { additions: 4, tries: 5, limits, budget: rng.between(10, 200) }
  var whole = grown(given, seed, options) catch _ { return 0 }
  var count = 0
  loop {
    var answers = List<Progression>()
    for position in 0..whole.additions.size {
      others = whole.additions[..position] + whole.additions[position + 1..]
      expected = model.rebuilt(given, whole.level, others)
      left = take_out(whole, position) catch :breaks_rule(reason, level) {
        expect level == expected
        expect_true_refusal(given, level, others, reason, options)
        continue
      }

      expect left.level == expected and left.withdrawals == whole.withdrawals
      expect left.additions.map(addition => (addition.motif, copy addition.doors))
        == others.map(addition => (addition.motif, copy addition.doors))
      expect left.walkthrough == checks.verify(expected).walkthrough
      expect_sound(given, left, options)
      answers.push(left)
    }

    whole = rng.choice(answers) else return count
    count += 1
  }
}

test "additions come out in any order, and each answer or refusal agrees with the model" {
  var count = 0
  for seed in 0..600 { count += check_removals(tangle(seed), seed) }
  expect count >= 600
}

test "additions come out of levels that have coins of their own" {
  var count = 0
  for seed in 0..1000 { count += check_removals(toll_road(seed), seed) }
  expect count >= 300
}

test "additions come out of a tangle, a strewn level and a maze" (seed: Int) {
  var rng = random.new(seed)
  for level in [tangle(seed), strewn(seed), maze(3, 3, rng.below(5), edit rng)] {
    _ = check_removals(level, seed)
  }
}
