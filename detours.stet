// Grows a progression of locks and keys over a map of places, without letting a player become
// stranded. README.md has an example.

pub module

import random { Rng }
import ./changes {
  keeps_map, keeps_others, keeps_placement, lists_changes, others_than, undoes_just,
}
import ./checks
import ./growth
import ./levels
import ./limits
import ./motifs
import ./options
import ./play { is_allowed, opening, outcome }
import ./progressions
import ./promises {
  blocks_no_door, has_more_situations_than, is_safe_before, is_safe_within, is_shortest_break,
  keeps_doors_shut, keeps_keys_needed, keeps_order, seals_nothing_off, strands,
}
import ./reasons
import ./removals
import ./walkthroughs

pub type Level = levels.Level
pub type KeyKind = levels.KeyKind
pub type Door = levels.Door
pub type PlacedKey = levels.PlacedKey
pub type NameError = levels.NameError
pub type NoDoor = levels.NoDoor

pub type Options = options.Options
pub type Limits = limits.Limits
pub type OneWay = limits.OneWay
pub type LimitError = limits.LimitError
pub type Progression = progressions.Progression
pub type Motif = motifs.Motif
pub type Addition = motifs.Addition
pub type Withdrawal = progressions.Withdrawal
pub type Reason = reasons.Reason
pub type RemovalError = removals.RemovalError
pub type Walkthrough = walkthroughs.Walkthrough

pub type Report = checks.Report
pub type Unverified = checks.Unverified

pub type Situation = play.Situation
pub type KeyState = play.KeyState
pub type Move = play.Move

// Adds motifs to a copy of the level, one at a time, and keeps those that can be verified. It fails
// only if the level can't be verified as it's given, or doesn't agree with the limits.
pub fn grow(level: Level, edit rng: Rng, options: Options = Options {}) -> Progression
    fails Unverified | LimitError uses nothing {
  claim terminates

  // What's left to tests is that the walkthrough's route has a way to each spot for a key.
  claim never panics except [motifs.hiding_place]

  // Each refusal is given exactly when it applies and those before it don't.
  spec fits = options.limits.fit(level)
  spec is_safe = is_safe_within(level, options.budget)
  spec is_ordered = keeps_order(level, options.limits.order)
  claim (fails :unknown_place(_)
      | :unknown_kind(_)
      | :unknown_door(_)
      | :not_an_end(_, _)
      | :listed_twice(_))
    == not fits
  claim (fails :strands(_) | :over_budget(_)) == (fits and not is_safe)
  claim (fails :breaks_order(_)) == (fits and is_safe and not is_ordered)
  claim (fails :backtracks_too_much(_))
    == (fits
      and is_safe
      and is_ordered
      and options.limits.max_backtracking is some(most)
      and checks.verify(level, options.budget).walkthrough.backtracking > most)

  claim if options.limits == Limits {} { succeeds == is_safe }

  claim if fails :strands(moves) { strands(level, moves) and is_safe_before(level, moves.size) }
  claim if fails :over_budget(limit) {
    limit == options.budget and has_more_situations_than(level, limit)
  }

  claim if fails :breaks_order(moves) { is_shortest_break(level, options.limits.order, moves) }
  claim if fails :backtracks_too_much(amount) {
    amount == checks.verify(level, options.budget).walkthrough.backtracking
  }

  claim if succeeds { result.is_verified_within(options.budget) }
  claim if succeeds {
    keeps_placement(result.level, level, options.limits) and result.plays_within(options.limits)
  }

  claim if succeeds {
    keeps_map(result.level, level) and seals_nothing_off(result.level, level)
  }

  claim if succeeds { blocks_no_door(result.level, level) }
  claim if succeeds { keeps_keys_needed(result.level, level) }
  claim if succeeds { keeps_doors_shut(result.level, level) }
  claim if succeeds {
    result.collects_added_keys() and result.remembers(level, options)
  }

  claim if succeeds { lists_changes(result.additions, result.level, level) }
  claim if succeeds { result.additions.size <= options.additions }
  claim if succeeds {
    every added in result.additions { options.motifs.has(added.motif) }
  }

  growth.grow(level, edit rng, options)
}

// Returns the progression without the addition at this position, counting from 0. It fails if
// there's none, or if what's left would break a rule that growth keeps, by the map, budget and
// limits that growth was given.
pub fn take_out(progression: Progression, position: Int) -> Progression fails RemovalError
    uses nothing {
  claim terminates
  claim never panics

  // It's refused only for a missing position, or a rule that what's left really would break.
  spec terms = progression.terms
  spec additions = progression.additions
  claim (fails :no_addition(_)) == (position < 0 or position >= additions.size)
  claim if fails :no_addition(given) { given == position }
  claim if fails :breaks_rule(reason, left) {
    undoes_just(additions[position], left, progression.level, terms.map)
      and terms.refuse(left, others_than(additions, position), reason)
  }

  claim if succeeds {
    undoes_just(additions[position], result.level, progression.level, terms.map)
      and result.additions == others_than(additions, position)
      and result.withdrawals == progression.withdrawals
      and result.terms == terms
      and result.meets_terms()
  }

  // Nothing of the designer's is lost, and nor is any other addition.
  claim if succeeds {
    keeps_map(result.level, terms.map)
      and seals_nothing_off(result.level, terms.map)
      and blocks_no_door(result.level, terms.map)
      and keeps_keys_needed(result.level, terms.map)
      and keeps_doors_shut(result.level, terms.map)
  }

  claim if succeeds {
    keeps_others(result.additions, result.level, additions, progression.level, position)
      and lists_changes(result.additions, result.level, terms.map)
  }

  claim if succeeds {
    every limits: Limits {
      if keeps_placement(progression.level, terms.map, limits) {
        keeps_placement(result.level, terms.map, limits)
      }
    }
  }

  removals.take_out(progression, position)
}

// Succeeds if the goal can be reached from every situation that a player can get into, and there
// are no more of those than the budget. Use it on a level that you've made or changed by hand.
pub fn verify(level: Level, budget: Size = checks.default_budget) -> Report fails Unverified {
  claim terminates
  claim never panics
  claim succeeds == is_safe_within(level, budget)
  claim if succeeds {
    result.is_true_of(level) and result.situation_count <= budget
  }

  claim if fails :strands(moves) { strands(level, moves) and is_safe_before(level, moves.size) }
  claim if fails :over_budget(limit) { limit == budget and has_more_situations_than(level, budget) }

  checks.verify(level, budget)
}

// The next three let a game run a level by the same rules that it was verified under. A situation
// has to be used with the level that it came from.

pub fn first_situation(level: Level) -> Situation {
  claim result == opening(level)

  play.first_situation(level)
}

// Returns every move that the player may make. There are none at the goal, where play ends.
pub fn allowed_moves(level: Level, now: Situation) -> List<Move> {
  claim every move: Move { result.has(move) == is_allowed(level, now, move) }

  play.allowed_moves(level, now)
}

// Returns the situation that a move leads to, or none if the move isn't allowed.
pub fn try_move(level: Level, now: Situation, move: Move) -> Situation? {
  claim (result is not none) == is_allowed(level, now, move)
  claim if result is some(next) { next == outcome(level, now, move) }

  play.try_move(level, now, move)
}
