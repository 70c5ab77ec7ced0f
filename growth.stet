// Grows a level one motif at a time, and withdraws each one that doesn't pass its checks.

import random { Rng }
import ./changes { adds_just, keeps_map, keeps_placement, lists_changes }
import ./checks { Unverified }
import ./chokepoints
import ./leeways
import ./levels { Level }
import ./limits { LimitError }
import ./motifs { Addition, Motif }
import ./options { Options }
import ./progressions { Progression }
import ./promises {
  blocks_no_door, has_more_situations_than, is_safe_before, is_safe_within, is_shortest_break,
  keeps_order, seals_nothing_off, strands,
}
import ./walkthroughs

// Fails only if the level can't be verified as it's given, or doesn't agree with the limits.
pub fn grow(level: Level, edit rng: Rng, options: Options) -> Progression
    fails Unverified | LimitError {
  // Each refusal is given exactly when it applies and those before it don't.
  spec fits = options.limits.fit(level)
  spec is_safe = is_safe_within(level, options.budget)
  spec is_ordered = keeps_order(level, options.limits.order)
  claim (fails :unknown_place(_)
      | :unknown_kind(_)
      | :unknown_door(_)
      | :not_an_end(_, _)
      | :listed_twice(_))
    == not fits
  claim (fails :strands(_) | :over_budget(_)) == (fits and not is_safe)
  claim (fails :breaks_order(_)) == (fits and is_safe and not is_ordered)
  claim (fails :backtracks_too_much(_))
    == (fits
      and is_safe
      and is_ordered
      and options.limits.max_backtracking is some(most)
      and checks.verify(level, options.budget).walkthrough.backtracking > most)

  claim if fails :strands(moves) { strands(level, moves) and is_safe_before(level, moves.size) }
  claim if fails :over_budget(limit) {
    limit == options.budget and has_more_situations_than(level, limit)
  }

  claim if fails :breaks_order(moves) { is_shortest_break(level, options.limits.order, moves) }
  claim if fails :backtracks_too_much(amount) {
    amount == checks.verify(level, options.budget).walkthrough.backtracking
  }

  claim if succeeds { result.is_verified_within(options.budget) }
  claim if succeeds {
    keeps_placement(result.level, level, options.limits) and result.plays_within(options.limits)
  }

  claim if succeeds {
    keeps_map(result.level, level) and seals_nothing_off(result.level, level)
  }

  claim if succeeds { blocks_no_door(result.level, level) }
  claim if succeeds {
    result.collects_added_keys() and result.remembers(level, options)
  }

  claim if succeeds { lists_changes(result.additions, result.level, level) }
  claim if succeeds { result.additions.size <= options.additions }
  claim if succeeds {
    every added in result.additions { options.motifs.has(added.motif) }
  }

  var progression = Progression.start(level, options)
  spec given_terms = progression.terms
  for count in 0..options.additions {
    invariant progression.additions.size == count and progression.terms == given_terms

    invariant progression.meets_terms() and progression.collects_added_keys()

    // Each addition is within the limits of the level before it, and this adds them up.
    invariant keeps_placement(progression.level, level, options.limits)

    spec before = progression
    is_added = add_one(edit progression, edit rng, options, needs_detour: true)
      or add_one(edit progression, edit rng, options, needs_detour: false)
    if not is_added { break }

    proof changes.one_more_keeps_placement(
      progression.additions[count],
      progression.level,
      before.level,
      level,
      options.limits,
    )
  }

  progression
}

// Returns false if no motif could be added.
fn add_one(
  edit progression: Progression,
  edit rng: Rng,
  options: Options,
  needs_detour: Bool,
) -> Bool {
  claim progression.terms == old progression.terms
  claim if (old progression).meets_terms() { progression.meets_terms() }
  claim if result {
    progression.additions.last() is some(added)
      and progression.additions == old progression.additions + [added]
      and options.motifs.has(added.motif)
      and adds_just(added, progression.level, old progression.level)
      and keeps_placement(progression.level, old progression.level, options.limits)
      and progression.meets_terms()
      and progression.collects_added_keys()
  } else {
    progression.level == old progression.level
      and progression.walkthrough == old progression.walkthrough
      and progression.additions == old progression.additions
  }

  var choices = leeways.find(progression.level, options.limits)
  for motif in motif_order(options.motifs, progression.additions, edit rng) {
    for _ in 0..options.tries {
      proof walkthroughs.solution_fits(progression.walkthrough, progression.level)
      rng.shuffle(edit choices)
      proposal = motifs.propose(
        motif,
        progression.level,
        progression.walkthrough,
        options.limits,
        choices,
        needs_detour,
        edit rng,
      ) else continue
      progression.adopt(proposal, needs_detour) catch reason {
        progression.note_withdrawal(motif, reason)
        continue
      }

      return true
    }
  }

  // The tries may all miss a gate that fits, and that mustn't leave growth with nothing.
  is_last_chance = not needs_detour and progression.additions.is_empty()
  if is_last_chance and options.motifs.has(:gate) and options.tries > 0 {
    for gate in chokepoints.gates(
      progression.level, progression.walkthrough, choices, options.limits,
    ) {
      progression.adopt(motifs.propose_gate(progression.level, gate), needs_detour) catch _ {
        continue
      }

      return true
    }
  }

  false
}

// For variety, the motif that was added last is tried last.
fn motif_order(allowed: [Motif], additions: [Addition], edit rng: Rng) -> List<Motif> {
  claim every motif in result { allowed.has(motif) }

  var order = copy allowed
  rng.shuffle(edit order)
  order.sorted_by(motif => additions.last()?.motif == motif)
}
