// Grows a level one motif at a time, and withdraws each one that doesn't pass its checks.

import random { Rng }
import ./changes { adds_just, keeps_placement }
import ./checks { Unverified }
import ./chokepoints
import ./leeways
import ./levels { Level }
import ./limits { LimitError }
import ./motifs { Addition, Motif }
import ./options { Options }
import ./progressions { Progression }
import ./walkthroughs

// Its claims are in detours.stet, where a caller reads them, and are proved from this body.
pub fn grow(level: Level, edit rng: Rng, options: Options) -> Progression
    fails Unverified | LimitError {
  var progression = Progression.start(level, options)
  spec given_terms = progression.terms
  for count in 0..options.additions {
    invariant progression.additions.size == count and progression.terms == given_terms

    invariant progression.meets_terms() and progression.collects_added_keys()

    // Each addition is within the limits of the level before it, and this adds them up.
    invariant keeps_placement(progression.level, level, options.limits)

    spec before = progression
    is_added = add_one(edit progression, edit rng, options, needs_detour: true)
      or add_one(edit progression, edit rng, options, needs_detour: false)
    if not is_added { break }

    proof changes.one_more_keeps_placement(
      progression.additions[count],
      progression.level,
      before.level,
      level,
      options.limits,
    )
  }

  progression
}

// Returns false if no motif could be added.
fn add_one(
  edit progression: Progression,
  edit rng: Rng,
  options: Options,
  needs_detour: Bool,
) -> Bool {
  claim progression.terms == old progression.terms
  claim if (old progression).meets_terms() { progression.meets_terms() }
  claim if result {
    progression.additions.last() is some(added)
      and progression.additions == old progression.additions + [added]
      and options.motifs.has(added.motif)
      and adds_just(added, progression.level, old progression.level)
      and keeps_placement(progression.level, old progression.level, options.limits)
      and progression.meets_terms()
      and progression.collects_added_keys()
  } else {
    progression.level == old progression.level
      and progression.walkthrough == old progression.walkthrough
      and progression.additions == old progression.additions
  }

  var choices = leeways.find(progression.level, options.limits)
  for motif in motif_order(options.motifs, progression.additions, edit rng) {
    for _ in 0..options.tries {
      proof walkthroughs.solution_fits(progression.walkthrough, progression.level)
      rng.shuffle(edit choices)
      proposal = motifs.propose(
        motif,
        progression.level,
        progression.walkthrough,
        options.limits,
        choices,
        needs_detour,
        edit rng,
      ) else continue
      progression.adopt(proposal, needs_detour) catch reason {
        progression.note_withdrawal(motif, reason)
        continue
      }

      return true
    }
  }

  // The tries may all miss a gate that fits, and that mustn't leave growth with nothing.
  is_last_chance = not needs_detour and progression.additions.is_empty()
  if is_last_chance and options.motifs.has(:gate) and options.tries > 0 {
    for gate in chokepoints.gates(
      progression.level, progression.walkthrough, choices, options.limits,
    ) {
      progression.adopt(motifs.propose_gate(progression.level, gate), needs_detour) catch _ {
        continue
      }

      return true
    }
  }

  false
}

// For variety, the motif that was added last is tried last.
fn motif_order(allowed: [Motif], additions: [Addition], edit rng: Rng) -> List<Motif> {
  claim every motif in result { allowed.has(motif) }

  var order = copy allowed
  rng.shuffle(edit order)
  order.sorted_by(motif => additions.last()?.motif == motif)
}
