// Grows a level one motif at a time, and withdraws each one that doesn't pass its checks.

import random { Rng }
import ./changes { adds_just, keeps_placement }
import ./checks { Unverified }
import ./chokepoints { Gate }
import ./leeways { Leeway }
import ./levels { Level }
import ./limits { LimitError }
import ./motifs { Addition, Motif }
import ./options { Options }
import ./progressions { Progression }
import ./tactics { Round }
import ./walkthroughs

// Its claims are in detours.stet, where a caller reads them, and are proved from this body.
pub fn grow(level: Level, edit rng: Rng, options: Options) -> Progression
    fails Unverified | LimitError {
  var progression = Progression.start(level, options)
  spec given_terms = progression.terms
  for count in 0..options.additions {
    invariant progression.additions.size == count and progression.terms == given_terms

    invariant progression.meets_terms() and progression.collects_added_keys()

    // Each addition is within the limits of the level before it, and this adds them up.
    invariant keeps_placement(progression.level, level, options.limits)

    spec before = progression
    if not add_one(edit progression, edit rng, options) { break }

    proof changes.one_more_keeps_placement(
      progression.additions[count],
      progression.level,
      before.level,
      level,
      options.limits,
    )
  }

  progression
}

// Gives the progression one more addition, or returns false if it finds none.
fn add_one(edit progression: Progression, edit rng: Rng, options: Options) -> Bool {
  claim is_step(old progression, progression, options, is_added: result)

  var choices = leeways.find(progression.level, options.limits)
  if run_round(:first, edit progression, edit choices, edit rng, options) { return true }

  // Each round starts with the choices in order, and the last search takes them as the second
  // round leaves them. Any other order would change what seeds give.
  choices = leeways.find(progression.level, options.limits)
  if run_round(:second, edit progression, edit choices, edit rng, options) { return true }

  // The tries may all miss a gate that fits, and that mustn't leave growth with nothing.
  progression.additions.is_empty()
    and options.motifs.has(:gate)
    and options.tries > 0
    and run_last_search(edit progression, choices, options)
}

// Either one addition was made, by all the rules, or at most the withdrawals changed.
spec fn is_step(before: Progression, after: Progression, options: Options, is_added: Bool) -> Bool {
  after.terms == before.terms
    and (if before.meets_terms() { after.meets_terms() })
    and if is_added {
      after.additions.last() is some(added)
        and after.additions == before.additions + [added]
        and options.motifs.has(added.motif)
        and adds_just(added, after.level, before.level)
        and keeps_placement(after.level, before.level, options.limits)
        and after.meets_terms()
        and after.collects_added_keys()
    } else {
      after.level == before.level
        and after.walkthrough == before.walkthrough
        and after.additions == before.additions
    }
}

// Tries each motif as often as the options say, and returns whether one was added. Each try
// shuffles the choices.
fn run_round(
  round: Round,
  edit progression: Progression,
  edit choices: List<Leeway>,
  edit rng: Rng,
  options: Options,
) -> Bool {
  proved require every leeway in choices { leeway.is_within(progression.level, options.limits) }
  claim is_step(old progression, progression, options, is_added: result)
  claim every leeway in choices { leeway.is_within(old progression.level, options.limits) }

  for motif in motif_order(options.motifs, progression.additions, edit rng) {
    for _ in 0..options.tries {
      proof walkthroughs.solution_fits(progression.walkthrough, progression.level)
      rng.shuffle(edit choices)
      proposal = motifs.propose(
        motif,
        progression.level,
        progression.walkthrough,
        options.limits,
        choices,
        round,
        edit rng,
      ) else continue
      progression.adopt(proposal, needs_detour: round == :first) catch reason {
        progression.note_withdrawal(motif, reason)
        continue
      }

      return true
    }
  }

  false
}

// Adds the first gate on a single door that passes its checks, and returns whether there was one.
// It draws no random numbers, and notes no withdrawals.
fn run_last_search(edit progression: Progression, choices: [Leeway], options: Options) -> Bool {
  proved require options.motifs.has(:gate)
  proved require every leeway in choices { leeway.is_within(progression.level, options.limits) }
  claim is_step(old progression, progression, options, is_added: result)

  proof walkthroughs.solution_fits(progression.walkthrough, progression.level)
  gates = chokepoints.gates(progression.level, progression.walkthrough, choices, options.limits)
  for Gate { door, kind, place } in gates {
    proposal = motifs.lock_and_key(:gate, progression.level, [door], kind, place)
    progression.adopt(proposal, needs_detour: false) catch _ { continue }
    return true
  }

  false
}

// For variety, the motif that was added last is tried last.
fn motif_order(allowed: [Motif], additions: [Addition], edit rng: Rng) -> List<Motif> {
  claim every motif in result { allowed.has(motif) }

  var order = copy allowed
  rng.shuffle(edit order)
  order.sorted_by(motif => additions.last()?.motif == motif)
}
