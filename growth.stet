// Grows a level one motif at a time, and withdraws each one that doesn't pass its checks.

import random { Rng }
import ./changes {
  adds_just, keeps_map, keeps_others, keeps_placement, lists_changes, others_than, undoes_just,
}
import ./checks { Survey, Unverified }
import ./chokepoints
import ./leeways
import ./levels { DoorId, KeyId, Level, PlaceId }
import ./limits { LimitError, Limits }
import ./motifs { Addition, Motif, Proposal }
import ./play { Move }
import ./promises {
  blocks_no_door, has_more_situations_than, has_situations, is_safe_before, is_safe_within,
  is_shortest_break, keeps_doors_shut, keeps_keys_needed, keeps_order, never_strands,
  seals_nothing_off, strands,
}
import ./removals { RemovalError }
import ./terms { Terms, needs_doors_of, needs_keys_of }
import ./walkthroughs { Walkthrough }

pub data Options {
  // How many motifs to add. There are fewer if the map, keys, limits or budget run out.
  additions: Size = 6,

  // Which motifs may be used.
  motifs: List<Motif> = copy Motif.all,

  // The most situations that one check may visit.
  budget: Size = checks.default_budget,

  // For each addition, how many times each motif is tried for a detour. If none makes one, they're
  // all tried as often again without that demand, and if that fails too, growth stops. If it
  // would stop with nothing, it first searches for a gate on a single door.
  tries: Size = 15,

  // What growth mustn't do.
  limits: Limits = Limits {},
}

// Why an addition was withdrawn.
pub type Reason =
  | unverified(Unverified)
  | seals_off(PlaceId)

  // A player could reach the goal without this key, which belongs to a gate or a nested key. That
  // may be the addition itself, or an earlier one.
  | key_can_be_skipped(KeyId)

  // Nobody could go through this door any more, in either direction.
  | blocks_door(DoorId)

  // A player could pick up a key too early. These are the fewest moves that end by doing so.
  | breaks_order(List<Move>)

  // The walkthrough would have this much backtracking, which is over the limit.
  | backtracks_too_much(Size)

  // A player could reach the goal without this key of the designer's, which their map needed.
  | map_key_can_be_skipped(KeyId)

  // A player could go through this door, which nobody could on the designer's map.
  | opens_shut_door(DoorId)

  // A player could reach the goal without going through any of these, which are all the doors of a
  // gate or a nested key. That may be the addition itself, or an earlier one.
  | doors_can_be_avoided(List<DoorId>)

  // The walkthrough gets no longer, or skips the key of this or an earlier locked shortcut.
  | adds_nothing

  // Its key is just picked up on the way, which is only accepted if no motif could make a detour.
  | no_detour

// A reason is about the level as it would have been. So it may name the addition's own key, whose
// id is missing from the final level, or belongs to a later key there.
pub data Withdrawal { motif: Motif, reason: Reason }

pub type Progression {
  // The level that was given, with all that was added to it.
  pub readonly level: Level,
  pub readonly walkthrough: Walkthrough,
  pub readonly situation_count: Size,

  // Both are in the order that they happened.
  pub readonly additions: List<Addition> = [],
  pub readonly withdrawals: List<Withdrawal> = [],

  // What growth was given, which binds every later change to the level.
  internal readonly terms: Terms,
}
  claim @terms.on_map.is_true_of(@terms.map)
  claim keeps_map(@level, @terms.map) and lists_changes(@additions, @level, @terms.map)
  claim never_strands(@level) and has_situations(@level, @situation_count)
  claim @walkthrough.solves(@level) and @walkthrough.is_shortest(@level)
  claim needs_keys_of(@level, @additions) and needs_doors_of(@level, @additions)
  claim keeps_keys_needed(@level, @terms.map) and keeps_doors_shut(@level, @terms.map)

Progression is Equal

pub spec fn Progression.is_verified_within(self, budget: Size) -> Bool {
  @situation_count <= budget
    and is_safe_within(@level, budget)
    and checks.verify(@level, budget) returns _
}

// It keeps the limits on play.
pub spec fn Progression.plays_within(self, limits: Limits) -> Bool {
  keeps_order(@level, limits.order)
    and if limits.max_backtracking is some(most) { @walkthrough.backtracking <= most }
}

// The walkthrough picks up the key of each addition, even a locked shortcut's.
pub spec fn Progression.collects_added_keys(self) -> Bool {
  every added in @additions {
    if added.key is some(key) { @walkthrough.moves.has(:collect(key)) }
  }
}

pub spec fn Progression.remembers(self, map: Level, options: Options) -> Bool {
  @terms.map == map
    and @terms.budget == options.budget
    and @terms.order == options.limits.order
    and @terms.max_backtracking == options.limits.max_backtracking
}

pub spec fn Progression.meets_terms(self) -> Bool {
  @is_verified_within(@terms.budget)
    and @terms.are_met_by(@level, @additions)
    and checks.verify(@level, @terms.budget) returns report
    and @walkthrough == report.walkthrough
    and @situation_count == report.situation_count
}

// Fails only if the level can't be verified as it's given, or doesn't agree with the limits.
pub fn grow(level: Level, edit rng: Rng, options: Options) -> Progression
    fails Unverified | LimitError {
  // Each refusal is given exactly when it applies and those before it don't.
  spec fits = options.limits.fit(level)
  spec is_safe = is_safe_within(level, options.budget)
  spec is_ordered = keeps_order(level, options.limits.order)
  claim (fails :unknown_place(_)
      | :unknown_kind(_)
      | :unknown_door(_)
      | :not_an_end(_, _)
      | :listed_twice(_))
    == not fits
  claim (fails :strands(_) | :over_budget(_)) == (fits and not is_safe)
  claim (fails :breaks_order(_)) == (fits and is_safe and not is_ordered)
  claim (fails :backtracks_too_much(_))
    == (fits
      and is_safe
      and is_ordered
      and options.limits.max_backtracking is some(most)
      and checks.verify(level, options.budget).walkthrough.backtracking > most)

  claim if fails :strands(moves) { strands(level, moves) and is_safe_before(level, moves.size) }
  claim if fails :over_budget(limit) {
    limit == options.budget and has_more_situations_than(level, limit)
  }

  claim if fails :breaks_order(moves) { is_shortest_break(level, options.limits.order, moves) }
  claim if fails :backtracks_too_much(amount) {
    amount == checks.verify(level, options.budget).walkthrough.backtracking
  }

  claim if succeeds { result.is_verified_within(options.budget) }
  claim if succeeds {
    keeps_placement(result.level, level, options.limits) and result.plays_within(options.limits)
  }

  claim if succeeds {
    keeps_map(result.level, level) and seals_nothing_off(result.level, level)
  }

  claim if succeeds { blocks_no_door(result.level, level) }
  claim if succeeds {
    result.collects_added_keys() and result.remembers(level, options)
  }

  claim if succeeds { lists_changes(result.additions, result.level, level) }
  claim if succeeds { result.additions.size <= options.additions }
  claim if succeeds {
    every added in result.additions { options.motifs.has(added.motif) }
  }

  options.limits.check_against(level)
  Survey { walkthrough, freedoms, atlas } = checks.survey(level, options.budget)
  if atlas.find_order_break(level, options.limits.order) is some(moves) {
    fail LimitError.breaks_order(moves)
  }

  backtracking = walkthrough.backtracking
  if not options.limits.allows_backtracking(backtracking) {
    fail LimitError.backtracks_too_much(backtracking)
  }

  terms = Terms {
    map: level,
    on_map: freedoms,
    budget: options.budget,
    order: options.limits.order,
    max_backtracking: options.limits.max_backtracking,
  }

  spec given_terms = terms
  var progression = Progression { level, walkthrough, situation_count: atlas.size(), terms }

  for count in 0..options.additions {
    invariant progression.additions.size == count and progression.terms == given_terms

    invariant progression.meets_terms() and progression.collects_added_keys()

    // Each addition is within the limits of the level before it, and this adds them up.
    invariant keeps_placement(progression.level, level, options.limits)

    spec before = progression
    is_added = progression.add_one(edit rng, options, needs_detour: true)
      or progression.add_one(edit rng, options, needs_detour: false)
    if not is_added { break }

    proof changes.one_more_keeps_placement(
      progression.additions[count],
      progression.level,
      before.level,
      level,
      options.limits,
    )
  }

  progression
}

// Returns false if no motif could be added.
fn Progression.add_one(edit self, edit rng: Rng, options: Options, needs_detour: Bool) -> Bool {
  claim @terms == old @terms
  claim if (old self).meets_terms() { @meets_terms() }
  claim if result {
    @additions.last() is some(added)
      and @additions == old @additions + [added]
      and options.motifs.has(added.motif)
      and adds_just(added, @level, old @level)
      and keeps_placement(@level, old @level, options.limits)
      and @meets_terms()
      and @collects_added_keys()
  } else {
    @level == old @level and @walkthrough == old @walkthrough and @additions == old @additions
  }

  var choices = leeways.find(@level, options.limits)
  for motif in motif_order(options.motifs, @additions, edit rng) {
    for _ in 0..options.tries {
      proof walkthroughs.solution_fits(@walkthrough, @level)
      rng.shuffle(edit choices)
      proposal = motifs.propose(
        motif,
        @level,
        @walkthrough,
        options.limits,
        choices,
        needs_detour,
        edit rng,
      ) else continue
      @adopt(proposal, needs_detour) catch reason {
        @withdrawals.push(Withdrawal { motif, reason })
        continue
      }

      return true
    }
  }

  // The tries may all miss a gate that fits, and that mustn't leave growth with nothing.
  is_last_chance = not needs_detour and @additions.is_empty()
  if is_last_chance and options.motifs.has(:gate) and options.tries > 0 {
    for gate in chokepoints.gates(@level, @walkthrough, choices, options.limits) {
      @adopt(motifs.propose_gate(@level, gate), needs_detour) catch _ { continue }
      return true
    }
  }

  false
}

// For variety, the motif that was added last is tried last.
fn motif_order(allowed: [Motif], additions: [Addition], edit rng: Rng) -> List<Motif> {
  claim every motif in result { allowed.has(motif) }

  var order = copy allowed
  rng.shuffle(edit order)
  order.sorted_by(motif => additions.last()?.motif == motif)
}

// Takes the proposed level if it passes every check, and otherwise changes nothing.
fn Progression.adopt(edit self, proposal: Proposal, needs_detour: Bool) fails Reason {
  proved require proposal.follows(@level, proposal.addition.motif)
  claim if succeeds { @meets_terms() and @terms == old @terms } else { self == old self }
  claim if succeeds {
    @level == proposal.level and @additions == old @additions + [proposal.addition]
  }

  claim if succeeds {
    @walkthrough.moves.size > old @walkthrough.moves.size and @collects_added_keys()
  }

  // Each reason is true of the proposed level, and is only given if those above it don't apply.
  claim if fails reason {
    if reason is :adds_nothing | :no_detour {
      @terms.are_met_by(proposal.level, @additions + [proposal.addition])
    } else {
      @terms.refuse(proposal.level, @additions + [proposal.addition], reason)
    }
  }

  proof changes.one_more_is_listed(
    @additions, proposal.addition, proposal.level, @level, @terms.map,
  )
  additions = @additions + [proposal.addition]
  report = @terms.check(proposal.level, additions)

  moves = report.walkthrough.moves
  skips_a_key = additions.any(added => added.key is some(key) and not moves.has(:collect(key)))
  if skips_a_key or moves.size <= @walkthrough.moves.size { fail Reason.adds_nothing }

  is_detour = report.walkthrough.route.size > @walkthrough.route.size
  if needs_detour and not is_detour { fail Reason.no_detour }

  self = Progression {
    level: proposal.level,
    walkthrough: report.walkthrough,
    situation_count: report.situation_count,
    additions,
    withdrawals: @withdrawals,
    terms: @terms,
  }
}

pub fn take_out(progression: Progression, position: Int) -> Progression fails RemovalError {
  // It's refused only for a missing position, or a rule that what's left really would break.
  spec terms = progression.terms
  spec additions = progression.additions
  claim (fails :no_addition(_)) == (position < 0 or position >= additions.size)
  claim if fails :no_addition(given) { given == position }
  claim if fails :breaks_rule(reason, left) {
    undoes_just(additions[position], left, progression.level, terms.map)
      and terms.refuse(left, others_than(additions, position), reason)
  }

  claim if succeeds {
    undoes_just(additions[position], result.level, progression.level, terms.map)
      and result.additions == others_than(additions, position)
      and result.withdrawals == progression.withdrawals
      and result.terms == terms
      and result.meets_terms()
  }

  // Nothing of the designer's is lost, and nor is any other addition.
  claim if succeeds {
    keeps_map(result.level, terms.map)
      and seals_nothing_off(result.level, terms.map)
      and blocks_no_door(result.level, terms.map)
  }

  claim if succeeds {
    keeps_others(result.additions, result.level, additions, progression.level, position)
      and lists_changes(result.additions, result.level, terms.map)
  }

  claim if succeeds {
    every limits: Limits {
      if keeps_placement(progression.level, terms.map, limits) {
        keeps_placement(result.level, terms.map, limits)
      }
    }
  }

  gone = progression.additions.get(position) else fail :no_addition(position)
  level = removals.level_without(progression.level, gone, progression.terms.map)
  others = removals.additions_without(progression.additions, position)
  proof changes.one_fewer_is_listed(additions, position, level, progression.level, terms.map)
  prove every limits: Limits {
    if keeps_placement(progression.level, terms.map, limits) {
      keeps_placement(level, terms.map, limits)
    }
  } by {
    // With fewer locks and keys, no limit on placement can be broken.
    changes.one_fewer_keeps_placement(gone, level, progression.level, terms.map, limits)
  }

  report = progression.terms.check(level, others) catch reason { fail :breaks_rule(reason, level) }

  Progression {
    ..copy progression,
    level,
    walkthrough: report.walkthrough,
    situation_count: report.situation_count,
    additions: others,
  }
}
