// A level with what was added to it. Only this module can make or change one, and it checks each
// new level against the terms.

import ./changes { keeps_map, lists_changes }
import ./checks { Survey, Unverified }
import ./levels { Level }
import ./limits { LimitError, Limits }
import ./motifs { Addition, Motif, Proposal }
import ./options { Options }
import ./promises {
  has_situations, is_safe_within, keeps_doors_shut, keeps_keys_needed, keeps_order, never_strands,
}
import ./reasons { Reason }
import ./terms { Terms, needs_doors_of, needs_keys_of }
import ./walkthroughs { Walkthrough }

// A reason is about the level as it would have been. So it may name the addition's own key, whose
// id is missing from the final level, or belongs to a later key there.
pub data Withdrawal { motif: Motif, reason: Reason }

pub type Progression {
  // The level that was given, with all that was added to it.
  pub readonly level: Level,
  pub readonly walkthrough: Walkthrough,
  pub readonly situation_count: Size,

  // Both are in the order that they happened.
  pub readonly additions: List<Addition> = [],
  pub readonly withdrawals: List<Withdrawal> = [],

  // What growth was given, which binds every later change to the level.
  internal readonly terms: Terms,
}
  claim @terms.on_map.is_true_of(@terms.map)
  claim keeps_map(@level, @terms.map) and lists_changes(@additions, @level, @terms.map)
  claim never_strands(@level) and has_situations(@level, @situation_count)
  claim @walkthrough.solves(@level) and @walkthrough.is_shortest(@level)
  claim needs_keys_of(@level, @additions) and needs_doors_of(@level, @additions)
  claim keeps_keys_needed(@level, @terms.map) and keeps_doors_shut(@level, @terms.map)

Progression is Equal

pub spec fn Progression.is_verified_within(self, budget: Size) -> Bool {
  @situation_count <= budget
    and is_safe_within(@level, budget)
    and checks.verify(@level, budget) returns _
}

// It keeps the limits on play.
pub spec fn Progression.plays_within(self, limits: Limits) -> Bool {
  keeps_order(@level, limits.order)
    and if limits.max_backtracking is some(most) { @walkthrough.backtracking <= most }
}

// The walkthrough picks up the key of each addition, even a locked shortcut's.
pub spec fn Progression.collects_added_keys(self) -> Bool {
  every added in @additions {
    if added.key is some(key) { @walkthrough.moves.has(:collect(key)) }
  }
}

pub spec fn Progression.remembers(self, map: Level, options: Options) -> Bool {
  @terms.map == map
    and @terms.budget == options.budget
    and @terms.order == options.limits.order
    and @terms.max_backtracking == options.limits.max_backtracking
}

pub spec fn Progression.meets_terms(self) -> Bool {
  @is_verified_within(@terms.budget)
    and @terms.are_met_by(@level, @additions)
    and checks.verify(@level, @terms.budget) returns report
    and @walkthrough == report.walkthrough
    and @situation_count == report.situation_count
}

// Returns the map with nothing added. It fails if the map can't be verified, or doesn't agree with
// the limits.
internal fn Progression.start(map: Level, options: Options) -> Progression
    fails Unverified | LimitError {
  options.limits.check_against(map)
  Survey { walkthrough, freedoms, atlas } = checks.survey(map, options.budget)
  if atlas.find_order_break(map, options.limits.order) is some(moves) {
    fail LimitError.breaks_order(moves)
  }

  if not options.limits.allows_backtracking(walkthrough.backtracking) {
    fail LimitError.backtracks_too_much(walkthrough.backtracking)
  }

  terms = Terms {
    map,
    on_map: freedoms,
    budget: options.budget,
    order: options.limits.order,
    max_backtracking: options.limits.max_backtracking,
  }

  Progression { level: map, walkthrough, situation_count: atlas.size(), terms }
}

// Takes the proposed level if it passes every check, and otherwise changes nothing.
internal fn Progression.adopt(edit self, proposal: Proposal, needs_detour: Bool) fails Reason {
  proved require proposal.follows(@level, proposal.addition.motif)
  claim if succeeds { @meets_terms() and @terms == old @terms } else { self == old self }
  claim if succeeds {
    @level == proposal.level and @additions == old @additions + [proposal.addition]
  }

  claim if succeeds {
    @walkthrough.moves.size > old @walkthrough.moves.size and @collects_added_keys()
  }

  // Each reason is true of the proposed level, and is only given if those above it don't apply.
  claim if fails reason {
    if reason is :adds_nothing | :no_detour {
      @terms.are_met_by(proposal.level, @additions + [proposal.addition])
    } else {
      @terms.refuse(proposal.level, @additions + [proposal.addition], reason)
    }
  }

  proof changes.one_more_is_listed(
    @additions, proposal.addition, proposal.level, @level, @terms.map,
  )
  additions = @additions + [proposal.addition]
  report = @terms.check(proposal.level, additions)

  moves = report.walkthrough.moves
  skips_a_key = additions.any(added => added.key is some(key) and not moves.has(:collect(key)))
  if skips_a_key or moves.size <= @walkthrough.moves.size { fail Reason.adds_nothing }

  is_detour = report.walkthrough.route.size > @walkthrough.route.size
  if needs_detour and not is_detour { fail Reason.no_detour }

  self = Progression {
    level: proposal.level,
    walkthrough: report.walkthrough,
    situation_count: report.situation_count,
    additions,
    withdrawals: @withdrawals,
    terms: @terms,
  }
}

internal fn Progression.note_withdrawal(edit self, motif: Motif, take reason: Reason) {
  @withdrawals.push(Withdrawal { motif, reason })
}

// Returns the progression with this level and these additions instead, if they meet its terms.
internal fn Progression.with_level(
  self,
  level: Level,
  take additions: List<Addition>,
) -> Progression fails Reason {
  proved require keeps_map(level, @terms.map) and lists_changes(additions, level, @terms.map)
  claim if succeeds { result.meets_terms() }

  report = @terms.check(level, additions)
  Progression {
    ..copy self,
    level,
    walkthrough: report.walkthrough,
    situation_count: report.situation_count,
    additions,
  }
}
