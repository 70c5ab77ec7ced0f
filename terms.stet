// What each level that comes of one growth is held to.
//
// `are_met_by`, `refuse` and `check` go through the same rules, in the order of Reason's cases. The
// first two say what's right, and `check` is proved to agree with them, so they share no code.

import ./changes { keeps_map }
import ./checks { Freedoms, Report }
import ./levels { Level }
import ./motifs { Addition }
import ./promises {
  blocks_no_door, can_get_to, can_go_through, is_safe_within, is_shortest_break, keeps_doors_shut,
  keeps_keys_needed, keeps_order, needs_a_door, needs_key, seals_nothing_off,
}
import ./reasons { Reason }

pub data Terms {
  // The level that growth was given, and what a player is free to do there.
  map: Level,
  on_map: Freedoms,
  budget: Size,

  // The limits on play.
  order: List<Text>,
  max_backtracking: Size?,
}

// Each gate and nested key has a key, which every way to the goal picks up.
pub spec fn needs_keys_of(level: Level, additions: [Addition]) -> Bool {
  every added in additions {
    if added.motif is :gate | :nested_key { added.key is some(key) and needs_key(level, key) }
  }
}

// Every way to the goal goes through one of the doors of each gate and nested key.
pub spec fn needs_doors_of(level: Level, additions: [Addition]) -> Bool {
  every added in additions {
    if added.motif is :gate | :nested_key { needs_a_door(level, added.doors) }
  }
}

// The walkthrough that `verify` gives is within the limit on backtracking.
spec fn Terms.allow_walkthrough_of(self, level: Level) -> Bool {
  checks.verify(level, @budget) returns report
    and if @max_backtracking is some(most) { report.walkthrough.backtracking <= most }
}

// The level and its additions keep every rule.
pub spec fn Terms.are_met_by(self, level: Level, additions: [Addition]) -> Bool {
  is_safe_within(level, @budget)
    and seals_nothing_off(level, @map)
    and needs_keys_of(level, additions)
    and blocks_no_door(level, @map)
    and keeps_order(level, @order)
    and @allow_walkthrough_of(level)
    and keeps_keys_needed(level, @map)
    and keeps_doors_shut(level, @map)
    and needs_doors_of(level, additions)
}

// The reason names the first rule that the level breaks, and what it holds shows the break.
pub spec fn Terms.refuse(self, level: Level, additions: [Addition], reason: Reason) -> Bool {
  if not is_safe_within(level, @budget) { return reason is :unverified(_) }

  if not seals_nothing_off(level, @map) {
    return reason is :seals_off(place)
      and place < @map.places.size
      and can_get_to(@map, place)
      and not can_get_to(level, place)
  }

  if not needs_keys_of(level, additions) {
    return reason is :key_can_be_skipped(key)
      and not needs_key(level, key)
      and additions.any(added => added.motif is :gate | :nested_key and added.key == key)
  }

  if not blocks_no_door(level, @map) {
    return reason is :blocks_door(door)
      and door < @map.doors.size
      and can_go_through(@map, door)
      and not can_go_through(level, door)
  }

  if not keeps_order(level, @order) {
    return reason is :breaks_order(moves) and is_shortest_break(level, @order, moves)
  }

  if not @allow_walkthrough_of(level) {
    return checks.verify(level, @budget) returns report
      and reason == :backtracks_too_much(report.walkthrough.backtracking)
  }

  if not keeps_keys_needed(level, @map) {
    return reason is :map_key_can_be_skipped(key)
      and key < @map.keys.size
      and needs_key(@map, key)
      and not needs_key(level, key)
  }

  if not keeps_doors_shut(level, @map) {
    return reason is :opens_shut_door(door)
      and door < @map.doors.size
      and not can_go_through(@map, door)
      and can_go_through(level, door)
  }

  reason is :doors_can_be_avoided(doors)
    and not needs_a_door(level, doors)
    and additions.any(added => added.motif is :gate | :nested_key and added.doors == doors)
}

// Verifies a level that has these additions, and fails unless it meets the terms.
pub fn Terms.check(self, level: Level, additions: [Addition]) -> Report fails Reason {
  proved require @on_map.is_true_of(@map) and keeps_map(level, @map)
  proved require every added in additions {
    if added.motif is :gate | :nested_key { added.key is some(key) and key < level.keys.size }
  }

  claim succeeds == @are_met_by(level, additions)
  claim if succeeds { result == checks.verify(level, @budget) }
  claim if fails reason { @refuse(level, additions, reason) }

  survey = checks.survey(level, @budget) catch e { fail Reason.unverified(e) }
  on_level = survey.freedoms
  for place, could_visit in @on_map.can_visit {
    if could_visit and not on_level.can_visit[place] { fail Reason.seals_off(place) }
  }

  for added in additions {
    if added.motif is :gate | :nested_key and added.key is some(key) and on_level.can_skip[key] {
      fail Reason.key_can_be_skipped(key)
    }
  }

  for door, could_use in @on_map.can_use {
    if could_use and not on_level.can_use[door] { fail Reason.blocks_door(door) }
  }

  if survey.atlas.find_order_break(level, @order) is some(early) { fail Reason.breaks_order(early) }

  backtracking = survey.walkthrough.backtracking
  if @max_backtracking is some(most) and backtracking > most {
    fail Reason.backtracks_too_much(backtracking)
  }

  for key, could_skip in @on_map.can_skip {
    if not could_skip and on_level.can_skip[key] { fail Reason.map_key_can_be_skipped(key) }
  }

  for door, could_use in @on_map.can_use {
    if not could_use and on_level.can_use[door] { fail Reason.opens_shut_door(door) }
  }

  for added in additions {
    if added.motif is :gate | :nested_key and survey.atlas.can_avoid(level, added.doors) {
      fail Reason.doors_can_be_avoided(added.doors)
    }
  }

  survey.report()
}
