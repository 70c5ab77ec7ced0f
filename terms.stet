// What each level that comes of one growth is held to.

import ./checks { Report }
import ./growth { Reason }
import ./levels { Level }
import ./motifs { Addition }
import ./promises {
  can_get_to, can_go_through, is_safe_within, is_shortest_break, keeps_order, needs_a_door,
  needs_key,
}

pub data Terms {
  // The level that growth was given.
  map: Level,
  reach: Reach,
  budget: Size,

  // The limits on play.
  order: List<Text>,
  max_backtracking: Size?,
}

// Each gate and nested key has a key, which every way to the goal picks up.
pub spec fn needs_keys_of(level: Level, additions: [Addition]) -> Bool {
  every added in additions {
    if added.motif is :gate | :nested_key { added.key is some(key) and needs_key(level, key) }
  }
}

// Every way to the goal goes through one of the doors of each gate and nested key.
pub spec fn needs_doors_of(level: Level, additions: [Addition]) -> Bool {
  every added in additions {
    if added.motif is :gate | :nested_key { needs_a_door(level, added.doors) }
  }
}

// The places that a player can get to in the given level, the doors that they can go through, and
// the keys that they can finish without.
pub data Reach { places: List<Bool>, doors: List<Bool>, can_skip: List<Bool> }

pub spec fn Reach.is_true_of(self, level: Level) -> Bool {
  @fits(level)
    and (every place, must in @places { must == can_get_to(level, place) })
    and (every door, must in @doors { must == can_go_through(level, door) })
    and @can_skip.size == level.keys.size
    and every key, could in @can_skip { could == not needs_key(level, key) }
}

pub spec fn Reach.fits(self, level: Level) -> Bool {
  @places.size == level.places.size
    and @doors.size == level.doors.size
    and @can_skip.size <= level.keys.size
}

spec fn Reach.keeps_places_in(self, level: Level) -> Bool {
  every place, must in @places {
    if must { can_get_to(level, place) }
  }
}

pub spec fn Reach.is_kept_in(self, level: Level) -> Bool {
  @keeps_places_in(level) and every door, must in @doors {
    if must { can_go_through(level, door) }
  }
}

spec fn Reach.keeps_keys_needed_in(self, level: Level) -> Bool {
  every key, could in @can_skip {
    if not could { needs_key(level, key) }
  }
}

spec fn Reach.keeps_doors_shut_in(self, level: Level) -> Bool {
  every door, could in @doors {
    if not could { not can_go_through(level, door) }
  }
}

// The level and its additions pass every check.
pub spec fn Terms.are_met_by(self, level: Level, additions: [Addition]) -> Bool {
  is_safe_within(level, @budget)
    and @reach.is_kept_in(level)
    and needs_keys_of(level, additions)
    and keeps_order(level, @order)
    and @reach.keeps_keys_needed_in(level)
    and @reach.keeps_doors_shut_in(level)
    and needs_doors_of(level, additions)
    and checks.verify(level, @budget) returns report
    and if @max_backtracking is some(most) { report.walkthrough.backtracking <= most }
}

// The reason is true of the level, and those above it don't apply.
pub spec fn Terms.refuse(self, level: Level, additions: [Addition], reason: Reason) -> Bool {
  if not is_safe_within(level, @budget) { return reason is :unverified(_) }

  if not @reach.keeps_places_in(level) {
    return reason is :seals_off(place)
      and @reach.places.get(place) == true
      and not can_get_to(level, place)
  }

  if not needs_keys_of(level, additions) {
    return reason is :key_can_be_skipped(key)
      and not needs_key(level, key)
      and additions.any(added => added.motif is :gate | :nested_key and added.key == key)
  }

  if not @reach.is_kept_in(level) {
    return reason is :blocks_door(door)
      and @reach.doors.get(door) == true
      and not can_go_through(level, door)
  }

  if not keeps_order(level, @order) {
    return reason is :breaks_order(moves) and is_shortest_break(level, @order, moves)
  }

  checks.verify(level, @budget) returns report
    and if @max_backtracking is some(most) and report.walkthrough.backtracking > most {
      reason == :backtracks_too_much(report.walkthrough.backtracking)
    } else {
      @refuse_for_puzzle(level, additions, reason)
    }
}

// The same, for the last reasons, which say that a puzzle would be undone.
spec fn Terms.refuse_for_puzzle(self, level: Level, additions: [Addition], reason: Reason) -> Bool {
  if not @reach.keeps_keys_needed_in(level) {
    return reason is :map_key_can_be_skipped(key)
      and @reach.can_skip.get(key) == false
      and not needs_key(level, key)
  }

  if not @reach.keeps_doors_shut_in(level) {
    return reason is :opens_shut_door(door)
      and @reach.doors.get(door) == false
      and can_go_through(level, door)
  }

  reason is :doors_can_be_avoided(doors)
    and not needs_a_door(level, doors)
    and additions.any(added => added.motif is :gate | :nested_key and added.doors == doors)
}

// Verifies a level that has these additions, and fails unless it meets the terms.
pub fn Terms.check(self, level: Level, additions: [Addition]) -> Report fails Reason {
  proved require @reach.fits(level)
  proved require every added in additions {
    if added.motif is :gate | :nested_key { added.key is some(key) and key < level.keys.size }
  }

  claim succeeds == @are_met_by(level, additions)
  claim if succeeds { result == checks.verify(level, @budget) }
  claim if fails reason { @refuse(level, additions, reason) }

  survey = checks.survey(level, @budget) catch e { fail Reason.unverified(e) }
  for place, must in @reach.places {
    if must and not survey.report.can_visit[place] { fail Reason.seals_off(place) }
  }

  for added in additions {
    if added.motif is :gate | :nested_key and added.key is some(key) and survey.can_skip[key] {
      fail Reason.key_can_be_skipped(key)
    }
  }

  for door, must in @reach.doors {
    if must and not survey.can_use[door] { fail Reason.blocks_door(door) }
  }

  if survey.atlas.find_order_break(level, @order) is some(early) { fail Reason.breaks_order(early) }

  backtracking = survey.report.walkthrough.backtracking
  if @max_backtracking is some(most) and backtracking > most {
    fail Reason.backtracks_too_much(backtracking)
  }

  for key, could in @reach.can_skip {
    if not could and survey.can_skip[key] { fail Reason.map_key_can_be_skipped(key) }
  }

  for door, could in @reach.doors {
    if not could and survey.can_use[door] { fail Reason.opens_shut_door(door) }
  }

  for added in additions {
    if added.motif is :gate | :nested_key and survey.atlas.can_avoid(level, added.doors) {
      fail Reason.doors_can_be_avoided(added.doors)
    }
  }

  survey.report
}
