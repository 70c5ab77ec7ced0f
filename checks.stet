// Checks that a level can't strand a player.

import ./atlas { Atlas }
import ./levels { Level }
import ./play { Move }
import ./promises {
  can_get_to, can_go_through, has_more_situations_than, has_situations, is_safe_before,
  is_safe_within, needs_key, strands,
}
import ./walkthroughs { Walkthrough }

pub const default_budget = 100_000

// `strands` holds the fewest moves that put the goal out of reach, which are none if it never was
// in reach. `over_budget` holds the budget.
pub type Unverified = strands(List<Move>) | over_budget(Size)

Unverified is Shown {
  fn text(self) -> Text {
    match self {
      :strands(moves) if moves.is_empty() => "the goal can't be reached from the start"
      :strands(moves) => "a player can be stranded in {moves.size.with_noun("move", "moves")}"
      :over_budget(budget) => "the level has more situations than its budget of {budget}"
    }
  }
}

pub data Report {
  // No way to the goal has fewer moves.
  walkthrough: Walkthrough,

  // For each place, whether a player can get there.
  can_visit: List<Bool>,
  situation_count: Size,
}

pub spec fn Report.is_true_of(self, level: Level) -> Bool {
  @walkthrough.solves(level)
    and @walkthrough.is_shortest(level)
    and has_situations(level, @situation_count)
    and @can_visit.size == level.places.size
    and every place, can_visit in @can_visit { can_visit == can_get_to(level, place) }
}

// Visits every situation that a player can get into, and succeeds if the goal can be reached from
// all of them. The budget is the most situations that there may be.
pub fn verify(level: Level, budget: Size = default_budget) -> Report fails Unverified {
  claim succeeds == is_safe_within(level, budget)
  claim if succeeds {
    result.is_true_of(level) and result.situation_count <= budget
  }

  claim if fails :strands(moves) { strands(level, moves) and is_safe_before(level, moves.size) }
  claim if fails :over_budget(limit) { limit == budget and has_more_situations_than(level, budget) }

  survey(level, budget).report()
}

// What a player is free to do on a level. Growth compares each new level's with the given map's.
internal data Freedoms {
  // For each place, whether a player can get there.
  can_visit: List<Bool>,

  // For each door, whether a player can go through it.
  can_use: List<Bool>,

  // For each key, whether some way to the goal never picks it up.
  can_skip: List<Bool>,
}

internal spec fn Freedoms.is_true_of(self, level: Level) -> Bool {
  @can_visit.size == level.places.size
    and @can_use.size == level.doors.size
    and @can_skip.size == level.keys.size
    and (every place, can_visit in @can_visit { can_visit == can_get_to(level, place) })
    and (every door, can_use in @can_use { can_use == can_go_through(level, door) })
    and every key, can_skip in @can_skip { can_skip == not needs_key(level, key) }
}

// All that's learned from verifying a level. The atlas has every situation that was found.
internal data Survey { walkthrough: Walkthrough, freedoms: Freedoms, atlas: Atlas }

// Returns the part that the package's callers see.
internal fn Survey.report(self) -> Report {
  Report {
    walkthrough: @walkthrough,
    can_visit: @freedoms.can_visit,
    situation_count: @atlas.size(),
  }
}

// Verifies the level, and keeps what the search found for growth's other checks.
internal fn survey(level: Level, budget: Size) -> Survey fails Unverified {
  claim succeeds == is_safe_within(level, budget)
  claim if succeeds {
    result.report().is_true_of(level) and result.report().situation_count <= budget
  }

  claim if fails :strands(moves) { strands(level, moves) and is_safe_before(level, moves.size) }
  claim if fails :over_budget(limit) { limit == budget and has_more_situations_than(level, budget) }
  claim if succeeds { result.freedoms.is_true_of(level) }
  claim if succeeds { result.atlas.charts(level) }

  charted = Atlas.chart(level, budget) else fail :over_budget(budget)
  if charted.find_stranded(level) is some(at) { fail :strands(charted.moves_to(at, level)) }

  finish = charted.find_place(level.goal) else panic("the start isn't stranded")
  walkthrough = Walkthrough.of(level, charted.moves_to(finish, level))
  freedoms = Freedoms {
    can_visit: charted.can_visit(level),
    can_use: charted.can_use(level),
    can_skip: charted.can_skip(level),
  }

  Survey { walkthrough, freedoms, atlas: charted }
}
