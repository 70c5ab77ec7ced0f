// Checks that a level can't strand a player.

import ./atlas { Atlas }
import ./levels { Level }
import ./play { Move, opening }
import ./promises {
  can_get_to, can_go_through, has_more_situations_than, has_situations, is_safe_before,
  is_safe_within, needs_key, strands,
}
import ./walkthroughs { Walkthrough }

pub const default_budget = 100_000

// `strands` holds the fewest moves that put the goal out of reach, which are none if it never was
// in reach. `over_budget` holds the budget.
pub type Unverified = strands(List<Move>) | over_budget(Size)

Unverified is Shown {
  fn text(self) -> Text {
    match self {
      :strands(moves) if moves.is_empty() => "the goal can't be reached from the start"
      :strands(moves) => "a player can be stranded in {moves.size.with_noun("move", "moves")}"
      :over_budget(budget) => "the level has more situations than its budget of {budget}"
    }
  }
}

pub data Report {
  // No way to the goal has fewer moves.
  walkthrough: Walkthrough,

  // For each place, whether a player can get there.
  can_visit: List<Bool>,
  situation_count: Size,
}

pub spec fn Report.is_true_of(self, level: Level) -> Bool {
  @walkthrough.solves(level)
    and @walkthrough.is_shortest(level)
    and has_situations(level, @situation_count)
    and @can_visit.size == level.places.size
    and every place, can_visit in @can_visit { can_visit == can_get_to(level, place) }
}

// Visits every situation that a player can get into, and succeeds if the goal can be reached from
// all of them. The budget is the most situations that there may be.
pub fn verify(level: Level, budget: Size = default_budget) -> Report fails Unverified {
  claim succeeds == is_safe_within(level, budget)
  claim if succeeds {
    result.is_true_of(level) and result.situation_count <= budget
  }

  claim if fails :strands(moves) { strands(level, moves) and is_safe_before(level, moves.size) }
  claim if fails :over_budget(limit) { limit == budget and has_more_situations_than(level, budget) }

  survey(level, budget).report
}

// A report, with what only growth has to know.
internal data Survey {
  report: Report,

  // For each door, whether a player can go through it.
  can_use: List<Bool>,

  // For each key, whether some way to the goal never picks it up.
  can_skip: List<Bool>,

  // Every situation that was found.
  atlas: Atlas,
}

// Verifies the level, and learns from the same search which doors can be used and which keys can
// be skipped.
internal fn survey(level: Level, budget: Size) -> Survey fails Unverified {
  claim succeeds == is_safe_within(level, budget)
  claim if succeeds {
    result.report.is_true_of(level) and result.report.situation_count <= budget
  }

  claim if fails :strands(moves) { strands(level, moves) and is_safe_before(level, moves.size) }
  claim if fails :over_budget(limit) { limit == budget and has_more_situations_than(level, budget) }
  claim if succeeds {
    result.can_use.size == level.doors.size
      and every door, can_use in result.can_use { can_use == can_go_through(level, door) }
  }

  claim if succeeds {
    result.can_skip.size == level.keys.size
      and every key, can_skip in result.can_skip { can_skip == not needs_key(level, key) }
  }

  claim if succeeds { result.atlas.charts(level) }

  charted = Atlas.chart(level, budget) else fail :over_budget(budget)
  if charted.find_stranded(level) is some(at) { fail :strands(charted.moves_to(at, level)) }

  finish = charted.find_place(level.goal) else panic("the start isn't stranded")
  report = Report {
    walkthrough: Walkthrough.of(level, charted.moves_to(finish, level)),
    can_visit: charted.can_visit(level),
    situation_count: charted.size(),
  }

  Survey {
    report,
    can_use: charted.can_use(level),
    can_skip: charted.can_skip(level),
    atlas: charted,
  }
}
