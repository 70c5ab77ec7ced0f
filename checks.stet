// Checks that a level can't strand a player.

import ./atlas { Atlas }
import ./levels { Level }
import ./play { Move, opening }
import ./promises { never_strands, strands }
import ./walkthroughs { Walkthrough }

pub const default_budget = 100_000

// `strands` holds the fewest moves that put the goal out of reach, which are none if it never was
// in reach. `over_budget` holds the budget.
pub type Unverified = strands(List<Move>) | over_budget(Size)

Unverified is Shown {
  fn text(self) -> Text {
    match self {
      :strands(moves) if moves.is_empty() => "the goal can't be reached from the start"
      :strands(moves) => "a player can be stranded in {moves.size.with_noun("move", "moves")}"
      :over_budget(budget) => "the level has more situations than its budget of {budget}"
    }
  }
}

pub data Report {
  // No way to the goal has fewer moves.
  walkthrough: Walkthrough,

  // For each place, whether a player can get there.
  can_visit: List<Bool>,
  situation_count: Size,
}

// Visits every situation that a player can get into, and succeeds if the goal can be reached from
// all of them. The budget is the most situations that there may be.
pub fn verify(level: Level, budget: Size = default_budget) -> Report fails Unverified {
  claim if succeeds { never_strands(level) and result.situation_count <= budget }
  claim if succeeds { result.walkthrough.solves(level) }
  claim if fails :strands(moves) { strands(level, moves) }

  charted = Atlas.chart(level, budget) else fail :over_budget(budget)
  if charted.find_stranded(level) is some(at) { fail :strands(charted.moves_to(at, level)) }

  finish = charted.find_place(level.goal) else panic("the start isn't stranded")
  Report {
    walkthrough: Walkthrough.of(level, charted.moves_to(finish, level)),
    can_visit: charted.can_visit(level),
    situation_count: charted.size(),
  }
}
