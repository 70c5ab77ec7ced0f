// The limits that a designer can set on what growth does.

import ./levels { Level }
import ./play { Move }

// Each is optional, and the defaults limit nothing.
pub data Limits {
  // No player can pick up a key of a listed kind until they've picked up a key of each kind before
  // it. A kind that has no key in the level is passed over.
  order: List<Text> = [],

  // The most backtracking that the walkthrough may have.
  max_backtracking: Size? = none,
}

// Why growth can't start under these limits.
pub type LimitError =
  // A limit names something that the level lacks.
  | unknown_kind(Text)

  // The order lists this kind more than once.
  | listed_twice(Text)

  // The fewest moves in the given level that end by picking up a key too early.
  | breaks_order(List<Move>)

  // The walkthrough of the given level already has this much backtracking.
  | backtracks_too_much(Size)

LimitError is Shown {
  fn text(self) -> Text {
    match self {
      :unknown_kind(name) => "there's no kind of key called {name}"
      :listed_twice(name) => "the order lists {name} twice"
      :breaks_order(moves) => {
        "a player can pick up a key too early in {moves.size.with_noun("move", "moves")}"
      }
      :backtracks_too_much(amount) => "the level's backtracking is already {amount}, over the limit"
    }
  }
}

// Fails if a limit makes no sense for this level.
internal fn Limits.check_against(self, level: Level) fails LimitError {
  for at, kind in @order {
    check_kind(level, kind)
    if @order[..at].has(kind) { fail :listed_twice(kind) }
  }
}

fn check_kind(level: Level, name: Str) fails LimitError {
  if not level.kinds.any(kind => kind.name == name) { fail :unknown_kind(name) }
}

internal fn Limits.allows_backtracking(self, amount: Size) -> Bool {
  @max_backtracking is not some(most) or amount <= most
}
