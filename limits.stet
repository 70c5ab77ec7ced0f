// The limits that a designer can set on what growth does.

// Each is optional, and the defaults limit nothing.
pub data Limits {
  // The most backtracking that the walkthrough may have.
  max_backtracking: Size? = none,
}

// Why growth can't start under these limits.
pub type LimitError =
  // The walkthrough of the given level already has this much backtracking.
  | backtracks_too_much(Size)

LimitError is Shown {
  fn text(self) -> Text {
    match self {
      :backtracks_too_much(amount) => "the level's backtracking is already {amount}, over the limit"
    }
  }
}

internal fn Limits.allows_backtracking(self, amount: Size) -> Bool {
  @max_backtracking is not some(most) or amount <= most
}
