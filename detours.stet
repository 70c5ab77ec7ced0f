// Grows a progression of locks and keys over a map of places, without letting a player become
// stranded.

pub module

import ./checks
import ./levels
import ./play
import ./walkthroughs

pub type Level = levels.Level
pub type KeyKind = levels.KeyKind
pub type Door = levels.Door
pub type PlacedKey = levels.PlacedKey
pub type NameError = levels.NameError
pub type Move = play.Move
pub type Report = checks.Report
pub type Unverified = checks.Unverified
pub type Walkthrough = walkthroughs.Walkthrough
