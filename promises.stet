// What the package promises, defined by the rules of play alone. None of this is compiled.

import ./levels { Level }
import ./play { Move, Situation, is_allowed, opening, outcome }

// Some moves, however many.
pub spec data Plan { moves: List<Move> }

// Whatever moves a player has made, there are more that lead to the goal.
pub spec fn never_strands(level: Level) -> Bool {
  every plan: Plan { can_win(level, after(level, opening(level), plan.moves)) }
}

pub spec fn can_win(level: Level, now: Situation) -> Bool {
  any plan: Plan { wins(level, now, plan.moves) }
}

pub spec fn wins(level: Level, now: Situation, moves: [Move]) -> Bool {
  can_play(level, now, moves) and after(level, now, moves).place == level.goal
}

// Each move is allowed when its turn comes.
pub spec fn can_play(level: Level, now: Situation, moves: [Move]) -> Bool {
  move = moves.first() else return true
  is_allowed(level, now, move) and can_play(level, outcome(level, now, move), moves[1..])
}

pub spec fn after(level: Level, now: Situation, moves: [Move]) -> Situation {
  move = moves.first() else return now
  after(level, outcome(level, now, move), moves[1..])
}

pub proof fn wins_at_goal(level: Level, now: Situation) {
  claim if now.place == level.goal { can_win(level, now) }

  wins_by(level, now, Plan { moves: [] })
}

pub proof fn wins_a_move_earlier(level: Level, now: Situation, move: Move) {
  require is_allowed(level, now, move) and can_win(level, outcome(level, now, move))
  claim can_win(level, now)

  prove every plan: Plan {
    if wins(level, outcome(level, now, move), plan.moves) { can_win(level, now) }
  } by {
    prove ([move] + plan.moves)[1..] == plan.moves
    wins_by(level, now, Plan { moves: [move] + plan.moves })
  }
}

proof fn wins_by(level: Level, now: Situation, plan: Plan) {
  claim if wins(level, now, plan.moves) { can_win(level, now) }
}
