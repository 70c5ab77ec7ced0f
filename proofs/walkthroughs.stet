// Why a walkthrough that solves a level names only what the level has.

part of walkthroughs

pub proof fn solution_fits(walkthrough: Walkthrough, level: Level) {
  require walkthrough.solves(level)
  claim walkthrough.fits(level)

  playable_moves_fit(level, opening(level), walkthrough.moves)
}

proof fn playable_moves_fit(level: Level, now: Situation, moves: [Move]) {
  require can_play(level, now, moves)
  claim names_only_its_own(level, moves)
  claim arrivals(level, now, moves).size == moves.count(move => move.door_walked() is not none)
  claim every place in arrivals(level, now, moves) { place < level.places.size }

  if moves.first() is some(move) {
    playable_moves_fit(level, outcome(level, now, move), moves[1..])
  }
}
