import ./samples { sketch }

fn after(level: Level, moves: [Move]) -> Situation? {
  var now = first_situation(level)
  for move in moves { now = try try_move(level, now, move) }
  now
}

fn options_after(level: Level, moves: [Move]) -> List<Move> {
  allowed_moves(level, after(level, moves) else panic("the moves are allowed"))
}

test "a lock needs a key of its kind, which has to be collected first" {
  level = sketch("S-G:brass coin@S brass@S")
  expect options_after(level, []) == [:collect(0), :collect(1)]
  expect options_after(level, [:collect(0)]) == [:collect(1)]
  expect options_after(level, [:collect(1)]) == [:collect(0), :walk_with(0, 1)]
}

test "a kept key opens every lock of its kind" {
  level = sketch("S-a:brass S-G:brass brass@S")
  there_and_back: List<Move> = [:collect(0), :walk_with(0, 0), :walk_with(0, 0)]
  expect options_after(level, there_and_back) == [:walk_with(0, 0), :walk_with(1, 0)]
}

test "a spent key opens one lock, which stays open from both sides" {
  level = sketch("S-a:coin S-G:coin coin@S")
  expect options_after(level, [:collect(0), :spend(0, 0)]) == [:walk(0)]
  expect options_after(level, [:collect(0), :spend(0, 0), :walk(0), :walk(0)]) == [:walk(0)]
}

test "a one-way door can't be walked or unlocked from its far side" {
  level = sketch("S>a b>a:brass a-G brass@S")
  expect options_after(level, [:collect(0), :walk(0)]) == [:walk(2)]
}

test "a player may leave a key behind, and play ends at the goal" {
  expect options_after(sketch("S-G coin@S coin@G"), [:walk(0)]).is_empty()
}

test "a move that names no door or key of the level is refused" {
  move = each(Move.walk(1), Move.collect(0), Move.spend(0, 0), Move.walk_with(0, 0))
  expect after(sketch("S-G"), [move]) is none
}
