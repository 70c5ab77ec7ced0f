import ./model
import ./samples { sketch, strewn }

test "a level that can't be won is refused" {
  level = sketch(each("S-a", "G>S", "S-G:brass", "S-a:brass a-G brass@a", "S-G:brass brass@G"))
  expect verify(level) fails :strands([])
}

test "a one-way door into a dead end strands the player" {
  expect verify(sketch("S-G S>a")) fails :strands([:walk(1)])
}

test "a key that can be missed before a one-way door strands the player" {
  expect verify(sketch("S>a a-G:brass brass@S")) fails :strands([:walk(0)])
  expect verify(sketch("S>a a>S a-G:brass brass@S")).situation_count == 5
}

test "a key that can be spent on the wrong door strands the player" {
  expect verify(sketch("S-a:coin S-G:coin coin@S")) fails :strands([:collect(0), :spend(0, 0)])
  _ = verify(sketch("S-a:coin S-G:coin coin@S coin@a"))
  _ = verify(sketch("S-a:brass S-G:brass brass@S"))
}

test "more locks for a kept key make no more situations" {
  expect verify(sketch("S-a:brass S-b:brass S-c:brass S-G:brass brass@S")).situation_count == 6
}

test "a trap beyond the goal does no harm" { expect verify(sketch("S-G G>a")).situation_count == 2 }

test "the budget is the most situations that a level may have" {
  level = sketch("S-a a-b b-G")
  expect verify(level, 4).situation_count == 4
  expect verify(level, 3) fails :over_budget(3)
  expect verify(level, 0) fails :over_budget(0)
}

test "a failure explains itself" {
  expect "{Unverified.strands([])}" == "the goal can't be reached from the start"
  expect "{Unverified.strands([:walk(0)])}" == "a player can be stranded in 1 move"
  expect "{Unverified.over_budget(3)}" == "the level has more situations than its budget of 3"
}

// Returns whether the level is safe.
fn compare_with_model(level: Level) -> Bool {
  stranded = model.stranded(level)
  report = verify(level) catch e {
    :strands(moves) = e else panic("these levels are well within the budget")
    player = model.replay(level, moves) else panic("the moves can be played")
    expect stranded.get(player) == moves.size and stranded.values().min() == moves.size
    return false
  }

  expect stranded.is_empty()
  futures = model.futures(level, model.start(level))
  expect report.situation_count == futures.size
  for place, can_visit in report.can_visit {
    expect can_visit == futures.any((player, _) => player.place == place)
  }

  can_skip = List.filled_by(level.keys.size, key => model.can_skip(level, key))
  surveyed = survey(level, default_budget)
  expect surveyed.freedoms.can_skip == can_skip

  usable = model.usable_doors(level)
  expect surveyed.freedoms.can_use == List.filled_by(level.doors.size, door => usable.has(door))

  for one in 0..level.doors.size {
    for other in 0..=one {
      expect surveyed.atlas.can_avoid(level, [one, other]) == model.can_avoid(level, [one, other])
    }
  }

  moves = report.walkthrough.moves
  expect model.replay(level, moves)?.place == level.goal
  expect futures.filter((player, _) => player.place == level.goal).values().min() == moves.size
  true
}

test "the report agrees with the model, on levels that are safe and ones that aren't" {
  var safe = 0
  for seed in 0..3000 { safe += Int(compare_with_model(strewn(seed))) }
  expect 1000 < safe < 2000
}
