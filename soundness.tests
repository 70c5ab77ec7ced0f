// Holds a result to every rule. It judges by the model, and not by the package's own search.

import ./levels { Level }
import ./model
import ./options { Options }
import ./progressions { Progression }

pub fn expect_sound(given: Level, result: Progression, options: Options) {
  level = result.level
  expect model.stranded(level).is_empty()
  expect model.replay(level, result.walkthrough.moves)?.place == level.goal
  expect result.additions.size <= options.additions
  expect result.additions.all(addition => options.motifs.has(addition.motif))

  futures = model.futures(level, model.start(level))
  expect futures.size == result.situation_count and futures.size <= options.budget
  for before, _ in model.futures(given, model.start(given)) {
    expect futures.any((player, _) => player.place == before.place)
  }

  expect model.usable_doors(level) == model.usable_doors(given)
  for key in 0..given.keys.size {
    expect model.can_skip(given, key) or not model.can_skip(level, key)
  }

  for addition in result.additions {
    if addition.motif is :gate | :nested_key {
      expect addition.key is some(key) and not model.can_skip(level, key)
      expect not model.can_avoid(level, addition.doors.map(id => Int(id)))
    }
  }

  limits = options.limits
  expect model.keeps_placement(level, given, limits)
  expect model.moves_to_break(level, limits.order) is none
  visits = result.walkthrough.route
  if limits.max_backtracking is some(most) { expect visits.size - Set.of(visits).size <= most }

  expect_only_listed_changes(given, result)
}

fn expect_only_listed_changes(given: Level, result: Progression) {
  level = result.level
  expect level.places == given.places and level.kinds == given.kinds
  expect level.start == given.start and level.goal == given.goal

  var doors = copy given.doors, keys = copy given.keys
  for addition in result.additions {
    if addition.motif == :one_way_loop {
      expect addition.key is none and addition.doors.size == 1
      edit door = doors[addition.doors[0]]
      expect not door.is_one_way
      if level.doors[addition.doors[0]].from != door.from { swap(edit door.from, edit door.to) }
      door.is_one_way = true
      continue
    }

    expect addition.key == keys.size and not addition.doors.is_empty()
    key = level.keys[keys.size]
    keys.push(key)
    for id in addition.doors {
      expect doors[id].lock is none
      doors[id].lock = key.kind
    }
  }

  expect level.doors == doors and level.keys == keys
}
