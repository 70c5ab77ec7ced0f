// Compares the last search with a model that tries every gate, on drawn levels. tests/room.tests
// has the worked cases.

import random
import ./checks
import ./helpers { grown }
import ./model
import ./options { Options }
import ./samples { drawn_limits, maze, strewn, tangle, toll_road }
import ./soundness { expect_sound }

// Returns each gate on one door that would pass every check. It tries every door, kind and place.
fn good_gates(given: Level, options: Options) -> List<Gate> {
  var good = List<Gate>()
  for id, door in given.doors {
    before = model.walks(given, given.start, [id])
    if door.lock is not none or before.has(given.goal) { continue }

    for kind, it in given.kinds {
      is_used = given.keys.any(key => key.kind == kind) or given.doors.any(own => own.lock == kind)
      if is_used and not it.is_spent { continue }

      for place, _ in before {
        gate = Gate { door: id, kind, place }
        if is_good_gate(gate, given, options) { good.push(gate) }
      }
    }
  }

  good
}

fn is_good_gate(gate: Gate, given: Level, options: Options) -> Bool {
  level = model.gated(given, gate)
  limits = options.limits
  if not model.keeps_placement(level, given, limits) { return false }

  walkthrough = checks.verify(level, options.budget).walkthrough catch _ { return false }
  for key in 0..level.keys.size {
    must = key == given.keys.size or not model.can_skip(given, key)
    if must and model.can_skip(level, key) { return false }
  }

  // With the same doors in use, so are the same places.
  walkthrough.moves.size > checks.verify(given).walkthrough.moves.size
    and (limits.max_backtracking is not some(most) or walkthrough.backtracking <= most)
    and model.usable_doors(level) == model.usable_doors(given)
    and model.moves_to_break(level, limits.order) is none
    and not model.can_avoid(level, [gate.door])
}

// Returns whether there's room for a gate, under drawn limits and a drawn budget.
fn check_room(given: Level, seed: Int) -> Bool {
  var rng = random.stream(seed, 1)
  limits = if rng.chance(0.7) { drawn_limits(given, edit rng) } else { Limits {} }
  options = Options { additions: 1, motifs: [:gate], tries: 1, limits, budget: rng.between(5, 100) }
  result = grown(given, seed, options) catch _ { return false }
  expect_sound(given, result, options)

  has_room = not good_gates(given, options).is_empty()
  if has_room { expect result.additions.size == 1 }
  has_room
}

test "growth is never empty-handed where a gate on one door would fit" {
  set_time_limit(120s)

  var roomy = 0
  for seed in 0..3000 {
    for level in [tangle(seed), toll_road(seed)] { roomy += Int(check_room(level, seed)) }
  }

  expect roomy >= 2000
}

test "a gate that fits is found on a toll road, a strewn level and a maze" (seed: Int) {
  var rng = random.new(seed)
  for level in [toll_road(seed), strewn(seed), maze(3, 3, rng.below(5), edit rng)] {
    _ = check_room(level, seed)
  }
}

// Returns how many of the level's gates it checked.
fn check_shortened_search(given: Level, seed: Int) -> Size {
  walkthrough = checks.verify(given).walkthrough catch _ { return 0 }
  var rng = random.stream(seed, 1)
  order = if rng.chance(0.3) { rng.sample(given.kinds.map(kind => kind.name), 2) } else { [] }
  good = good_gates(given, Options { limits: Limits { order } })
  for gate in good {
    report = checks.verify(model.gated(given, gate))
    var limits = Limits { order, default_max_keys_in: 0 }
    limits.max_keys_in[given.places[gate.place]] = given.keys.size + 1
    if rng.chance(0.5) { limits.max_backtracking = report.walkthrough.backtracking }

    options = Options { limits, budget: report.situation_count }
    expect gates(given, walkthrough, leeways.find(given, limits), limits)
      .any(listed => is_good_gate(listed, given, options))
  }

  good.size
}

test "the search finds a gate under a budget and limits that one only just passes" {
  set_time_limit(120s)

  var count = 0
  for seed in 0..700 { count += check_shortened_search(toll_road(seed), seed) }
  expect count >= 3000
}
