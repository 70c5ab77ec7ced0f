// Checks each motif against the level that it was added to, on drawn levels. The shapes are those
// that README.md gives, and they're judged by the model.
import detours { Addition, Level, LimitError, Limits, Motif, Options, Progression }
import random
import ../helpers { grown }
import ../model
import ../samples { drawn_limits, maze, strewn, tangle }

// Returns the motifs that were checked. Asking for one more addition goes on from the same level,
// which is how this sees each level on the way.
fn check_each_addition(given: Level, seed: Int, limits: Limits = Limits {}) -> List<Motif> {
  if not model.stranded(given).is_empty() { return [] }

  options = Options { additions: 0, tries: 5, limits }
  var before = grown(given, seed, options) catch LimitError(_) { return [] }
  for count in 1..=4 {
    after = grown(given, seed, Options { ..options, additions: count })
    expect after.additions[..count - 1] == before.additions
    added = after.additions.get(count - 1) else break
    expect_shape(added, before, after)
    for each in after.additions { expect_kept_key_opens_its_door(each, after) }
    before = after
  }

  before.additions.map(added => added.motif)
}

fn expect_shape(added: Addition, before: Progression, after: Progression) {
  level = before.level
  expect after.walkthrough.moves.size > before.walkthrough.moves.size
  expect model.replay(after.level, before.walkthrough.moves) is none

  if added.key is some(id) {
    key = after.level.keys[id]
    expect key.place != level.goal and model.walks(level, level.start, added.doors).has(key.place)
    if not level.kinds[key.kind].is_spent {
      expect level.keys.all(other => other.kind != key.kind)
      expect level.doors.all(door => door.lock != key.kind)
    }
  }

  match added.motif {
    :gate => expect walls_off(level, added.doors, level.goal)
    :nested_key => expect before.walkthrough.moves.any(move => {
      move is :collect(key) and walls_off(level, added.doors, level.keys[key].place)
    })
    :locked_shortcut => {
      (near, far) = expect_crossing_on_loop(added, before)
      hidden = after.level.keys[level.keys.size].place
      expect model.walks(level, far, added.doors).get(hidden) is some(from_far)
        and model.walks(level, near, added.doors).get(hidden) is some(from_near)
        and from_far < from_near
    }
    :one_way_loop => _ = expect_crossing_on_loop(added, before)
  }
}

// Whether these are all the unlocked doors that lead from the start's side into some region around
// the target. It tries every set of places.
fn walls_off(level: Level, doors: [Size], target: Int) -> Bool {
  for members in 0..(1 << level.places.size) {
    region = numbers(level.places.size).filter(place => ((members >> place) & 1) == 1)
    if not region.has(target) or region.has(level.start) { continue }

    border = numbers(level.doors.size)
      .filter(id => region.has(level.doors[id].from) != region.has(level.doors[id].to))
    if not doors.all(id => border.has(id)) or not hangs_together(level, region) { continue }

    outside = model.walks(level, level.start, border)
    ways_in = border.filter(id => {
      door = level.doors[id]
      door.lock is none
        and (outside.has(door.from) or (outside.has(door.to) and not door.is_one_way))
    })

    if ways_in == doors.map(id => Int(id)) { return true }
  }

  false
}

fn numbers(count: Size) -> List<Int> { List.filled_by(count, n => n) }

fn hangs_together(level: Level, region: [Int]) -> Bool {
  var joined = Set.of([region[0]])
  for _ in region {
    for door in level.doors {
      ends: List<Int> = [door.from, door.to]
      if ends.all(end => region.has(end)) and ends.any(end => joined.has(end)) {
        joined.extend(ends)
      }
    }
  }

  joined.size == region.size
}

// Returns where the walkthrough first went through the addition's one door, from and to.
fn expect_crossing_on_loop(added: Addition, before: Progression) -> (Int, Int) {
  expect added.doors.size == 1
  door = before.level.doors[added.doors[0]]
  expect door.lock is none and not door.is_one_way

  moves = before.walkthrough.moves
  at = moves.find(:walk(added.doors[0])) else panic("the walkthrough went through the door")
  near = model.replay(before.level, moves[..at])?.place else panic("the moves can be played")
  far = if near == door.from { door.to } else { door.from }
  expect model.walks(before.level, near, added.doors).has(far)
  (near, far)
}

// This stays true as more is added. It isn't true of a spent key, which may open another door.
fn expect_kept_key_opens_its_door(added: Addition, progression: Progression) {
  level = progression.level
  key = added.key else return
  if level.kinds[level.keys[key].kind].is_spent { return }

  expect added.doors.any(door => progression.walkthrough.moves.has(:walk_with(door, key)))
  if added.motif != :locked_shortcut {
    expect not model.can_avoid(level, added.doors.map(id => Int(id)))
  }
}

test "each motif has its shape, and each comes up often enough to tell" {
  var checked = List<Motif>()
  for seed in 0..1000 { checked.append(check_each_addition(tangle(seed), seed)) }
  for motif in Motif.all { expect checked.count(it => it == motif) >= 50 }
}

test "each motif has its shape under limits too" {
  var checked = List<Motif>()
  for seed in 0..1000 {
    level = tangle(seed)
    var rng = random.stream(seed, 1)
    checked.append(check_each_addition(level, seed, drawn_limits(level, edit rng)))
  }

  for motif in Motif.all { expect checked.count(it => it == motif) >= 20 }
}

test "each motif has its shape on a tangle, a strewn level and a maze" (seed: Int) {
  var rng = random.new(seed)
  for level in [tangle(seed), strewn(seed), maze(3, 3, rng.below(5), edit rng)] {
    _ = check_each_addition(level, seed)
  }
}
