// Quick estimates of a level's shape, which guide where a motif goes. They only have to be good
// guesses, since each addition is verified afterward.

import random { Rng }
import ./changes { is_unlocked }
import ./levels { DoorId, Level, PlaceId }

// Returns how many doors each place is from the nearest source, or none if it can't be reached.
// Locks are ignored, and `can_pass` is asked about each door and the place that it leads to.
pub fn distances(
  level: Level,
  sources: [PlaceId],
  can_pass: fn(DoorId, PlaceId) -> Bool,
) -> List<Size?> {
  proved require every source in sources { source < level.places.size }
  claim result.size == level.places.size

  var found = List<Size?>.filled(level.places.size, none), pending = Deque<(PlaceId, Size)>()
  for source in sources {
    found[source] = 0
    pending.push_back((source, 0))
  }

  while pending.pop_front() is some((place, distance)) {
    invariant pending.items().all(((_, far)) => far + unfound(found) <= found.size)
    decreases unfound(found) + pending.size

    spec left = unfound(found) + pending.size
    if place == level.goal { continue }
    for id, door in level.doors {
      invariant unfound(found) + pending.size == left
      invariant pending.items().all(((_, far)) => far + unfound(found) <= found.size)
      invariant distance + unfound(found) <= found.size

      if door.leads_from(place) is some(next) and found[next] is none and can_pass(id, next) {
        found[next] = distance + 1
        pending.push_back((next, distance + 1))
      }
    }
  }

  found
}

spec fn unfound(found: [Size?]) -> Int { found.count(distance => distance is none) }

// Returns the places short of the goal that a player could reach without the barred doors, if no
// key were ever spent.
pub fn reachable_without(level: Level, barred: [DoorId]) -> List<PlaceId> {
  claim every place in result { place < level.places.size }

  var is_held = List.filled(level.kinds.size, false)
  loop {
    decreases is_held.count(held => not held)

    found = distances(level, [level.start], (id, next) => {
      is_locked = level.doors[id].lock is some(kind) and not is_held[kind]
      not is_locked and not barred.has(id) and next != level.goal
    })

    fresh = level.keys.filter(key => found[key.place] is not none and not is_held[key.kind])
    if fresh.is_empty() {
      return List<PlaceId>
        .filled_by(found.size, place => place)
        .filter(place => found[place] is not none)
    }

    spec missing = is_held.count(held => not held)
    spec before = is_held
    for done, key in fresh {
      invariant if done == 0 {
        is_held == before
      } else {
        is_held.count(held => not held) < missing
      }

      is_held[key.kind] = true
    }
  }
}

// Picks a region around the target, and returns the unlocked doors that lead into it from the
// start's side. The region has at most `size` places, unless it `widens` to get a border that may
// be locked. There are no doors if it would have to hold the start, or one may not be locked.
pub fn random_border(
  level: Level,
  target: PlaceId,
  size: Size,
  may_lock: [Bool],
  widens: Bool,
  edit rng: Rng,
) -> List<DoorId> {
  proved require target < level.places.size and size > 0 and may_lock.size == level.doors.size
  claim every id in result { is_unlocked(level, id) and may_lock[id] }

  if target == level.start { return [] }

  var region = random_region(level, target, size, edit rng)
  if widens {
    // A lock can stay on the border, but the only doors that may be locked could lie beyond it.
    passes_locks = rng.below(2) == 0
    widen(level, edit region, id => if level.doors[id].lock is none {
      not may_lock[id]
    } else {
      passes_locks
    })

    if region.has(level.start) { return [] }
  }

  outside = distances(level, [level.start], (_, next) => not region.has(next))
  var border = List<DoorId>()
  for id, door in level.doors {
    leads_in = [door.from, door.to].any(end => {
      outside[end] is not none and door.leads_from(end) is some(next) and region.has(next)
    })

    if leads_in and door.lock is none {
      if not may_lock[id] { return [] }
      border.push(id)
    }
  }

  border
}

// Spreads from the target to a random number of neighboring places, but never to the start.
fn random_region(level: Level, target: PlaceId, size: Size, edit rng: Rng) -> Set<PlaceId> {
  proved require size > 0

  var region = Set.of([target])
  for _ in 0..rng.below(size) {
    neighbors = level.doors
      .filter(door => region.has(door.from) != region.has(door.to))
      .map(door => if region.has(door.from) { door.to } else { door.from })
      .filter(place => place != level.start)

    region.add(rng.choice(neighbors) else break)
  }

  region
}

// Spreads the region toward the start, until none of the doors that it has to pass leads into it.
fn widen(level: Level, edit region: Set<PlaceId>, must_pass: fn(DoorId) -> Bool) {
  outside = distances(level, [level.start], (_, next) => not region.has(next))
  for _ in level.places {
    size = region.size
    for id, door in level.doors {
      if not must_pass(id) { continue }
      for end in [door.from, door.to] {
        if outside[end] is not none and door.leads_from(end) is some(next) and region.has(next) {
          region.add(end)
        }
      }
    }

    if region.size == size { return }
  }
}
