// Lists the gates on a single door that growth has to try before it comes back empty-handed.
//
// There's one for nearly every door, kind and place, which is too many to check. So a gate is left
// out if it can't pass, or could only pass if an earlier one in the list does.

import ./changes { has_room, is_unlocked, may_lock }
import ./leeways { Leeway }
import ./levels { Door, DoorId, KindId, Level, PlaceId }
import ./limits { Limits }
import ./terrain
import ./walkthroughs { Walkthrough }

// A door to lock, with the kind of its key and the place for it.
pub data Gate { door: DoorId, kind: KindId, place: PlaceId }

pub spec fn Gate.is_within(self, level: Level, limits: Limits) -> Bool {
  is_unlocked(level, @door)
    and may_lock(limits, level, @door, @kind)
    and has_room(limits, level, @kind, @place, 1)
}

// An unlocked door without which there's no way to the goal, taking no account of locks.
data Chokepoint {
  door: DoorId,

  // The places before it that a player who has missed the key could go back to.
  spots: Set<PlaceId>,

  // Chokepoints share a run if the stretch between them is bare. A lock plays the same on any of
  // them, except that a later one makes more situations. A run goes by its first door.
  run: DoorId,
}

pub fn gates(
  level: Level,
  walkthrough: Walkthrough,
  choices: [Leeway],
  limits: Limits,
) -> List<Gate> {
  proved require walkthrough.fits(level)
  proved require every leeway in choices { leeway.is_within(level, limits) }
  claim every gate in result { gate.is_within(level, limits) }

  var found = List<Gate>(), listed = Set<(DoorId, Role, PlaceId)>()
  for Chokepoint { door, spots, run } in find(level, walkthrough, limits) {
    for leeway in choices {
      if not leeway.may_lock[door] { continue }

      for kind in leeway.kinds {
        role = role_of(level, kind, limits.order)
        for place in spots {
          if not leeway.may_hold[place] or not listed.add((run, role, place)) { continue }

          found.push(Gate { door, kind, place })
          if role == :spare_kept { listed.add((run, :spare_spent, place)) }
        }
      }
    }
  }

  found
}

// Kinds that neither the level nor the order mentions all play the same, except that a spent one
// makes more situations.
type Role = mentioned(KindId) | spare_kept | spare_spent

fn role_of(level: Level, kind: KindId, order: [Text]) -> Role {
  proved require kind < level.kinds.size

  if level.uses_kind(kind) or order.has(level.kinds[kind].name) { return :mentioned(kind) }
  if level.kinds[kind].is_spent { :spare_spent } else { :spare_kept }
}

// Returns the chokepoints, in order from the start. The walkthrough has to go through them all.
fn find(level: Level, walkthrough: Walkthrough, limits: Limits) -> List<Chokepoint> {
  proved require walkthrough.fits(level)
  claim every it in result {
    is_unlocked(level, it.door) and every place in it.spots { place < level.places.size }
  }

  var found = List<Chokepoint>(), walked = Set<DoorId>(), passed = Set<PlaceId>()
  var run: DoorId = 0, was_bare = false
  for move in walkthrough.moves {
    door = move.door_walked() else continue
    Door { from, to, lock, .. } = level.doors[door]
    if lock is not none or not walked.add(door) { continue }

    before = reached_from(level, level.start, barred: door)
    if before.has(level.goal) { continue }

    is_bare = is_bare_stretch(level, before.difference(passed))
    goes_on =
      is_bare and not found.is_empty() and (was_bare or not may_spend_too_soon(level, limits))
    if not goes_on { run = door }

    entrance = if before.has(from) { from } else { to }
    spots = before.intersection(reached_from(level, entrance, barred: none))
    found.push(Chokepoint { door, spots, run })
    passed = before
    was_bare = is_bare
  }

  found
}

// Returns the places that could be walked to from this one if nothing were locked.
fn reached_from(level: Level, source: PlaceId, barred: DoorId?) -> Set<PlaceId> {
  proved require source < level.places.size
  claim every place in result { place < level.places.size }

  var reached = Set<PlaceId>()
  for place, distance in terrain.distances(level, [source], (id, _) => id != barred) {
    if distance is not none { reached.add(place) }
  }

  reached
}

// Unless the stretch before a gate is bare, the walkthrough may unlock it and then run errands
// there. That rules out a way through another coin's door, which may be as short and backtrack
// less.
fn may_spend_too_soon(level: Level, limits: Limits) -> Bool {
  limits.max_backtracking is not none
    and level.doors.any(door => door.lock is some(kind) and level.kinds[kind].is_spent)
}

// Whether these places have only plain two-way doors, and no key that could open anything.
fn is_bare_stretch(level: Level, stretch: Set<PlaceId>) -> Bool {
  has_obstacle = level.doors.any(door => {
    (door.is_one_way or door.lock is not none) and (stretch.has(door.from) or stretch.has(door.to))
  })

  has_useful_key = level.keys.any(key => {
    stretch.has(key.place)
      and (level.kinds[key.kind].is_spent or level.doors.any(door => door.lock == key.kind))
  })

  not has_obstacle and not has_useful_key
}
