// Lists the gates on a single door that growth has to try before it comes back empty-handed.
//
// There's one for nearly every door, kind and place, which is too many to check. So a gate is left
// out if it can't pass, or could only pass if an earlier one in the list does. The reason is given
// where each is left out. None of them is proved, so chokepoints.tests compares this with a model
// that tries every gate.

import ./changes { has_room, is_unlocked, may_lock }
import ./leeways { Leeway }
import ./levels { Door, DoorId, KindId, Level, PlaceId }
import ./limits { Limits }
import ./terrain
import ./walkthroughs { Walkthrough }

// A door to lock, with the kind of its key and the place for it.
pub data Gate { door: DoorId, kind: KindId, place: PlaceId }

pub spec fn Gate.is_within(self, level: Level, limits: Limits) -> Bool {
  is_unlocked(level, @door)
    and may_lock(limits, level, @door, @kind)
    and has_room(limits, level, @kind, @place, 1)
}

// An unlocked door without which there's no way to the goal, taking no account of locks.
data Chokepoint {
  door: DoorId,

  // The places before it that can be gone back to from its entrance. A key anywhere else can't
  // pass: a player who comes to the gate without it is stranded, or gets by and has skipped it.
  spots: Set<PlaceId>,

  // The places before it that aren't before the last chokepoint.
  stretch: Set<PlaceId>,
}

spec fn Chokepoint.is_on(self, level: Level) -> Bool {
  is_unlocked(level, @door) and every place in @spots { place < level.places.size }
}

// Returns the gates to try, with the doors in order from the start.
pub fn gates(
  level: Level,
  walkthrough: Walkthrough,
  choices: [Leeway],
  limits: Limits,
) -> List<Gate> {
  proved require walkthrough.fits(level)
  proved require every leeway in choices { leeway.is_within(level, limits) }
  claim every gate in result { gate.is_within(level, limits) }

  // Each role and place for which a gate that's already listed would pass if any later one did.
  var covered = Set<(Role, PlaceId)>(), found = List<Gate>()
  chokepoints = find(level, walkthrough)
  for at, Chokepoint { door, spots, .. } in chokepoints {
    if at > 0 and not stands_in_for(chokepoints[at - 1], chokepoints[at], level, limits) {
      covered.clear()
    }

    for leeway in choices {
      // A door, a kind or a place that's outside the leeways isn't allowed.
      if not leeway.may_lock[door] { continue }

      for kind in leeway.kinds {
        role = role_of(level, kind, limits.order)
        for place in spots {
          if not leeway.may_hold[place] or covered.has((role, place)) { continue }

          found.push(Gate { door, kind, place })
          covered.add((role, place))

          // A spare spent kind plays like a spare kept one, but makes more situations. So it passes
          // only if the kept one does. The kept one may pass alone, under a tight budget.
          if role == :spare_kept { covered.add((:spare_spent, place)) }
        }
      }
    }
  }

  found
}

// Kinds with the same role play the same, so a gate of one covers the others. A kind is spare if
// neither the level nor the order mentions it, so that its key would fit only the gate.
type Role = mentioned(KindId) | spare_kept | spare_spent

fn role_of(level: Level, kind: KindId, order: [Text]) -> Role {
  proved require kind < level.kinds.size

  if level.uses_kind(kind) or order.has(level.kinds[kind].name) { return :mentioned(kind) }
  if level.kinds[kind].is_spent { :spare_spent } else { :spare_kept }
}

// Returns the chokepoints, in order from the start. Only the walkthrough's doors are looked at,
// since it has to go through them all.
fn find(level: Level, walkthrough: Walkthrough) -> List<Chokepoint> {
  proved require walkthrough.fits(level)
  claim every chokepoint in result { chokepoint.is_on(level) }

  var found = List<Chokepoint>(), walked = Set<DoorId>(), passed = Set<PlaceId>()
  for move in walkthrough.moves {
    door = move.door_walked() else continue
    Door { from, to, lock, .. } = level.doors[door]
    if lock is not none or not walked.add(door) { continue }

    before = reached_from(level, level.start, barred: door)
    if before.has(level.goal) { continue }

    entrance = if before.has(from) { from } else { to }
    spots = before.intersection(reached_from(level, entrance, barred: none))
    found.push(Chokepoint { door, spots, stretch: before.difference(passed) })
    passed = before
  }

  found
}

// Returns the places that could be walked to from this one if nothing were locked.
fn reached_from(level: Level, source: PlaceId, barred: DoorId?) -> Set<PlaceId> {
  proved require source < level.places.size
  claim every place in result { place < level.places.size }

  var reached = Set<PlaceId>()
  for place, distance in terrain.distances(level, [source], (id, _) => id != barred) {
    if distance is not none { reached.add(place) }
  }

  reached
}

// Whether a gate on the next chokepoint passes only if the same gate on the earlier one does.
fn stands_in_for(earlier: Chokepoint, next: Chokepoint, level: Level, limits: Limits) -> Bool {
  // If nothing can happen between the two doors, a player has the same choices with either gate.
  // The next one only lets them walk farther without its key, which makes more situations.
  if not is_bare(level, next.stretch) { return false }

  // But the two walkthroughs may differ, which matters only to a limit on backtracking.
  limits.max_backtracking is none or not may_spend_too_soon(earlier, level)
}

// Whether the walkthrough could spend a coin on this gate before its errands in the stretch, since
// that takes no extra moves as it goes by. Then it can't lend that coin to one of the map's own
// locks, on a way that's as short and backtracks less. It never does this a door farther on, where
// it would take extra moves. So it takes both a stretch with errands and a lock for a spent key.
fn may_spend_too_soon(chokepoint: Chokepoint, level: Level) -> Bool {
  level.doors.any(door => door.lock is some(kind) and level.kinds[kind].is_spent)
    and not is_bare(level, chokepoint.stretch)
}

// Whether these places have only plain two-way doors, and no key that could open anything.
fn is_bare(level: Level, stretch: Set<PlaceId>) -> Bool {
  has_obstacle = level.doors.any(door => {
    (door.is_one_way or door.lock is not none) and (stretch.has(door.from) or stretch.has(door.to))
  })

  has_useful_key = level.keys.any(key => {
    stretch.has(key.place)
      and (level.kinds[key.kind].is_spent or level.doors.any(door => door.lock == key.kind))
  })

  not has_obstacle and not has_useful_key
}
