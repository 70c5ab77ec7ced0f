// What growth may do to the level that it's given. None of this is compiled.

import ./levels { Door, DoorId, Level }

// The level has all the places, kinds, doors, locks and keys of the given one, under the same ids.
// It has no more places, kinds or doors, but may have more locks and keys.
pub spec fn keeps_map(level: Level, given: Level) -> Bool {
  has_same_frame(level, given)
    and given.keys.is_prefix_of(level.keys)
    and every id, door in given.doors { keeps_door(level.doors[id], door) }
}

pub spec fn has_same_frame(level: Level, given: Level) -> Bool {
  level.places == given.places
    and level.start == given.start
    and level.goal == given.goal
    and level.kinds == given.kinds
    and level.doors.size == given.doors.size
}

// A door joins the same places. One that had a lock is just as it was, and one that was one-way
// still leads the same way.
pub spec fn keeps_door(door: Door, given: Door) -> Bool {
  if given.lock is not none { return door == given }

  is_aligned = door.from == given.from and door.to == given.to
  if given.is_one_way { return door.is_one_way and is_aligned }

  is_aligned or (door.is_one_way and door.from == given.to and door.to == given.from)
}

pub spec fn is_unlocked(level: Level, id: DoorId) -> Bool {
  level.doors.get(id) is some(door) and door.lock is none
}

pub spec fn is_plain(level: Level, id: DoorId) -> Bool {
  is_unlocked(level, id) and not level.doors[id].is_one_way
}
