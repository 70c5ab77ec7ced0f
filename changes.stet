// What growth may do to the level that it's given. None of this is compiled.

import ./levels { Door, DoorId, Level }
import ./motifs { Addition }

// The level has all the places, kinds, doors, locks and keys of the given one, under the same ids.
// It has no more places, kinds or doors, but may have more locks and keys.
pub spec fn keeps_map(level: Level, given: Level) -> Bool {
  has_same_frame(level, given)
    and given.keys.is_prefix_of(level.keys)
    and every id, door in given.doors { keeps_door(level.doors[id], door) }
}

spec fn has_same_frame(level: Level, given: Level) -> Bool {
  level.places == given.places
    and level.start == given.start
    and level.goal == given.goal
    and level.kinds == given.kinds
    and level.doors.size == given.doors.size
}

// A door joins the same places. One that had a lock is just as it was, and one that was one-way
// still leads the same way.
pub spec fn keeps_door(door: Door, given: Door) -> Bool {
  if given.lock is not none { return door == given }

  is_aligned = door.from == given.from and door.to == given.to
  if given.is_one_way { return door.is_one_way and is_aligned }

  is_aligned or (door.is_one_way and door.from == given.to and door.to == given.from)
}

// The additions say all that differs between the two levels, and nothing else. Each new key, new
// lock and newly one-way door belongs to exactly one of them.
pub spec fn lists_changes(additions: [Addition], level: Level, given: Level) -> Bool {
  level.doors.size == given.doors.size
    and level.keys.size >= given.keys.size
    and (every added in additions { is_in_place(added, level) })
    and (every key in 0..level.keys.size {
      additions.count(added => added.key == key) == Int(key >= given.keys.size)
    })
    and every id, door in given.doors {
      additions.count(added => locks(added, id)) == Int(level.doors[id].lock != door.lock)
        and additions.count(added => makes_one_way(added, id))
          == Int(level.doors[id].is_one_way != door.is_one_way)
    }
}

// A one-way loop has one door and no key. Any other motif has a key, which fits each of its doors.
pub spec fn is_in_place(added: Addition, level: Level) -> Bool {
  if added.motif == :one_way_loop {
    return added.key is none
      and added.doors.size == 1
      and level.doors.get(added.doors[0]) is some(door)
      and door.is_one_way
  }

  added.key is some(key)
    and level.keys.get(key) is some(placed)
    and added.doors.size > 0
    and every id in added.doors {
      level.doors.get(id) is some(door) and door.lock == placed.kind
    }
}

pub spec fn locks(added: Addition, id: Int) -> Bool {
  added.motif != :one_way_loop and added.doors.any(door => door == id)
}

pub spec fn makes_one_way(added: Addition, id: Int) -> Bool {
  added.motif == :one_way_loop and added.doors.any(door => door == id)
}

// The level is the one before, with just this addition made.
pub spec fn adds_just(added: Addition, level: Level, before: Level) -> Bool {
  keeps_map(level, before)
    and is_in_place(added, level)
    and level.keys.size == before.keys.size + Int(added.key is not none)
    and (if added.key is some(key) { key == before.keys.size })
    and every id, door in before.doors {
      locks(added, id) == (level.doors[id].lock != door.lock)
        and makes_one_way(added, id) == (level.doors[id].is_one_way != door.is_one_way)
    }
}

pub proof fn one_more_is_listed(
  additions: [Addition],
  added: Addition,
  level: Level,
  before: Level,
  given: Level,
) {
  require keeps_map(before, given) and lists_changes(additions, before, given)
  require adds_just(added, level, before)
  claim keeps_map(level, given)
  claim lists_changes(additions + [added], level, given)
}

pub spec fn is_unlocked(level: Level, id: DoorId) -> Bool {
  level.doors.get(id) is some(door) and door.lock is none
}

pub spec fn is_plain(level: Level, id: DoorId) -> Bool {
  is_unlocked(level, id) and not level.doors[id].is_one_way
}
