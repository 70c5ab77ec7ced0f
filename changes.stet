// What growth may do to the level that it's given, and how that's undone. None of this is compiled.

part proofs/changes

import ./levels { Door, DoorId, Level, PlacedKey }
import ./limits { Limits }
import ./motifs { Addition }

// The level has all the places, kinds, doors, locks and keys of the given one, under the same ids.
// It has no more places, kinds or doors, but may have more locks and keys.
pub spec fn keeps_map(level: Level, given: Level) -> Bool {
  has_same_frame(level, given)
    and given.keys.is_prefix_of(level.keys)
    and every id, door in given.doors { keeps_door(level.doors[id], door) }
}

spec fn has_same_frame(level: Level, given: Level) -> Bool {
  level.places == given.places
    and level.start == given.start
    and level.goal == given.goal
    and level.kinds == given.kinds
    and level.doors.size == given.doors.size
}

// A door joins the same places. One that had a lock is just as it was, and one that was one-way
// still leads the same way.
pub spec fn keeps_door(door: Door, given: Door) -> Bool {
  if given.lock is not none { return door == given }

  is_aligned = door.from == given.from and door.to == given.to
  if given.is_one_way { return door.is_one_way and is_aligned }

  is_aligned or (door.is_one_way and door.from == given.to and door.to == given.from)
}

// The additions say all that differs between the two levels, and nothing else. Each new key, new
// lock and newly one-way door belongs to exactly one of them.
pub spec fn lists_changes(additions: [Addition], level: Level, given: Level) -> Bool {
  level.doors.size == given.doors.size
    and level.keys.size >= given.keys.size
    and (every added in additions { is_in_place(added, level) })
    and (every key in 0..level.keys.size { owners(additions, key) == Int(key >= given.keys.size) })
    and every id, door in given.doors {
      additions.count(added => locks(added, id)) == Int(level.doors[id].lock != door.lock)
        and additions.count(added => makes_one_way(added, id))
          == Int(level.doors[id].is_one_way != door.is_one_way)
    }
}

spec fn owners(additions: [Addition], key: Int) -> Int {
  additions.count(added => added.key == key)
}

// A one-way loop has one door and no key. Any other motif has a key, which fits each of its doors.
pub spec fn is_in_place(added: Addition, level: Level) -> Bool {
  if added.motif == :one_way_loop {
    return added.key is none
      and added.doors.size == 1
      and level.doors.get(added.doors[0]) is some(door)
      and door.is_one_way
  }

  added.key is some(key)
    and level.keys.get(key) is some(placed)
    and added.doors.size > 0
    and every id in added.doors {
      level.doors.get(id) is some(door) and door.lock == placed.kind
    }
}

pub spec fn locks(added: Addition, id: Int) -> Bool {
  added.motif != :one_way_loop and added.doors.any(door => door == id)
}

pub spec fn makes_one_way(added: Addition, id: Int) -> Bool {
  added.motif == :one_way_loop and added.doors.any(door => door == id)
}

// The level is the one before, with just this addition made.
pub spec fn adds_just(added: Addition, level: Level, before: Level) -> Bool {
  keeps_map(level, before)
    and is_in_place(added, level)
    and level.keys.size == before.keys.size + Int(added.key is not none)
    and (if added.key is some(key) { key == before.keys.size })
    and every id, door in before.doors {
      locks(added, id) == (level.doors[id].lock != door.lock)
        and makes_one_way(added, id) == (level.doors[id].is_one_way != door.is_one_way)
    }
}

// Each lock, one-way door and key that the level has and the given one lacks is within the limits.
// A new key's place and kind are within their mosts, counting the given keys too.
pub spec fn keeps_placement(level: Level, given: Level, limits: Limits) -> Bool {
  level.doors.size == given.doors.size
    and (every id, door in level.doors {
      (if door.lock is some(kind) and given.doors[id].lock is none {
        may_lock(limits, level, id, kind)
      })
        and if door.is_one_way and not given.doors[id].is_one_way {
          may_enter(limits, level, id, door.from)
        }
    })
    and every id in given.keys.size..level.keys.size {
      has_room(limits, level, level.keys[id].kind, level.keys[id].place, 0)
    }
}

pub spec fn may_lock(limits: Limits, level: Level, door: DoorId, kind: Int) -> Bool {
  level.kinds.get(kind) is some(it)
    and if (limits.lock_kinds.get(door) else limits.default_lock_kinds) is some(names) {
      names.has(it.name)
    }
}

pub spec fn may_enter(limits: Limits, level: Level, door: DoorId, entrance: Int) -> Bool {
  way = limits.one_way.get(door) else limits.default_one_way
  way is :either_way or (way is :entered_from(name) and level.places.get(entrance) == name)
}

// Keys of this kind may lie in this place, and neither would be over its most with `more` of them.
pub spec fn has_room(limits: Limits, level: Level, kind: Int, place: Int, more: Int) -> Bool {
  level.kinds.get(kind) is some(it)
    and level.places.get(place) is some(name)
    and (if limits.key_places.get(it.name) is some(names) { names.has(name) })
    and (if limits.max_keys_of.get(it.name) is some(most) {
      level.keys.count(key => key.kind == kind) + more <= most
    })
    and if (limits.max_keys_in.get(name) else limits.default_max_keys_in) is some(most) {
      level.keys.count(key => key.place == place) + more <= most
    }
}

// The level is the one before, with just this addition undone. `given` is the designer's map.
pub spec fn undoes_just(gone: Addition, level: Level, before: Level, given: Level) -> Bool {
  has_same_frame(level, before)
    and has_same_frame(before, given)
    and (if gone.key is some(key) {
      key < before.keys.size and level.keys == before.keys[..key] + before.keys[key + 1..]
    } else {
      level.keys == before.keys
    })
    and every id, was in before.doors {
      level.doors[id]
        == if locks(gone, id) {
          Door { ..was, lock: none }
        } else if makes_one_way(gone, id) {
          Door { ..given.doors[id], lock: was.lock }
        } else {
          was
        }
    }
}

// All the additions but the one at this position, in the same order. Later keys have moved up.
pub spec fn others_than(additions: [Addition], position: Int) -> [Addition] {
  gone = additions.get(position) else return additions
  (additions[..position] + additions[position + 1..]).map(added => moved_up(added, gone))
}

pub spec fn moved_up(added: Addition, gone: Addition) -> Addition {
  if gone.key is some(gap) and added.key is some(key) and key > gap {
    Addition { ..added, key: key - 1 }
  } else {
    added
  }
}

// Each addition but the one at this position is still listed, with its motif and its doors, and a
// key of the same kind in the same place.
pub spec fn keeps_others(
  additions: [Addition],
  level: Level,
  earlier: [Addition],
  before: Level,
  position: Int,
) -> Bool {
  additions.size == earlier.size - 1 and every at, added in additions {
    was = earlier[if at < position { at } else { at + 1 }]
    added.motif == was.motif
      and added.doors == was.doors
      and key_of(added, level) == key_of(was, before)
  }
}

spec fn key_of(added: Addition, level: Level) -> PlacedKey? {
  if added.key is some(key) and key < level.keys.size { level.keys[key] } else { none }
}

pub spec fn is_unlocked(level: Level, id: DoorId) -> Bool {
  level.doors.get(id) is some(door) and door.lock is none
}

pub spec fn is_plain(level: Level, id: DoorId) -> Bool {
  is_unlocked(level, id) and not level.doors[id].is_one_way
}
