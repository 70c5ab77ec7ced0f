// Works out where the limits leave room for one more lock and its key.

import ./changes
import ./levels { KindId, Level }
import ./limits { Limits }

// Each of the kinds may lock any of the marked doors, and have its key in any of the marked places.
pub data Leeway { kinds: List<KindId>, may_lock: List<Bool>, may_hold: List<Bool> }

pub spec fn Leeway.fits(self, level: Level) -> Bool {
  @may_lock.size == level.doors.size
    and @may_hold.size == level.places.size
    and every kind in @kinds { kind < level.kinds.size }
}

pub spec fn Leeway.is_within(self, level: Level, limits: Limits) -> Bool {
  @fits(level) and every kind in @kinds {
    (every door, may in @may_lock {
      if may { changes.may_lock(limits, level, door, kind) }
    })
      and every place, may in @may_hold {
        if may { changes.has_room(limits, level, kind, place, 1) }
      }
  }
}

// Returns one for each kind that has any room. If no limit is on locks or keys, there's just one,
// which all the free kinds share.
pub fn find(level: Level, limits: Limits) -> List<Leeway> {
  claim every leeway in result { leeway.is_within(level, limits) }

  kinds = free_kinds(level)
  if not limits.binds_locks_or_keys() {
    may_lock = List.filled(level.doors.size, true)
    may_hold = List.filled(level.places.size, true)
    return [Leeway { kinds, may_lock, may_hold }]
  }

  var found = List<Leeway>()
  for kind in kinds {
    may_lock = List.filled_by(level.doors.size, door => limits.allows_lock(level, door, kind))
    may_hold = List.filled_by(level.places.size, place => limits.allows_key(level, kind, place))
    if may_lock.has(true) and may_hold.has(true) {
      found.push(Leeway { kinds: [kind], may_lock, may_hold })
    }
  }

  found
}

// A kept kind is used only once, since its first key would open any later lock too.
fn free_kinds(level: Level) -> List<KindId> {
  claim every kind in result { kind < level.kinds.size }

  var free = List<KindId>()
  for id, kind in level.kinds {
    if kind.is_spent or not level.uses_kind(id) { free.push(id) }
  }

  free
}
