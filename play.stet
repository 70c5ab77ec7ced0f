// The rules of play: what a player may do in a situation, and what comes of it.

import ./levels { DoorId, KeyId, Level, PlaceId }

// `walk` goes through an open door. `spend` opens a lock for good, and doesn't move the player.
// `walk_with` goes through a lock by a key that's kept. Such a lock is never recorded as open,
// since its key can't be lost, and recording it would double the number of situations for each one.
pub type Move = collect(KeyId) | walk(DoorId) | walk_with(DoorId, KeyId) | spend(DoorId, KeyId)

// Returns the door that the move goes through, if it goes anywhere.
pub fn Move.door_walked(self) -> DoorId? {
  if self is :walk(door) | :walk_with(door, _) { door } else { none }
}

// Whether the move goes through one of these doors. Unlocking one doesn't count.
internal fn Move.goes_through(self, doors: [DoorId]) -> Bool {
  @door_walked() is some(door) and doors.has(door)
}

pub type KeyState = lying | held | spent

// Everything that decides what a player can do next. The lists line up with the level's keys and
// doors, and a door that has no lock is open from the start.
pub data Situation { place: PlaceId, keys: List<KeyState>, is_open: List<Bool> }

pub fn first_situation(level: Level) -> Situation {
  claim result == opening(level) and fits(level, result)

  Situation {
    place: level.start,
    keys: List.filled(level.keys.size, KeyState.lying),
    is_open: level.doors.map(door => door.lock is none),
  }
}

// Returns every move that the player may make. There are none at the goal, where play ends.
pub fn allowed_moves(level: Level, now: Situation) -> List<Move> {
  require fits(level, now)
  claim every move: Move { result.has(move) == is_allowed(level, now, move) }

  var moves = List<Move>()
  if now.place == level.goal { return moves }

  for key, placed in level.keys {
    if placed.place == now.place and now.keys[key] == :lying { moves.push(:collect(key)) }
  }

  for id, door in level.doors {
    if door.leads_from(now.place) is none { continue }
    if now.is_open[id] {
      moves.push(:walk(id))
      continue
    }

    for key, placed in level.keys {
      if now.keys[key] == :held and door.lock == placed.kind {
        moves.push(
          if level.kinds[placed.kind].is_spent { :spend(id, key) } else { :walk_with(id, key) }
        )
      }
    }
  }

  moves
}

// Returns the situation that an allowed move leads to.
internal fn make_move(level: Level, now: Situation, move: Move) -> Situation {
  proved require is_allowed(level, now, move)
  claim result == outcome(level, now, move) and fits(level, result)

  var next = copy now
  match move {
    :collect(key) => next.keys[key] = :held
    :walk(door) | :walk_with(door, _) => {
      next.place = level.doors[door].leads_from(now.place) else panic("the move is allowed")
    }
    :spend(door, key) => {
      next.keys[key] = :spent
      next.is_open[door] = true
    }
  }

  next
}

// Returns the situation that a move leads to, or none if the move isn't allowed.
pub fn try_move(level: Level, now: Situation, move: Move) -> Situation? {
  require fits(level, now)
  claim (result is not none) == is_allowed(level, now, move)
  claim if result is some(next) { next == outcome(level, now, move) }

  if allowed_moves(level, now).has(move) { make_move(level, now, move) } else { none }
}

// Whether the situation could be one of this level's.
pub fn fits(level: Level, now: Situation) -> Bool {
  now.place < level.places.size
    and now.keys.size == level.keys.size
    and now.is_open.size == level.doors.size
}

// The package's claims are written in terms of the definitions below.

pub spec fn opening(level: Level) -> Situation {
  Situation {
    place: level.start,
    keys: level.keys.map(_ => KeyState.lying),
    is_open: level.doors.map(door => door.lock is none),
  }
}

pub spec fn is_allowed(level: Level, now: Situation, move: Move) -> Bool {
  if not fits(level, now) or now.place == level.goal { return false }

  match move {
    :collect(key) => level.keys.get(key)?.place == now.place and now.keys[key] == :lying
    :walk(door) => can_enter(level, now.place, door) and now.is_open[door]
    :walk_with(door, key) => can_unlock(level, now, door, key) and not is_spent_by_use(level, key)
    :spend(door, key) => can_unlock(level, now, door, key) and is_spent_by_use(level, key)
  }
}

pub spec fn can_unlock(level: Level, now: Situation, door: DoorId, key: KeyId) -> Bool {
  can_enter(level, now.place, door)
    and now.is_open.get(door) == false
    and now.keys.get(key) == :held
    and level.keys.get(key) is some(placed)
    and level.doors[door].lock == placed.kind
}

pub spec fn can_enter(level: Level, place: PlaceId, door: DoorId) -> Bool {
  level.doors.get(door) is some(it) and (place == it.from or (place == it.to and not it.is_one_way))
}

pub spec fn is_spent_by_use(level: Level, key: KeyId) -> Bool {
  level.keys.get(key) is some(placed)
    and level.kinds.get(placed.kind) is some(kind)
    and kind.is_spent
}

// A move that isn't allowed changes nothing.
pub spec fn outcome(level: Level, now: Situation, move: Move) -> Situation {
  if not is_allowed(level, now, move) { return now }

  match move {
    :collect(key) => Situation { ..now, keys: now.keys.with_item_at(key, :held) }
    :walk(id) | :walk_with(id, _) => {
      door = level.doors[id]
      Situation { ..now, place: if now.place == door.from { door.to } else { door.from } }
    }
    :spend(door, key) => Situation {
      place: now.place,
      keys: now.keys.with_item_at(key, :spent),
      is_open: now.is_open.with_item_at(door, true),
    }
  }
}
