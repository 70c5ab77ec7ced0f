// Proposes changes to a level. Nothing here has to be safe, since the caller verifies each one.

import random { Rng }
import ./levels { DoorId, KeyId, KindId, Level, PlaceId }
import ./terrain
import ./walkthroughs { Walkthrough }

pub type Motif =
  // Locks the way to the goal, with the key somewhere before it.
  | gate

  // Locks away a key that the walkthrough needs, behind another key.
  | nested_key

// The doors that a motif changed, and the key that it placed.
pub data Addition { motif: Motif, doors: List<DoorId>, key: KeyId? }

pub data Proposal { level: Level, addition: Addition }

// Returns none if this try found no room for the motif, though another may.
pub fn propose(motif: Motif, level: Level, walkthrough: Walkthrough, edit rng: Rng) -> Proposal? {
  match motif {
    :gate => wall_off(motif, level, walkthrough, level.goal, edit rng)
    :nested_key => {
      needed =
        walkthrough.moves.filter_map(move => if move is :collect(key) { some(key) } else { none })
      wall_off(motif, level, walkthrough, level.keys[try rng.choice(needed)].place, edit rng)
    }
  }
}

fn wall_off(
  motif: Motif,
  level: Level,
  walkthrough: Walkthrough,
  target: PlaceId,
  edit rng: Rng,
) -> Proposal? {
  // The narrower of two borders favors the map's natural chokepoints.
  first = terrain.random_border(level, target, edit rng)
  second = terrain.random_border(level, target, edit rng)
  doors = try [first, second].filter(border => not border.is_empty()).min_by(border => border.size)

  spots = terrain.reachable_without(level, doors)
  lock_and_key(motif, level, doors, try hiding_place(level, walkthrough, spots, edit rng), edit rng)
}

fn lock_and_key(
  motif: Motif,
  level: Level,
  doors: [DoorId],
  place: PlaceId,
  edit rng: Rng,
) -> Proposal? {
  kind = try rng.choice(free_kinds(level))
  var changed = copy level
  for door in doors { changed.lock_door(door, kind) }
  key = changed.place_key(kind, place)
  Proposal { level: changed, addition: Addition { motif, doors: copy doors, key } }
}

// A kept kind is used only once, since its first key would open any later lock too.
fn free_kinds(level: Level) -> List<KindId> {
  var free = List<KindId>()
  for id, kind in level.kinds {
    is_in_use = level.keys.any(key => key.kind == id) or level.doors.any(door => door.lock == id)
    if kind.is_spent or not is_in_use { free.push(id) }
  }

  free
}

// Picks one of the spots for a key. It favors those far from the walkthrough, which make a detour,
// and only shares a place with another key if it has to.
fn hiding_place(
  level: Level,
  walkthrough: Walkthrough,
  spots: [PlaceId],
  edit rng: Rng,
) -> PlaceId? {
  empty = spots.filter(place => not level.keys.any(key => key.place == place))
  candidates = if empty.is_empty() { copy spots } else { empty }
  from_route = terrain.distances(level, walkthrough.route, (_, _) => true)
  rng.sample(candidates, 3).max_by(place => from_route[place] else panic("a spot can be reached"))
}
