// Proposes changes to a level. Each has to keep the map and the limits on placement, but needn't be
// safe to play, since the caller verifies that.

part proofs/motifs

import random { Rng }
import ./changes { adds_just, is_plain, is_unlocked, keeps_placement, may_enter }
import ./leeways { Leeway }
import ./levels { DoorId, KeyId, KindId, Level, PlaceId, PlacedKey }
import ./limits { Limits }
import ./tactics { Aim, Round, Tactics }
import ./terrain
import ./walkthroughs { Walkthrough }

pub type Motif =
  // Locks every unlocked door into a region around the goal, with the key somewhere before them.
  | gate

  // Does the same around a key that the walkthrough collects.
  | nested_key

  // Locks a door that has a way around it, with the key nearer its far side. The walkthrough
  // collects that key, but if it's a spent one, may spend it on another door.
  | locked_shortcut

  // Makes a door on a loop one-way, so that the player has to go around in the other direction.
  | one_way_loop

// The doors that a motif changed, and the key that it placed.
pub data Addition { motif: Motif, doors: List<DoorId>, key: KeyId? }

// Says what was put where. The level has to be one that has the addition.
pub fn Addition.describe(self, level: Level) -> Text {
  title = @motif.name.replace("_", " ")
  doors = @doors.map(door => level.door_name(door)).join(", ")
  key = @key else return "{title}: {doors}"
  "{title}: the {level.key_name(key)} in {level.places[level.keys[key].place]} opens {doors}"
}

pub data Proposal { level: Level, addition: Addition }

pub spec fn Proposal.follows(self, before: Level, motif: Motif) -> Bool {
  @addition.motif == motif and adds_just(@addition, @level, before)
}

// It adds a key and its locks, all within the leeway.
spec fn Proposal.stays_in(self, before: Level, leeway: Leeway) -> Bool {
  @addition.motif != :one_way_loop
    and @level.keys.last() is some(key)
    and @level.keys == before.keys + [key]
    and leeway.kinds.has(key.kind)
    and leeway.may_hold.get(key.place) == true
    and every id in @addition.doors { leeway.may_lock.get(id) == true }
}

// Returns none if this try found no room for the motif, though another may. A key is of the first
// of the choices that has room.
pub fn propose(
  motif: Motif,
  level: Level,
  walkthrough: Walkthrough,
  limits: Limits,
  choices: [Leeway],
  round: Round,
  edit rng: Rng,
) -> Proposal? {
  proved require walkthrough.fits(level)
  proved require every leeway in choices { leeway.is_within(level, limits) }
  claim if result is some(proposal) {
    proposal.follows(level, motif) and keeps_placement(proposal.level, level, limits)
  }

  if motif == :one_way_loop { return one_way_loop(level, walkthrough, limits, edit rng) }

  if motif == :locked_shortcut {
    crossings = crossings_on_loops(level, walkthrough)
    for leeway in choices {
      how = tactics.choose(limits, leeway, round, walkthrough)
      for crossing in draw(crossings, how, edit rng) {
        proposal = locked_shortcut(level, crossing, leeway, how.aim, edit rng) else continue
        proof leeway_keeps_placement(proposal, level, leeway, limits)
        return proposal
      }
    }
  } else {
    for leeway in choices {
      how = tactics.choose(limits, leeway, round, walkthrough)
      for target in targets(motif, level, walkthrough, how, edit rng) {
        proposal = wall_off(motif, level, walkthrough, target, leeway, how, edit rng) else continue

        // Like a shortcut, it keeps the limits by staying in its leeway.
        proof leeway_keeps_placement(proposal, level, leeway, limits)
        return proposal
      }
    }
  }

  none
}

// Returns the items that a try looks at. That's one at random, or for a thorough try, all in a
// random order.
fn draw<T: Copy + Equal>(items: [T], how: Tactics, edit rng: Rng) -> List<T> {
  claim every item in result { items.has(item) }

  if how.is_thorough { return rng.sample(items, items.size) }
  if rng.choice(items) is some(item) { [item] } else { [] }
}

// Returns the places that a try at a gate or a nested key may wall off.
fn targets(
  motif: Motif,
  level: Level,
  walkthrough: Walkthrough,
  how: Tactics,
  edit rng: Rng,
) -> List<PlaceId> {
  proved require walkthrough.fits(level)
  claim every place in result { place < level.places.size }

  if motif == :gate { return [level.goal] }

  collected =
    walkthrough.moves.filter_map(move => if move is :collect(key) { some(key) } else { none })
  draw(collected, how, edit rng).map(key => level.keys[key].place)
}

fn wall_off(
  motif: Motif,
  level: Level,
  walkthrough: Walkthrough,
  target: PlaceId,
  leeway: Leeway,
  how: Tactics,
  edit rng: Rng,
) -> Proposal? {
  proved require walkthrough.fits(level) and leeway.fits(level)
  proved require motif != :one_way_loop and target < level.places.size
  claim if result is some(proposal) {
    proposal.follows(level, motif) and proposal.stays_in(level, leeway)
  }

  // A large region may take in the only doors or places that the limits allow, so a thorough try
  // goes on to smaller ones, down to the smallest.
  var size = level.places.size - 1
  while size > 0 {
    // The narrower of two borders favors the map's natural chokepoints.
    first =
      terrain.random_border(level, target, size, leeway.may_lock, how.widens_regions, edit rng)
    second =
      terrain.random_border(level, target, size, leeway.may_lock, how.widens_regions, edit rng)
    if [first, second].filter(border => not border.is_empty()).min_by(border => border.size)
        is some(doors) {
      spots = terrain.reachable_without(level, doors).filter(place => leeway.may_hold[place])
      if hiding_place(level, walkthrough, spots, how.aim, edit rng) is some(place) {
        kind = try rng.choice(leeway.kinds)
        return lock_and_key(motif, level, doors, kind, place)
      }
    }

    if not how.is_thorough { break }
    size /= 2
  }

  none
}

fn locked_shortcut(
  level: Level,
  crossing: Crossing,
  leeway: Leeway,
  aim: Aim,
  edit rng: Rng,
) -> Proposal? {
  proved require crossing.is_on(level) and leeway.fits(level)
  claim if result is some(proposal) {
    proposal.follows(level, :locked_shortcut) and proposal.stays_in(level, leeway)
  }

  if not leeway.may_lock[crossing.door] { return none }

  from_near = terrain.distances(level, [crossing.near], (id, _) => id != crossing.door)
  from_far = terrain.distances(level, [crossing.far], (id, _) => id != crossing.door)
  spots = terrain.reachable_without(level, [crossing.door]).filter(place => {
    leeway.may_hold[place]
      and from_far[place] is some(far)
      and from_near[place] is some(near)
      and far < near
  })

  // The walkthrough has to gain by the shortcut, so the key is kept close to it.
  place = try shortlist(level, spots, aim, edit rng)
    .min_by(spot => from_far[spot] else panic("it was filtered"))
  kind = try rng.choice(leeway.kinds)
  lock_and_key(:locked_shortcut, level, [crossing.door], kind, place)
}

// The door either blocks the walkthrough's first crossing, or lets it through and blocks its
// return.
fn one_way_loop(
  level: Level,
  walkthrough: Walkthrough,
  limits: Limits,
  edit rng: Rng,
) -> Proposal? {
  proved require walkthrough.fits(level)
  claim if result is some(proposal) {
    proposal.follows(level, :one_way_loop) and keeps_placement(proposal.level, level, limits)
  }

  var turnable = List<Crossing>()
  for crossing in crossings_on_loops(level, walkthrough) {
    if not crossing.entrances(level, limits).is_empty() { turnable.push(crossing) }
  }

  crossing = try rng.choice(turnable)
  var changed = copy level
  changed.make_one_way(crossing.door, try rng.choice(crossing.entrances(level, limits)))
  addition = Addition { motif: :one_way_loop, doors: [crossing.door], key: none }
  Proposal { level: changed, addition }
}

// A walk through a door, from the near place to the far one.
data Crossing { door: DoorId, near: PlaceId, far: PlaceId }

spec fn Crossing.is_on(self, level: Level) -> Bool {
  is_plain(level, @door) and @near < level.places.size and @far < level.places.size
}

// Returns the ends that the limits allow as the door's only entrance, with the near one first.
fn Crossing.entrances(self, level: Level, limits: Limits) -> List<PlaceId> {
  proved require @is_on(level)
  claim every end in result {
    (end == level.doors[@door].from or end == level.doors[@door].to)
      and may_enter(limits, level, @door, end)
  }

  door = level.doors[@door]
  ends = if @near == door.from { [door.from, door.to] } else { [door.to, door.from] }
  ends.filter(end => limits.allows_entrance(level, @door, end))
}

// Returns the walkthrough's first crossing of each plain door that has a way around it.
fn crossings_on_loops(level: Level, walkthrough: Walkthrough) -> List<Crossing> {
  proved require walkthrough.fits(level)
  claim every crossing in result { crossing.is_on(level) }

  var crossings = Map<DoorId, Crossing>()
  for step, id in walkthrough.moves.filter_map(move => move.door_walked()) {
    invariant every _, crossing in crossings { crossing.is_on(level) }

    if level.doors[id].lock is none and not level.doors[id].is_one_way {
      near = walkthrough.route[step]
      _ = crossings.get_or_insert(id, Crossing { door: id, near, far: walkthrough.route[step + 1] })
    }
  }

  crossings.values().filter(crossing => {
    terrain.distances(level, [crossing.near], (id, _) => id != crossing.door)[crossing.far]
      is not none
  })
}

// Locks the doors with one kind, and puts a key of that kind in the place.
pub fn lock_and_key(
  motif: Motif,
  level: Level,
  doors: [DoorId],
  kind: KindId,
  place: PlaceId,
) -> Proposal {
  proved require motif != :one_way_loop and kind < level.kinds.size and place < level.places.size
  proved require doors.size > 0 and every id in doors { is_unlocked(level, id) }
  claim result.follows(level, motif) and result.addition.doors == doors
  claim result.level.keys == level.keys + [PlacedKey { kind, place }]

  var changed = copy level
  for door in doors { changed.lock_door(door, kind) }

  key = changed.place_key(kind, place)
  Proposal { level: changed, addition: Addition { motif, doors: copy doors, key } }
}

// Picks one of the spots for a key, and favors those far from the walkthrough, which make a detour.
fn hiding_place(
  level: Level,
  walkthrough: Walkthrough,
  spots: [PlaceId],
  aim: Aim,
  edit rng: Rng,
) -> PlaceId? {
  proved require walkthrough.fits(level)
  claim if result is some(place) { spots.has(place) }

  from_route = terrain.distances(level, walkthrough.route, (_, _) => true)
  if aim is :near_route(most) {
    near = spots.filter(spot => from_route[spot] is some(distance) and distance <= most)
    if rng.choice(near) is some(spot) { return spot }
  }

  shortlist(level, spots, aim, edit rng)
    .max_by(spot => from_route[spot] else panic("a spot can be reached"))
}

// Returns the spots that a try picks the best of.
fn shortlist(level: Level, spots: [PlaceId], aim: Aim, edit rng: Rng) -> List<PlaceId> {
  claim every place in result { spots.has(place) }

  if aim == :best_spot { rng.sample(without_keys(level, spots), 3) } else { rng.sample(spots, 1) }
}

// Returns the spots that have no key yet, or all of them if each has one.
fn without_keys(level: Level, spots: [PlaceId]) -> List<PlaceId> {
  claim every place in result { spots.has(place) }

  empty = spots.filter(place => not level.keys.any(key => key.place == place))
  if empty.is_empty() { copy spots } else { empty }
}
