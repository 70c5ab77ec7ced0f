// A slow, plain version of the game, which shares no code with the package's rules or search.

import ./chokepoints { Gate }
import ./levels { Door, Level, PlacedKey }
import ./limits { Limits }
import ./motifs { Addition }
import ./play { Move }

// Each list is a sorted set of ids.
pub data Player {
  place: Int,
  collected: List<Int> = [],
  used_up: List<Int> = [],
  unlocked: List<Int> = [],
}

fn plus(ids: [Int], id: Int) -> List<Int> { (copy ids + [id]).sorted() }

pub fn step(level: Level, player: Player, move: Move) -> Player? {
  if player.place == level.goal { return none }

  match move {
    :collect(key) => {
      if level.keys[key].place != player.place or player.collected.has(key) { return none }
      Player { ..player, collected: plus(player.collected, key) }
    }
    :spend(door, key) => {
      _ = try far_side(level, door, player.place)
      if not has_key_for(level, player, door, key, is_spent: true) { return none }
      Player { ..player, used_up: plus(player.used_up, key), unlocked: plus(player.unlocked, door) }
    }
    :walk_with(door, key) => {
      if not has_key_for(level, player, door, key, is_spent: false) { return none }
      Player { ..player, place: try far_side(level, door, player.place) }
    }
    :walk(door) => {
      if level.doors[door].lock is not none and not player.unlocked.has(door) { return none }
      Player { ..player, place: try far_side(level, door, player.place) }
    }
  }
}

fn has_key_for(level: Level, player: Player, door: Int, key: Int, is_spent: Bool) -> Bool {
  kind = level.keys[key].kind
  level.doors[door].lock == kind
    and level.kinds[kind].is_spent == is_spent
    and not player.unlocked.has(door)
    and player.collected.has(key)
    and not player.used_up.has(key)
}

fn far_side(level: Level, id: Int, place: Int) -> Int? {
  door = level.doors[id]
  if door.from == place { return door.to }
  if door.to == place and not door.is_one_way { return door.from }
  none
}

pub fn start(level: Level) -> Player { Player { place: level.start } }

pub fn replay(level: Level, moves: [Move]) -> Player? {
  var player = start(level)
  for move in moves { player = try step(level, player, move) }
  player
}

fn successors(level: Level, player: Player, barred: [Int] = []) -> List<Player> {
  var moves = List.filled_by(level.keys.size, key => Move.collect(key))
  for door in 0..level.doors.size {
    if barred.has(door) { continue }
    moves.push(:walk(door))
    for key in 0..level.keys.size { moves.extend([:spend(door, key), :walk_with(door, key)]) }
  }

  moves.filter_map(move => step(level, player, move))
}

// Everyone that this player can become, with the fewest moves that it takes. They never use
// a door that's barred.
pub fn futures(level: Level, player: Player, barred: [Int] = []) -> Map<Player, Int> {
  var found = Map.of_pairs([(player, 0)]), frontier: List<Player> = [player], moves = 0
  while not frontier.is_empty() {
    moves += 1
    for next in replace(edit frontier, []).flat_map(each => successors(level, each, barred)) {
      if not found.has(next) {
        found[next] = moves
        frontier.push(next)
      }
    }
  }

  found
}

// Those who can be stranded, with the fewest moves that it takes.
pub fn stranded(level: Level) -> Map<Player, Int> {
  var left = futures(level, start(level))
  left.retain((player, _) => player.place != level.goal)
  loop {
    before = copy left
    for player in before.keys().reversed() {
      if successors(level, player).any(next => not left.has(next)) { left.swap_remove(player) }
    }

    if left.size == before.size { return left }
  }
}

// Whether some way to the goal, however long, never picks up this key.
pub fn can_skip(level: Level, key: Int) -> Bool {
  futures(level, start(level))
    .any((player, _) => player.place == level.goal and not player.collected.has(key))
}

// Whether some way to the goal never unlocks or goes through any of these doors.
pub fn can_avoid(level: Level, doors: [Int]) -> Bool {
  futures(level, start(level), doors).any((player, _) => player.place == level.goal)
}

// The doors that some player can go through, in either direction.
pub fn usable_doors(level: Level) -> List<Int> {
  players = futures(level, start(level)).keys()
  List.filled_by(level.doors.size, door => door).filter(door => {
    ways = List.filled_by(level.keys.size, key => Move.walk_with(door, key)) + [:walk(door)]
    players.any(player => ways.any(move => step(level, player, move) is not none))
  })
}

// The places that could be walked to from this one if nothing were locked, with the fewest doors
// that it takes. No walk goes through a barred door, or on from the goal.
pub fn walks(level: Level, from: Int, barred: [Int]) -> Map<Int, Int> {
  var found = Map.of_pairs([(from, 0)])
  for length in 0..level.places.size {
    for place in found.filter((_, far) => far == length).keys() {
      for door in 0..level.doors.size {
        if place != level.goal
            and not barred.has(door)
            and far_side(level, door, place) is some(next) {
          _ = found.get_or_insert(next, length + 1)
        }
      }
    }
  }

  found
}

// Whether the order forbids this player to pick up the key.
pub fn is_too_early(level: Level, order: [Text], player: Player, key: Int) -> Bool {
  names = level.keys.map(placed => level.kinds[placed.kind].name)
  present = order.filter(name => names.has(name))
  turn = present.find(names[key]) else return false
  not present[..turn].all(name => player.collected.any(other => names[other] == name))
}

// The fewest moves that end by picking up a key too early.
pub fn moves_to_break(level: Level, order: [Text]) -> Int? {
  var counts = List<Int>()
  for player, count in futures(level, start(level)) {
    for key in 0..level.keys.size {
      if step(level, player, :collect(key)) is not none
          and is_too_early(level, order, player, key) {
        counts.push(count + 1)
      }
    }
  }

  counts.min()
}

// Whether all that the level adds to the given one is within the limits on placement.
pub fn keeps_placement(level: Level, given: Level, limits: Limits) -> Bool {
  for id, door in level.doors {
    was = given.doors[id]
    if door.lock is some(kind) and was.lock is none {
      allowed = if limits.lock_kinds.has(id) {
        limits.lock_kinds.get(id).map(it => copy it)
      } else {
        copy limits.default_lock_kinds
      }

      if allowed is some(names) and not names.has(level.kinds[kind].name) { return false }
    }

    if door.is_one_way and not was.is_one_way {
      way = limits.one_way.get(id) else limits.default_one_way
      if way != :either_way and way != :entered_from(level.places[door.from]) { return false }
    }
  }

  level.keys[given.keys.size..].all(key => {
    kind = level.kinds[key.kind].name
    place = level.places[key.place]
    most_here = limits.max_keys_in.get(place) else limits.default_max_keys_in else level.keys.size
    (limits.key_places.get(kind) else level.places).has(place)
      and level.keys.count(it => it.place == key.place) <= most_here
      and level.keys.count(it => it.kind == key.kind)
        <= (limits.max_keys_of.get(kind) else level.keys.size)
  })
}

// Builds the level again from the given one, with just these of the grown level's additions.
pub fn rebuilt(given: Level, grown: Level, additions: [Addition]) -> Level {
  var doors = copy given.doors, keys = copy given.keys
  for added in additions {
    if added.key is some(key) {
      keys.push(grown.keys[key])
      for id in added.doors { doors[id].lock = grown.keys[key].kind }
    } else {
      for id in added.doors { doors[id] = Door { ..grown.doors[id], lock: doors[id].lock } }
    }
  }

  built(given, doors, keys)
}

// Builds the level again, with one more lock and its key.
pub fn gated(given: Level, gate: Gate) -> Level {
  var doors = copy given.doors
  doors[gate.door].lock = gate.kind
  built(given, doors, given.keys + [PlacedKey { kind: gate.kind, place: gate.place }])
}

fn built(given: Level, doors: [Door], keys: [PlacedKey]) -> Level {
  places = given.places
  var level = Level.new(places, places[given.start], places[given.goal], given.kinds)
  for door in doors {
    lock: Str? = if door.lock is some(kind) { given.kinds[kind].name } else { none }
    level.add_door(places[door.from], places[door.to], door.is_one_way, lock)
  }

  for key in keys { level.add_key(given.kinds[key.kind].name, places[key.place]) }
  level
}
