// Why the additions still account for every change, and keep the limits on placement, once one more
// has been made or one has been taken out.

part of changes

pub proof fn one_more_is_listed(
  additions: [Addition],
  added: Addition,
  level: Level,
  before: Level,
  given: Level,
) {
  require keeps_map(before, given) and lists_changes(additions, before, given)
  require adds_just(added, level, before)
  claim keeps_map(level, given)
  claim lists_changes(additions + [added], level, given)
}

pub proof fn one_more_keeps_placement(
  added: Addition,
  level: Level,
  before: Level,
  given: Level,
  limits: Limits,
) {
  require keeps_map(before, given) and keeps_placement(before, given, limits)
  require adds_just(added, level, before) and keeps_placement(level, before, limits)
  claim keeps_placement(level, given, limits)
}

pub proof fn one_fewer_is_listed(
  additions: [Addition],
  position: Int,
  level: Level,
  before: Level,
  given: Level,
) {
  require keeps_map(before, given) and lists_changes(additions, before, given)
  require 0 <= position < additions.size and undoes_just(additions[position], level, before, given)
  claim keeps_map(level, given)
  claim lists_changes(others_than(additions, position), level, given)
  claim keeps_others(others_than(additions, position), level, additions, before, position)

  gone = additions[position]
  others = others_than(additions, position)
  key_is_added(additions, position, before, given)
  prove keeps_map(level, given)
  prove every at, added in others {
    is_in_place(added, level)
      and key_of(added, level) == key_of(additions[if at < position { at } else { at + 1 }], before)
  } by {
    other = if at < position { at } else { at + 1 }
    share_nothing(additions, position, other, before, given)
  }

  prove every key in 0..level.keys.size { owners(others, key) == Int(key >= given.keys.size) } by {
    was = if gone.key is some(gap) and key >= gap { key + 1 } else { key }
    key_is_listed_as_before(additions, position, key, was, before, given)
  }

  prove every id, door in given.doors {
    others.count(added => locks(added, id)) == Int(level.doors[id].lock != door.lock)
      and others.count(added => makes_one_way(added, id))
        == Int(level.doors[id].is_one_way != door.is_one_way)
  } by {
    door_is_listed_as_before(additions, position, id)
  }
}

// An addition's key is never one of the designer's.
proof fn key_is_added(additions: [Addition], at: Int, level: Level, given: Level) {
  require lists_changes(additions, level, given) and 0 <= at < additions.size
  claim if additions[at].key is some(key) { given.keys.size <= key < level.keys.size }

  if additions[at].key is some(key) { counts_owners(additions, at, at, key) }
}

// They don't share a key, or make the same change to a door. So undoing one leaves the other whole.
spec fn are_apart(one: Addition, other: Addition) -> Bool {
  (one.key is none or one.key != other.key) and every id in one.doors {
    not (locks(one, id) and locks(other, id))
      and not (makes_one_way(one, id) and makes_one_way(other, id))
  }
}

proof fn share_nothing(additions: [Addition], one: Int, other: Int, level: Level, given: Level) {
  require lists_changes(additions, level, given)
  require 0 <= one < additions.size and 0 <= other < additions.size and one != other
  claim are_apart(additions[other], additions[one])

  if additions[one].key is some(key) { counts_owners(additions, one, other, key) }
}

proof fn counts_owners(additions: [Addition], one: Int, other: Int, key: Int) {
  require 0 <= one < additions.size and 0 <= other < additions.size
  claim if additions[one].key == key and additions[other].key == key {
    owners(additions, key) >= 1 + Int(one != other)
  }
}

// `was` is the id that the key had before it moved up.
proof fn key_is_listed_as_before(
  additions: [Addition],
  position: Int,
  key: Int,
  was: Int,
  before: Level,
  given: Level,
) {
  require lists_changes(additions, before, given) and 0 <= position < additions.size

  require was == if additions[position].key is some(gap) and key >= gap { key + 1 } else { key }
  claim owners(others_than(additions, position), key) == owners(additions, was)

  gone = additions[position]
  rest = additions[..position] + additions[position + 1..]
  prove every at, added in rest { (moved_up(added, gone).key == key) == (added.key == was) } by {
    share_nothing(additions, position, if at < position { at } else { at + 1 }, before, given)
  }

  counts_others(additions, position, added => added.key == key, added => added.key == was)
}

proof fn door_is_listed_as_before(additions: [Addition], position: Int, id: Int) {
  require 0 <= position < additions.size

  spec others = others_than(additions, position)
  claim others.count(added => locks(added, id))
    == additions.count(added => locks(added, id)) - Int(locks(additions[position], id))
  claim others.count(added => makes_one_way(added, id))
    == additions.count(added => makes_one_way(added, id))
      - Int(makes_one_way(additions[position], id))

  counts_others(additions, position, added => locks(added, id), added => locks(added, id))

  // Making a door one-way is counted just as locking it is, since neither looks at a key's id.
  counts_others(
    additions,
    position,
    added => makes_one_way(added, id),
    added => makes_one_way(added, id),
  )
}

proof fn counts_others(
  additions: [Addition],
  position: Int,
  passes: fn(Addition) -> Bool,
  passed: fn(Addition) -> Bool,
) {
  require 0 <= position < additions.size
  require every added in additions[..position] + additions[position + 1..] {
    passes(moved_up(added, additions[position])) == passed(added)
  }

  claim others_than(additions, position).count(passes)
    == additions.count(passed) - Int(passed(additions[position]))

  rest = additions[..position] + additions[position + 1..]
  gone = additions[position]
  count_same(rest, added => passes(moved_up(added, gone)), passed)
}

// With fewer locks and keys, no limit on placement can be broken.
pub proof fn one_fewer_keeps_placement(gone: Addition, level: Level, before: Level, given: Level) {
  require undoes_just(gone, level, before, given)
  require if gone.key is some(key) { key >= given.keys.size }
  claim every limits: Limits {
    if keeps_placement(before, given, limits) { keeps_placement(level, given, limits) }
  }
}
