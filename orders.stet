// The order in which a designer wants kinds of key to be picked up.

part proofs/orders

import ./levels { KeyId, Level }
import ./play { Move, Situation, fits, is_allowed, opening }
import ./promises { after, breaks_order, can_play, is_of_kind, is_too_early }

// Returns a key that the player could pick up now, though its turn hasn't come.
pub fn find_early_key(level: Level, order: [Text], now: Situation) -> KeyId? {
  proved require fits(level, now)
  claim if result is some(key) {
    can_take_early(level, order, now, key)
  } else {
    is_in_order(level, order, now)
  }

  if now.place == level.goal { return none }

  for key, placed in level.keys {
    if placed.place != now.place or now.keys[key] != :lying { continue }
    for turn, kind in order {
      if kind == level.key_name(key) and order[..turn].any(it => is_awaited(level, it, now)) {
        return key
      }
    }
  }

  none
}

// Whether the level has keys of this kind, and they're all still lying where they were put.
fn is_awaited(level: Level, kind: Str, now: Situation) -> Bool {
  proved require fits(level, now)
  claim result == awaits(level, now, kind)

  var has_key = false
  for key, state in now.keys {
    if level.key_name(key) != kind { continue }
    if state != :lying { return false }
    has_key = true
  }

  has_key
}

// The promise is about the moves that a player has made. These say the same of a situation.

pub spec fn is_in_order(level: Level, order: [Text], now: Situation) -> Bool {
  every key in 0..level.keys.size { not can_take_early(level, order, now, key) }
}

pub spec fn can_take_early(level: Level, order: [Text], now: Situation, key: KeyId) -> Bool {
  is_allowed(level, now, :collect(key)) and any turn in 0..order.size {
    is_of_kind(level, key, order[turn])
      and any earlier in 0..turn { awaits(level, now, order[earlier]) }
  }
}

spec fn awaits(level: Level, now: Situation, kind: Str) -> Bool {
  (any key in 0..level.keys.size { is_of_kind(level, key, kind) })
    and every key in 0..level.keys.size {
      if is_of_kind(level, key, kind) { now.keys.get(key) == :lying }
    }
}
