// The order in which a designer wants kinds of key to be picked up.

import ./levels { KeyId, Level }
import ./play { Situation, fits }

// Returns a key that the player could pick up now, though its turn hasn't come.
pub fn find_early_key(level: Level, order: [Text], now: Situation) -> KeyId? {
  proved require fits(level, now)

  if now.place == level.goal { return none }

  for key, placed in level.keys {
    if placed.place != now.place or now.keys[key] != :lying { continue }
    for turn, kind in order {
      if kind == level.key_name(key) and order[..turn].any(it => is_awaited(level, it, now)) {
        return key
      }
    }
  }

  none
}

// Whether the level has keys of this kind, and they're all still lying where they were put.
fn is_awaited(level: Level, kind: Str, now: Situation) -> Bool {
  proved require fits(level, now)

  var has_key = false
  for key, state in now.keys {
    if level.key_name(key) != kind { continue }
    if state != :lying { return false }
    has_key = true
  }

  has_key
}
