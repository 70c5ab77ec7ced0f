// Levels that several modules' tests share.

import ./levels { KeyKind, Level }

pub const brass = KeyKind { name: "brass" }
pub const coin = KeyKind { name: "coin", is_spent: true }

// Builds a level that starts at S and ends at G. "S-a" is a door, "a>G" is a one-way door, and
// "a-G:brass" is a locked one. "coin@a" is a key.
pub fn sketch(items: Str, kinds: [KeyKind] = [brass, coin]) -> Level {
  var places: List<Text> = ["S", "G"]
  for item in items.words() {
    (kind, place) = item.cut('@')
    for name in if place is some(it) { [it, it] } else { [kind[..1], kind[2..3]] } {
      places.push_unique(name)
    }
  }

  var level = Level.new(places, "S", "G", kinds)
  for item in items.words() {
    if item.cut('@') is (kind, some(place)) {
      level.add_key(kind, place)
    } else {
      level.add_door(item[..1], item[2..3], item[1] == '>', item.cut(':').1)
    }
  }

  level
}
