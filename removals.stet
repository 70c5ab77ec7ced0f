// Takes one addition back out of a progression.

import ./changes { is_in_place, keeps_map, others_than, undoes_just }
import ./levels { Level }
import ./motifs { Addition }
import ./progressions { Progression }
import ./reasons { Reason, explain }

// Why an addition can't be taken out.
pub type RemovalError =
  // There's none at this position.
  | no_addition(Int)

  // Holds the level that would be left, which the reason's ids and moves are about. The reason is
  // never `adds_nothing` or `no_detour`.
  | breaks_rule(Reason, Level)

RemovalError is Shown {
  fn text(self) -> Text {
    match self {
      :no_addition(position) => "there's no addition at position {position}"
      :breaks_rule(reason, left) => "without that addition, {explain(reason, left)}"
    }
  }
}

// Its claims are in detours.stet, where a caller reads them, and are proved from this body.
pub fn take_out(progression: Progression, position: Int) -> Progression fails RemovalError {
  gone = progression.additions.get(position) else fail :no_addition(position)
  level = level_without(progression.level, gone, progression.terms.map)
  others = additions_without(progression.additions, position)

  spec before = progression.level
  spec map = progression.terms.map
  proof changes.one_fewer_is_listed(progression.additions, position, level, before, map)
  proof changes.one_fewer_keeps_placement(gone, level, before, map)

  progression.with_level(level, others) catch reason { fail :breaks_rule(reason, level) }
}

// Returns the level without the addition. The map says which way around a door's ends were.
fn level_without(level: Level, gone: Addition, map: Level) -> Level {
  proved require keeps_map(level, map) and is_in_place(gone, level)
  proved require if gone.motif == :one_way_loop { not map.doors[gone.doors[0]].is_one_way }
  claim undoes_just(gone, result, level, map)

  var left = copy level
  for door in gone.doors {
    if gone.motif == :one_way_loop {
      left.make_two_way(door, map.doors[door].from)
    } else {
      left.unlock_door(door)
    }
  }

  if gone.key is some(key) { left.remove_key(key) }
  left
}

// Returns the other additions, with the ids that their keys have once this one's key is gone.
fn additions_without(additions: [Addition], position: Size) -> List<Addition> {
  proved require position < additions.size
  claim result == others_than(additions, position)

  var others = copy additions
  gone = others.remove(position)
  for edit added in others {
    if gone.key is some(gap) and added.key is some(key) and key > gap { added.key = key - 1 }
  }

  others
}
