// Takes one addition back out of a progression.

import ./changes {
  is_in_place, keeps_map, keeps_others, keeps_placement, lists_changes, others_than, undoes_just,
}
import ./levels { Level }
import ./limits { Limits }
import ./motifs { Addition }
import ./progressions { Progression }
import ./promises { blocks_no_door, seals_nothing_off }
import ./reasons { Reason, explain }

// Why an addition can't be taken out.
pub type RemovalError =
  // There's none at this position.
  | no_addition(Int)

  // Holds the level that would be left, which the reason's ids and moves are about. The reason is
  // never `adds_nothing` or `no_detour`.
  | breaks_rule(Reason, Level)

RemovalError is Shown {
  fn text(self) -> Text {
    match self {
      :no_addition(position) => "there's no addition at position {position}"
      :breaks_rule(reason, left) => "without that addition, {explain(reason, left)}"
    }
  }
}

pub fn take_out(progression: Progression, position: Int) -> Progression fails RemovalError {
  // It's refused only for a missing position, or a rule that what's left really would break.
  spec terms = progression.terms
  spec additions = progression.additions
  claim (fails :no_addition(_)) == (position < 0 or position >= additions.size)
  claim if fails :no_addition(given) { given == position }
  claim if fails :breaks_rule(reason, left) {
    undoes_just(additions[position], left, progression.level, terms.map)
      and terms.refuse(left, others_than(additions, position), reason)
  }

  claim if succeeds {
    undoes_just(additions[position], result.level, progression.level, terms.map)
      and result.additions == others_than(additions, position)
      and result.withdrawals == progression.withdrawals
      and result.terms == terms
      and result.meets_terms()
  }

  // Nothing of the designer's is lost, and nor is any other addition.
  claim if succeeds {
    keeps_map(result.level, terms.map)
      and seals_nothing_off(result.level, terms.map)
      and blocks_no_door(result.level, terms.map)
  }

  claim if succeeds {
    keeps_others(result.additions, result.level, additions, progression.level, position)
      and lists_changes(result.additions, result.level, terms.map)
  }

  claim if succeeds {
    every limits: Limits {
      if keeps_placement(progression.level, terms.map, limits) {
        keeps_placement(result.level, terms.map, limits)
      }
    }
  }

  gone = progression.additions.get(position) else fail :no_addition(position)
  level = level_without(progression.level, gone, progression.terms.map)
  others = additions_without(progression.additions, position)
  proof changes.one_fewer_is_listed(additions, position, level, progression.level, terms.map)
  prove every limits: Limits {
    if keeps_placement(progression.level, terms.map, limits) {
      keeps_placement(level, terms.map, limits)
    }
  } by {
    // With fewer locks and keys, no limit on placement can be broken.
    changes.one_fewer_keeps_placement(gone, level, progression.level, terms.map, limits)
  }

  progression.with_level(level, others) catch reason { fail :breaks_rule(reason, level) }
}

// Returns the level without the addition. The map says which way around a door's ends were.
fn level_without(level: Level, gone: Addition, map: Level) -> Level {
  proved require keeps_map(level, map) and is_in_place(gone, level)
  proved require if gone.motif == :one_way_loop { not map.doors[gone.doors[0]].is_one_way }
  claim undoes_just(gone, result, level, map)

  var left = copy level
  for door in gone.doors {
    if gone.motif == :one_way_loop {
      left.make_two_way(door, map.doors[door].from)
    } else {
      left.unlock_door(door)
    }
  }

  if gone.key is some(key) { left.remove_key(key) }
  left
}

// Returns the other additions, with the ids that their keys have once this one's key is gone.
fn additions_without(additions: [Addition], position: Size) -> List<Addition> {
  proved require position < additions.size
  claim result == others_than(additions, position)

  var others = copy additions
  gone = others.remove(position)
  for edit added in others {
    if gone.key is some(gap) and added.key is some(key) and key > gap { added.key = key - 1 }
  }

  others
}
