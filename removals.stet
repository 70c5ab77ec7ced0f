// Undoes one addition. What's left needn't be safe to play, since the caller verifies that.

import ./changes { is_in_place, keeps_map, others_than, undoes_just }
import ./growth { Reason }
import ./levels { Level }
import ./motifs { Addition }

// Why an addition can't be taken out.
pub type RemovalError =
  // There's none at this position.
  | no_addition(Int)

  // Holds the level that would be left, which the reason's ids and moves are about. The reason is
  // never `adds_nothing` or `no_detour`.
  | breaks_rule(Reason, Level)

RemovalError is Shown {
  fn text(self) -> Text {
    match self {
      :no_addition(position) => "there's no addition at position {position}"
      :breaks_rule(reason, left) => "without that addition, {explain(reason, left)}"
    }
  }
}

fn explain(reason: Reason, level: Level) -> Text {
  match reason {
    :unverified(why) => "{why}"
    :seals_off(place) => "nobody could get to {level.places[place]}"
    :key_can_be_skipped(key) | :map_key_can_be_skipped(key) => {
      "a player could skip the {level.key_name(key)} in {level.places[level.keys[key].place]}"
    }
    :blocks_door(door) => "nobody could go through {level.door_name(door)}"
    :breaks_order(_) => "a player could pick up a key too early"
    :backtracks_too_much(amount) => "the backtracking would be {amount}, over the limit"
    :opens_shut_door(door) => "a player could go through {level.door_name(door)}"
    :doors_can_be_avoided(doors) => {
      "a player could avoid {doors.map(door => level.door_name(door)).join(", ")}"
    }
    :adds_nothing | :no_detour => "the walkthrough would gain nothing"
  }
}

// Returns the level without the addition. The map says which way around a door's ends were.
pub fn level_without(level: Level, gone: Addition, map: Level) -> Level {
  proved require keeps_map(level, map) and is_in_place(gone, level)
  proved require if gone.motif == :one_way_loop { not map.doors[gone.doors[0]].is_one_way }
  claim undoes_just(gone, result, level, map)

  var left = copy level
  for door in gone.doors {
    if gone.motif == :one_way_loop {
      left.make_two_way(door, map.doors[door].from)
    } else {
      left.unlock_door(door)
    }
  }

  if gone.key is some(key) { left.remove_key(key) }
  left
}

// Returns the other additions, with the ids that their keys have once this one's key is gone.
pub fn additions_without(additions: [Addition], position: Size) -> List<Addition> {
  proved require position < additions.size
  claim result == others_than(additions, position)

  var others = copy additions
  gone = others.remove(position)
  for edit added in others {
    if gone.key is some(gap) and added.key is some(key) and key > gap { added.key = key - 1 }
  }

  others
}
