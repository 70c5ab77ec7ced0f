// Why a change to a level is refused.

import ./checks { Unverified }
import ./levels { DoorId, KeyId, Level, PlaceId }
import ./play { Move }

// Why an addition was withdrawn, or can't be taken out. It's the first of these that applies.
pub type Reason =
  | unverified(Unverified)
  | seals_off(PlaceId)

  // A player could reach the goal without this key, which belongs to a gate or a nested key. That
  // may be the addition itself, or an earlier one.
  | key_can_be_skipped(KeyId)

  // Nobody could go through this door any more, in either direction.
  | blocks_door(DoorId)

  // A player could pick up a key too early. These are the fewest moves that end by doing so.
  | breaks_order(List<Move>)

  // The walkthrough would have this much backtracking, which is over the limit.
  | backtracks_too_much(Size)

  // A player could reach the goal without this key of the designer's, which their map needed.
  | map_key_can_be_skipped(KeyId)

  // A player could go through this door, which nobody could on the designer's map.
  | opens_shut_door(DoorId)

  // A player could reach the goal without going through any of these, which are all the doors of a
  // gate or a nested key. That may be the addition itself, or an earlier one.
  | doors_can_be_avoided(List<DoorId>)

  // The walkthrough gets no longer, or skips the key of this or an earlier locked shortcut.
  | adds_nothing

  // Its key is just picked up on the way, which is only accepted if no motif could make a detour.
  | no_detour

// Words the reason. The level has to be the one that it's about.
pub fn explain(reason: Reason, level: Level) -> Text {
  match reason {
    :unverified(why) => "{why}"
    :seals_off(place) => "nobody could get to {level.places[place]}"
    :key_can_be_skipped(key) | :map_key_can_be_skipped(key) => {
      "a player could skip the {level.key_name(key)} in {level.places[level.keys[key].place]}"
    }
    :blocks_door(door) => "nobody could go through {level.door_name(door)}"
    :breaks_order(_) => "a player could pick up a key too early"
    :backtracks_too_much(amount) => "the backtracking would be {amount}, over the limit"
    :opens_shut_door(door) => "a player could go through {level.door_name(door)}"
    :doors_can_be_avoided(doors) => {
      "a player could avoid {doors.map(door => level.door_name(door)).join(", ")}"
    }
    :adds_nothing | :no_detour => "the walkthrough would gain nothing"
  }
}
