# detours
Grows a progression of locks and keys over a map of places, with one-way doors and spent keys, without letting a player become stranded. It's for adventure games, escape rooms and training exercises.

You give it a map, a start, a goal, some kinds of key and a random number generator. It adds one motif at a time, checks every situation that a player could then get into, and withdraws the addition if any of them is a dead end. You get back the placements, a shortest walkthrough, and how much that backtracks.

## Using it
Add the package with `stet add PATH/TO/THIS/FOLDER games/detours`.

```stet
import random
import games/detours { KeyKind, Level, Options }

fn main() {
  places: List<Text> = ["Hall", "Study", "Attic", "Cellar", "Garden", "Vault"]
  kinds = [KeyKind { name: "brass key" }, KeyKind { name: "coin", is_spent: true }]
  var map = Level.new(places, start: "Hall", goal: "Vault", kinds)
  map.add_door("Hall", "Study")
  map.add_door("Hall", "Cellar")
  map.add_door("Hall", "Garden")
  map.add_door("Study", "Attic")
  map.add_door("Attic", "Garden", is_one_way: true)
  map.add_door("Study", "Vault")

  var rng = random.new(7)
  progression = detours.grow(map, edit rng, Options { additions: 3 })

  level = progression.level
  for addition in progression.additions { Console.print(addition.describe(level)) }
  for line in progression.walkthrough.describe(level) { Console.print(line) }
  Console.print("Backtracking: {progression.walkthrough.backtracking}")
}
```

```text
gate: the coin in Attic opens Study - Vault
nested key: the coin in Cellar opens Hall - Study
nested key: the brass key in Garden opens Hall - Cellar
Go to Garden.
Pick up the brass key.
Go back to Hall.
Use the brass key to go to Cellar.
Pick up the coin.
Use the brass key to go back to Hall.
Spend the coin on the door to Study.
Go to Study.
Go to Attic.
Pick up the coin.
Go back to Study.
Spend the coin on the door to Vault.
Go to Vault.
Backtracking: 3
```

demo/main.stet does the same for a manor house. Build it with `stet build demo/main.stet -o tmp/demo`, and run `tmp/demo 5` with any seed.

| A Progression's | Holds |
|-|-|
| `level` | The placements, as `doors` (each with its `lock` and `is_one_way`) and `keys` (each with its `kind` and `place`). Ids are positions in the level's lists. |
| `walkthrough` | The `moves`, the `route` of places, and `backtracking`, which counts the walks into a place that was already visited. |
| `additions` | Each motif that was kept, with its doors and its key. **There may be fewer than you asked for,** if the map, the kinds or the budget ran out. |
| `withdrawals` | Each one that was tried and withdrawn, and why. |

| Motif | What it does |
|-|-|
| `:gate` | Locks the way to the goal, and hides the key before it. |
| `:nested_key` | Locks away a key that's needed, behind another. |
| `:locked_shortcut` | Locks a door on a loop, with the key on its far side. |
| `:one_way_loop` | Makes a door on a loop one-way, so the player has to go around. |

Every player has to pick up the key of each gate and nested key. An addition that would let one be skipped, whether its own or an earlier one, is withdrawn with the reason `:key_can_be_skipped`. A locked shortcut's key may be optional, and so may keys that you place yourself.

| Option | Default | Meaning |
|-|-|-|
| `additions` | 6 | How many motifs to add. |
| `motifs` | all | Which ones may be used. |
| `budget` | 100,000 | The most situations that one check may visit. A situation is a place, the state of each key, and which locks are open. |
| `tries` | 15 | How often each motif is tried, in each of two rounds, before growth stops. |

You can also place your own locks and keys, with `add_door(…, lock: "coin")` and `add_key("coin", "Attic")`, and grow from there. `detours.verify(level)` checks a level without changing it, and if a player can be stranded, it fails with the moves that do it. `grow` fails in the same way if the map that you give it isn't safe. To run a level in your game, use `first_situation`, `allowed_moves` and `try_move`.

A map of 30 places takes about 5 ms with the default options, and 100 places with 30 additions takes a few seconds.

## The rules of play
A key opens the locks of its kind. A kept key opens all of them, and a spent key opens one, which stays open. A player may walk past a key, or spend it on any lock that it fits, but can't drop it. Play ends at the goal. The guarantees below are for a game that follows these rules.

## What's proved
For every level that `grow` returns or `verify` accepts:
- The goal can be reached from every situation that a player can get into, however keys are spent.
- The level passes `verify` within the budget, so an addition that doesn't is never kept.
- The walkthrough can be played from the start, and ends at the goal.
- The walkthrough never uses a key before collecting it, or spends one twice.
- The route is where the walkthrough goes, and the backtracking is the number of its returns to a place.

In a level that `grow` returns, every way to the goal, however long, picks up each key that `additions` lists for a gate or a nested key.

When a level is refused as stranding, the moves that come with the refusal really do strand a player. `grow` fails only when `verify` refuses the level that it was given. `allowed_moves` and `try_move` follow the same rules as the proofs, which are in play.stet. The promises are defined in promises.stet.

## What's only tested
- That the rules in play.stet are the ones above, that the walkthrough is a shortest one, that a level is only called over budget when it is, and that a key is only called skippable when it is. These are compared with a separate plain model on thousands of levels.
- That your places, doors, locks and keys survive, that `additions` lists exactly what changed, and that a seed repeats its level.
- That each motif has the shape described, that growth finds additions at all, and the wording of `describe`.
- That calls end, and don't panic. A Situation or a Walkthrough has to be used with its own level, or the call may panic.

That no place is sealed off is checked on every addition, and tested.
