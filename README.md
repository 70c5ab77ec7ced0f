# detours
This package adds locks, keys and one-way doors to a map of places, and never lets a player become stranded. It's for adventure games, escape rooms and training exercises that need obstacles to open in an interesting order.

You give it a small map, a start, a goal, some kinds of key and a random number generator. It tries one addition at a time, checks every situation that a player could then get into, and withdraws the addition if any of them is a dead end. You get back the level, a shortest walkthrough, and how much that backtracks.

## Growing a level
Add the package to your project with `stet add PATH/TO/THIS/FOLDER games/detours`. This program then grows three additions on a map of six places, and prints the lines below it.

```stet
import random
import games/detours { KeyKind, Level, Options }

fn main() {
  places: List<Text> = ["Hall", "Study", "Attic", "Cellar", "Garden", "Vault"]
  kinds = [KeyKind { name: "brass key" }, KeyKind { name: "coin", is_spent: true }]
  var map = Level.new(places, start: "Hall", goal: "Vault", kinds)
  map.add_door("Hall", "Study")
  map.add_door("Hall", "Cellar")
  map.add_door("Hall", "Garden")
  map.add_door("Study", "Attic")
  map.add_door("Attic", "Garden", is_one_way: true)
  map.add_door("Study", "Vault")

  var rng = random.new(7)
  progression = detours.grow(map, edit rng, Options { additions: 3 })

  level = progression.level
  for addition in progression.additions { Console.print(addition.describe(level)) }
  for line in progression.walkthrough.describe(level) { Console.print(line) }
  Console.print("Backtracking: {progression.walkthrough.backtracking}")
}
```

```text
gate: the coin in Attic opens Study - Vault
nested key: the coin in Cellar opens Hall - Study
nested key: the brass key in Garden opens Hall - Cellar
Go to Garden.
Pick up the brass key.
Go back to Hall.
Use the brass key to go to Cellar.
Pick up the coin.
Use the brass key to go back to Hall.
Spend the coin on the door to Study.
Go to Study.
Go to Attic.
Pick up the coin.
Go back to Study.
Spend the coin on the door to Vault.
Go to Vault.
Backtracking: 3
```

The same map, options and seed always give the same level. For a larger example, demo/main.stet grows a manor house. Build it with `stet build demo/main.stet -o tmp/demo`, and run `tmp/demo 5` with any seed.

### Options
| Option | Default | Meaning |
|-|-|-|
| `additions` | 6 | How many additions to make. |
| `motifs` | all | Which sorts of addition may be made. They're listed below. |
| `budget` | 100,000 | The most situations that a level may have. A situation is a place, the state of each key, and which locks are open. |
| `tries` | 15 | How often each motif is tried for an addition, in each of two rounds, before growth stops. |
| `limits` | none | What growth mustn't do. See "Setting limits". |

### What you get
`grow` returns a Progression, which has these fields.

| Field | Holds |
|-|-|
| `level` | Your map with all that was added. It has `doors`, each with its `lock` and `is_one_way`, and `keys`, each with its `kind` and `place`. Ids are positions in the level's lists. |
| `walkthrough` | The `moves`, the `route` of places, and `backtracking`, which counts the walks into a place that was already visited. |
| `additions` | Each addition that was kept, with its motif, its doors and its key. |
| `withdrawals` | Each addition that was made and then withdrawn, with its motif and its reason. |
| `situation_count` | How many situations a player can get into. |

**There may be fewer additions than you asked for.** The map, the kinds, the limits or the budget may have run out, or more `tries` may find another.

The walkthrough's `describe` gives a sentence for each move. Where more than one door joins the same two places, in either direction, a sentence that goes through or unlocks one ends with its id, as in "Go to a (door 1)."

### The rules of play
A key opens the locks of its kind. A kept key opens all of them, and a spent key opens one, which stays open. A player may walk past a key, or spend it on any lock that it fits, but can't drop it. Play ends at the goal. All that this page promises is for a game that follows these rules. Your game can run a level by them with `first_situation`, `allowed_moves` and `try_move`.

### The motifs
| Motif | What it does |
|-|-|
| `:gate` | Locks every unlocked door into a region around the goal, and hides the key before those doors. |
| `:nested_key` | Does the same around a key that the walkthrough collects. |
| `:locked_shortcut` | Locks a door that the walkthrough went through and that has a way around it, with the key nearer its far side. |
| `:one_way_loop` | Makes such a door one-way, against one of the walkthrough's walks. |

The table says what a motif is when it's added, and "before", "around" and "nearer" take no account of locks. No motif adds a place or a door. Growth uses a spent kind as often as it needs to. It uses a kept kind only once, and never if your map already has a key or a lock of that kind.

Every player has to pick up the key of each gate and nested key, and go through one of its doors. A locked shortcut may be optional, though the walkthrough always picks up its key. If that's a kept key, the walkthrough goes through the shortcut, but it may use a spent key on another lock.

### Your own locks and keys
You can place your own with `add_door(…, lock: "coin")` and `add_key("coin", "Attic")`, and grow from there. `detours.verify(level)` checks a level without changing it. If a player can be stranded, it fails with the moves that do it, and it also fails if the level is over the budget. `grow` refuses such a map in the same way, and doesn't try to mend it.

**A second `grow` doesn't know the first one's additions.** If you pass it a grown level, it treats all the locks and keys as yours. An earlier gate's or nested key's key stays needed, but a player may become able to avoid its doors. To keep those needed too, start again from your map with the same seed and limits and more `additions`, which gives the same ones and then goes on.

## Why an addition is withdrawn
A withdrawal's reason is the first of these that applies to the level as it would have been. Several of them come up because a spent key fits any lock of its kind, so that a new one could undo an older puzzle.

| Reason | When |
|-|-|
| `:unverified(why)` | A player could be stranded, or the level would be over the budget. |
| `:seals_off(place)` | Nobody could get to a place that a player can get to on your map. |
| `:key_can_be_skipped(key)` | A player could reach the goal without the key of a gate or a nested key, whether this one or an earlier one. |
| `:blocks_door(door)` | Nobody could go through a door, in either direction, that a player can go through on your map. |
| `:breaks_order(moves)` | A player could pick up a key out of the `order` in your limits. |
| `:backtracks_too_much(amount)` | The walkthrough would backtrack more than your limits allow. |
| `:map_key_can_be_skipped(key)` | A player could reach the goal without a key that every way to the goal picks up on your map. |
| `:opens_shut_door(door)` | A player could go through a door that nobody can go through on your map. |
| `:doors_can_be_avoided(doors)` | A player could reach the goal without going through any door of a gate or a nested key, whether this one or an earlier one. |
| `:adds_nothing` | The walkthrough would have no more moves than before, or would skip the key of a locked shortcut. |
| `:no_detour` | The walkthrough's route would be no longer. Only the first round of tries asks for this, so a detour is preferred but not required. |

A try that finds no room for its motif isn't listed as a withdrawal.

### The last search
**Growth doesn't come back empty-handed where a gate on one door would fit.** If both rounds of tries at the first addition fail, a last search looks for such a gate. The gates that it turns down aren't listed as withdrawals.

Take an unlocked door without which there's no way from the start to the goal, taking no account of locks. If locking just that door as a gate, with some allowed kind and its key in some allowed place before it, would pass every check, then you get at least one addition. A kept kind that your map already uses is never allowed. This holds for every seed, with or without limits, so long as gates are allowed and you ask for at least one addition and one try. Other additions can still be missed, even a second gate like that.

## Setting limits
Limits say what growth mustn't do. This program uses most of them.

```stet
import random
import games/detours { KeyKind, Level, Limits, Options }

fn main() {
  places: List<Text> = ["Hall", "Study", "Attic", "Cellar", "Shed", "Vault", "Street"]
  kinds = [
    KeyKind { name: "crowbar" },
    KeyKind { name: "lantern" },
    KeyKind { name: "coin", is_spent: true },
  ]

  var map = Level.new(places, start: "Hall", goal: "Street", kinds)
  for place in ["Study", "Cellar", "Shed"] { map.add_door("Hall", place) }
  map.add_door("Study", "Attic")
  map.add_door("Study", "Vault")
  map.add_door("Vault", "Street")

  var limits = Limits { order: ["crowbar", "lantern"], max_backtracking: 6 }

  // The exit can't be locked, and the lantern only suits the dark door.
  limits.default_lock_kinds = ["crowbar", "coin"]
  for door in map.doors_between("Vault", "Street") { limits.lock_kinds[door] = [] }
  for door in map.doors_between("Hall", "Cellar") { limits.lock_kinds[door] = ["lantern"] }

  limits.key_places["crowbar"] = ["Shed"]
  limits.default_max_keys_in = 1
  limits.max_keys_in["Hall"] = 0
  limits.max_keys_of["coin"] = 1

  var rng = random.new(3)
  progression = detours.grow(map, edit rng, Options { limits })

  for addition in progression.additions { Console.print(addition.describe(progression.level)) }
  Console.print("Backtracking: {progression.walkthrough.backtracking}")
}
```

```text
gate: the coin in Cellar opens Study - Vault
nested key: the lantern in Attic opens Hall - Cellar
gate: the crowbar in Shed opens Hall - Study
Backtracking: 5
```

Each limit is optional. Places and kinds go by name, and doors by id. `doors_between` returns the ids of the doors between two places, in the order that you added them, and fails if there are none.

| Limit | For | Says | For all that have none of their own |
|-|-|-|-|
| `lock_kinds` | a door | The kinds that growth may lock it with, which may be none. | `default_lock_kinds` |
| `one_way` | a door | How it may be made one-way: `:either_way`, `:entered_from("Tower")` or `:not_at_all`. | `default_one_way` |
| `key_places` | a kind | The places where growth may put its keys. | |
| `max_keys_in` | a place | The most keys that it may hold. | `default_max_keys_in` |
| `max_keys_of` | a kind | The most keys of it that the level may hold. | |
| `order` | play | No player can pick up a key of a listed kind until they've picked up a key of each kind before it. | |
| `max_backtracking` | play | The most backtracking that the walkthrough may have. | |

**The limits on placement bind only what growth adds.** Your own locks and keys stay. Your keys count toward each most, and if they reach or pass it, growth adds none there. A gate or a nested key locks all its doors with one kind, so each of them has to allow that kind. Growth looks for the room that these limits leave, and never withdraws a try for one.

In an order, your own keys count like any others, a spent key counts as picked up, and a kind with no key in the level is passed over. So an order doesn't make growth use a kind. An addition that would break a limit on play is withdrawn.

Limits that leave no room just give fewer additions. Growth never takes one back, so an early addition can use up the room for later ones. The example gets three on only a few seeds, and with tight limits it pays to try several. Setting a limit may change the level that a seed gives, even if the limit forbids nothing.

`grow` refuses to start with the first of these that applies:

| Failure | When |
|-|-|
| `LimitError`: `:unknown_place`, `:unknown_kind`, `:unknown_door`, `:not_an_end` or `:listed_twice` | A limit names something that the map lacks, or an entrance that isn't an end of its door, or the order lists a kind twice. An entrance in `default_one_way` has to be an end of every door that it's for. |
| `Unverified` | The map is unsafe or over the budget. |
| `LimitError`: `:breaks_order` | The map already breaks the order. It holds a shortest list of moves that ends by picking up a key too early. |
| `LimitError`: `:backtracks_too_much` | The map's walkthrough already backtracks too much. It holds the amount. |

## Taking an addition out
If you like a level but for one obstacle, give `take_out` its position in `additions`, counting from 0. Add this to the end of the first example's `main`:

```stet
  easier = detours.take_out(progression, 0)
  for addition in easier.additions { Console.print(addition.describe(easier.level)) }
  Console.print("Backtracking: {easier.walkthrough.backtracking}")

  _ = detours.take_out(progression, 1) catch e { Console.print("Kept, because {e}") }
```

```text
nested key: the coin in Cellar opens Hall - Study
nested key: the brass key in Garden opens Hall - Cellar
Backtracking: 2
Kept, because without that addition, a player could skip the brass key in Garden
```

The addition's key goes, and later keys move up to close the gap. The doors that it locked are unlocked, and a door that it made one-way is two-way again, with its ends as you gave them. Everything else stays, and no random numbers are used. You get a new Progression, with the walkthrough and the count of situations of the level that's left, and the same withdrawals. You can take another addition out of that. The one that you passed in never changes.

**Some additions can't be taken out, because others rely on them.** What's left is checked against the map, budget and limits that you gave to `grow`. The commonest refusal is the one above: the brass key only guards the coin in Cellar, so without that coin nobody would need it. Take the nested key out first. You can always take additions out from the last to the first, if you haven't taken out any other.

| `RemovalError` | When |
|-|-|
| `:no_addition(position)` | There's none at that position. |
| `:breaks_rule(reason, level)` | One of the reasons for a withdrawal applies to what's left, other than `:adds_nothing` and `:no_detour`. The reason's ids and moves are about `level`, which is what would have been left. |

What's left needn't be a level that growth would have made. Its walkthrough may be no shorter, and may skip a locked shortcut's key.

## How long it takes
The package is meant for small maps. The time depends a great deal on the seed, and grows quickly with the number of keys. These times were measured on grids like the one in test/large.stet, which has two spent kinds and six kept ones. A smaller `budget` or fewer `tries` cuts the work.

| Places | Additions asked for | Seeds | Typical | Range |
|-|-|-|-|-|
| 30 | 6 | 200 | 3 ms | 0.5 to 18 ms |
| 100 | 12 | 10 | 0.5 s | 0.1 to 6 s |
| 100 | 30 | 10 | 10 s | 2 to 56 s |

Long maps are slow too. Six additions take about 5 s on a corridor of 300 places, and well over a minute on one of 1,000, whatever the budget.

**Optional keys cost time and budget too,** even if they open nothing. A player may or may not have picked each one up, which can double the situations. Growing the manor takes about 1 ms, but 0.2 s with eight such keys and 4 s with twelve. With thirteen, it's over the default budget before anything is added.

**The last search can be slow on a map that has locks of its own and no room for more.** It may verify a great many gates, and fewer `tries` don't shorten it. Take a corridor of 100 places with ten coin locks spread along it, a coin just before each, and a spare coin at the start. Growth takes about 10 s to add nothing there, nearly all of it in the last search. With 300 places and four such locks, it takes about 17 s.

## What's proved
The compiler proves these for every input.

For every level that `grow` or `take_out` returns, or `verify` accepts:
- The goal can be reached from every situation that a player can get into, however keys are spent.
- `situation_count` is exactly how many situations a player can get into, and is within the budget. So an addition that goes over the budget is never kept.
- The walkthrough can be played from the start, and ends at the goal. No way to the goal has fewer moves, where picking up a key and spending one are moves too.
- The walkthrough never uses a key before collecting it, or spends one twice.
- The route is where the walkthrough goes, and the backtracking is the number of its returns to a place.

For every level that `grow` or `take_out` returns, by the map, options and limits that you gave to `grow`:
- Your map is still your map. It has the same places, start, goal and kinds, and all your keys where you put them. Each door joins the same places, a door that you locked is unchanged, and one that you made one-way still leads the same way.
- No place is sealed off. Every place that could be reached from the start of your map still can be.
- No door is blocked. If some player could go through a door of your map, some player still can, in at least one direction.
- A door that nobody could go through on your map stays shut.
- If every way to the goal on your map picks up one of your keys, every way still picks up that key.
- `additions` lists exactly what changed. Each new key, new lock and newly one-way door belongs to just one addition, and an addition lists nothing that didn't change. A one-way loop has one door and no key, and any other motif has a key that fits each of its doors.
- There are no more additions than you asked for, and only of the motifs that you allowed.
- Every way to the goal, however long, picks up the key of each gate and nested key in `additions`, and goes through at least one of its doors. In what `grow` returns, the walkthrough picks up a locked shortcut's key too.
- Each new lock, newly one-way door and new key is within your limits on placement. No added key puts its place over `max_keys_in` or its kind over `max_keys_of`, counting your own keys.
- No player can pick up a key out of your order, whatever way they take.
- The walkthrough backtracks no more than you allowed.

About the calls:
- `verify`, and `grow` with no limits, accept a level exactly when it strands nobody and has no more situations than the budget. A level that they call over budget really is. The moves that come with their refusal really do strand a player, and no fewer would.
- With limits, `grow` gives each of its four refusals exactly when that's the first that applies, and otherwise succeeds. The moves that come with a broken order really do break it, and no fewer would. The amount of backtracking is that of `verify`'s walkthrough.
- `take_out` undoes just the one addition, as described above. Each other one stays in its order, with its motif, its doors and a key of the same kind in the same place. The walkthrough and the count of situations are `verify`'s for what's left, and the withdrawals are unchanged.
- `take_out` fails only if there's no addition at the position, or if what's left really would break a rule. Its reason is the first in the table of reasons that applies.
- `verify`'s `can_visit` marks exactly the places that a player can get to.
- `verify`, `grow` and `take_out` always end. Short of running out of memory, they never panic, except that one step of `grow` is only tested: `hiding_place`, which picks the place for a gate's or a nested key's key.
- `Level.new`, `add_door` and `add_key` record just what you gave them. The last two fail only for an unknown name, and then change nothing. `doors_between` returns just the doors that join its two places, and fails only if there are none.
- `first_situation`, `allowed_moves` and `try_move` follow the same rules as the proofs.

The compiler also checks that `grow` and `take_out` use no clock, file or other source of chance, so their results depend on their arguments alone.

The claims are in detours.stet, progressions.stet and levels.stet. For the definitions that they use, play.stet has the rules of play, and promises.stet and walkthroughs.stet have the promises. changes.stet says what growth may change and how that's undone. terms.stet has the rules that growth and `take_out` share, in their order. The lemmas are in proofs/, and you needn't read them to know what's promised.

## What's only tested
These are tested, and not proved:
- That the rules in play.stet are the ones above. They're compared with a separate plain model on thousands of levels.
- That growth isn't empty-handed where a gate on one door would fit. It's compared with a model that tries every door, kind and place, on thousands of drawn maps, limits and budgets. The proofs would allow it to add nothing.
- That growth finds other additions. Under limits it's tested on maps that have room for just one, and on the manor. The tries are random, and can miss an addition that exists, on some maps however many there are.
- That a seed keeps its level from one version of the package to the next. The tests pin all that the manor's first 1,000 seeds give, and 2,000 drawn maps under drawn limits. That asking for more additions gives the same ones first is tested on drawn maps.
- That taking out the last addition works, and gives what the seed does with one fewer. This is tested all the way down on 200 of the manor's seeds.
- What an `:unverified` reason holds, in a withdrawal or from `take_out`: whether the level strands a player or is over the budget, and the moves or the budget that it gives.
- Which mistake a refusal reports, and which name or door it blames, when a limit doesn't fit the map.
- That each motif has the shape in the table, that a kept kind is used only once, and that a kept key's door is gone through. These are checked after each addition on about a thousand drawn levels.
- That `withdrawals` records each withdrawal, and that an addition is rightly said to add nothing or to make no detour. The other reasons come from the same proved check as `take_out`'s.
- That the sentences from `describe`, and the failures' messages, name the right places, keys and doors. The proofs are about the moves and ids.
- That `hiding_place` doesn't panic, that `Level.new` refuses just the names that it should, and that `doors_between` gives doors in the order that you added them.

## What's checked at run time
A Situation, a Walkthrough or an Addition has to be used with its own level. `allowed_moves` and `try_move` panic if a situation has the wrong number of keys or doors, or a place that the level lacks. Any other mix-up may panic or give a wrong answer.
