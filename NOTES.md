# Notes

## Open questions about the spec
- Should a second `grow`, on a level that's already grown, keep the first one's gates and nested keys needed? For now it doesn't: a Level doesn't say which keys were added, so rule 8 is about the additions of one call. On a four-by-four grid, three additions and then three more let an earlier key be skipped for 5 of 400 seeds. The alternative is a new call that goes on from a Progression.

## Rules that must always hold
1. I can always still reach the goal, wherever I've wandered and however I've spent my keys.
2. An addition that couldn't be verified within my budget isn't in the level that I get.
3. The walkthrough can be played as written, from the start to the goal.
4. The walkthrough never uses a key before collecting it, and never spends one twice.
5. The backtracking that's reported is what the walkthrough really involves.
6. My map is still my map: no place, door, lock or key of mine is lost, no place is sealed off, and every door that a player could go through can still be gone through.
7. The same map, options and random numbers give me the same level.
8. Nobody can reach the goal without picking up the key of every gate and nested key that was added, however long a way they take.

## Other rules that a user would notice
- A player may walk past a key, so a level is only safe if it survives a missed key. Such a level is also safe in a game that picks keys up automatically.
- Play ends at the goal, so what lies beyond it is never checked or used.
- The budget is the number of situations that one check may visit, so the same input gives the same level on any machine.
- A motif adds no places or doors. It only locks doors, makes them one-way and places keys.
- A map that can already strand a player, or is already over the budget, is refused and not repaired.
- Only a door without a lock is locked, and only a plain two-way door is made one-way. A one-way door may be locked later.
- A gate or a nested key on a map with loops locks every unlocked door into its region, all with the same kind.
- A kept kind is used for one addition, and not at all if the given level uses it. A spent kind can be used any number of times.
- With no kind left to use, only one-way loops are added.
- An addition is withdrawn unless the walkthrough gets longer and collects every key added so far.
- An addition that makes the player walk farther is preferred. One whose key just lies on the way is kept only if no motif found better.
- A motif's name says what it was when it was added. Later additions may change how the player meets it, but never make the key of a gate or a nested key optional.
- A withdrawal gives one reason. A level that can't be verified, or that seals a place off, is reported as that even if a key could also be skipped. A key that could be skipped is reported before a blocked door, and that before an addition that adds nothing or makes no detour.
- A spent key can be used on a door without going through it. A two-way door can be unlocked from either side, and a one-way door only from its entrance.
- Two doors may join the same places, a door may lead back to its own place, and the start may be the goal.
