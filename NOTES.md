# Notes

## Open questions about the spec
- Does "some allowed kind", for the gate that growth has to find, include a kept kind that the map already uses? For now it doesn't, since growth never adds a key or a lock of such a kind. So a map whose only kind is one of those gets no gate.

## Rules that must always hold
1. I can always still reach the goal, wherever I've wandered and however I've spent my keys.
2. An addition that couldn't be verified within my budget isn't in the level that I get.
3. The walkthrough can be played as written, from the start to the goal.
4. The walkthrough never uses a key before collecting it, and never spends one twice.
5. The backtracking that's reported is what the walkthrough really involves.
6. My map is still my map: no place, door, lock or key of mine is lost, no place is sealed off, and every door that a player could go through can still be gone through.
7. The same map, options, limits and random numbers give me the same level. With more additions, they give the same ones and then go on.
8. Nobody can reach the goal without picking up the key of every gate and nested key that was added, however long a way they take. A second growth treats those keys as my own, so rule 14 keeps them needed.
9. Nothing that growth adds breaks a limit that I gave, and the walkthrough never backtracks more than I allowed.
10. No player can pick up keys out of my order, whatever way they take.
11. Rules 1 to 8 hold under any limits.
12. Taking an addition out undoes just what it did. Every other addition stays, and so do my own doors, locks and keys.
13. Rules 1 to 11 still hold of what's left when I take an addition out, by the map, budget and limits that I gave to growth.
14. If every way to the goal on my map picks up one of my keys, every way picks up that same key, whatever is added or taken out.
15. A door that nobody could go through on my map, in either direction, stays so, whatever is added or taken out.
16. Nobody can reach the goal without going through a door of every gate and nested key, whatever is added or taken out. This is about one growth: a second one treats all locks as my own.
17. Growth never comes back empty-handed where a gate on a single door would fit, so long as I allow gates and ask for an addition and a try. README.md says just which gates count.

## Other rules that a user would notice
- A player may walk past a key, so a level is only safe if it survives a missed key. Such a level is also safe in a game that picks keys up automatically.
- Play ends at the goal, so what lies beyond it is never checked or used.
- The budget is the number of situations that one check may visit, so the same input gives the same level on any machine.
- A motif adds no places or doors. It only locks doors, makes them one-way and places keys.
- A map is refused and not repaired. The refusal is the first that applies of: a limit that doesn't fit the map, a map that can strand a player or is over the budget, one that breaks the order, and one whose walkthrough backtracks too much.
- Only a door without a lock is locked, and only a plain two-way door is made one-way. A one-way door may be locked later.
- A gate or a nested key on a map with loops locks every unlocked door into its region, all with the same kind, which each of those doors has to allow.
- A kept kind is used for one addition, and not at all if the given level uses it. A spent kind can be used any number of times.
- With no kind left to use, only one-way loops are added.
- An addition is withdrawn unless the walkthrough gets longer and collects every key added so far.
- An addition that makes the player walk farther is preferred. One whose key just lies on the way is kept only if no motif found better.
- The search for a gate on a single door only runs if every try at the first addition failed. It takes the first door from the start that fits, and uses no random numbers. What it turns down isn't listed in the withdrawals.
- A motif's name says what it was when it was added. Later additions may change how the player meets it, but never make the key or the doors of a gate or a nested key optional.
- A withdrawal gives one reason. A level that can't be verified, or that seals a place off, is reported as that even if a key could also be skipped. A key that could be skipped is reported next, then a blocked door, then a broken order, then too much backtracking, then a key that the map needed, then a shut door that could be opened, then doors that could be avoided, and last an addition that adds nothing or makes no detour.
- A spent key can be used on a door without going through it. A two-way door can be unlocked from either side, and a one-way door only from its entrance.
- Two doors may join the same places, a door may lead back to its own place, and the start may be the goal.
- Limits on placement bind only what growth adds. The designer's keys count toward each most, and if they reach or pass it, growth adds none there, which is no failure.
- No try is withdrawn for a limit on placement. Growth looks for the room that the limits leave, and if there's none, gives fewer additions.
- A door's or a place's own limit replaces the one that's given for all, even if it's looser. Each sort of limit is looked up separately.
- An entrance that's given once has to be an end of every door that it's for, which is each door with no one-way limit of its own.
- In an order, a key that's been spent counts as picked up, and a kind with no key in the level is passed over. A key that nobody can get to still counts as being in the level.
- The limit on backtracking is about the one walkthrough that's returned. Another way that's as short may backtrack more, or less.
- Under limits, if no try makes a detour, a key may go in any place that's allowed, even one that already has a key. With a limit on backtracking, it goes near enough to the route if it can.
- With no limits, a seed gives the level that it gave before there were limits, unless that broke one of rules 14 to 17 at some addition. Any limit may change what a seed gives, even one that the level would have kept.
- Taking an addition out fails if what's left would break a rule above. Nothing else is moved or taken out to mend it. The reason is the first that applies, in the same order as a withdrawal's.
- An addition stays in if taking it out would make a nested key's key optional.
- What's left needn't be a level that growth would have kept. The walkthrough may get longer or stay as long, and may skip a locked shortcut's key.
- When an addition is taken out, a place or a door only has to stay in reach if it was in reach on the designer's map.
- Withdrawals aren't renumbered when keys move up, since each is about a level that growth tried.
- Two progressions are equal only if they also came from the same map, budget, order and limit on backtracking, since those decide what can be taken out.
