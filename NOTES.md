# Notes

## Rules that must always hold
They hold under any limits. They also hold of what's left when I take an addition out, by the map, budget and limits that I gave to growth.

1. I can always still reach the goal, wherever I've wandered and however I've spent my keys.
2. An addition that couldn't be verified within my budget isn't in the level that I get.
3. The walkthrough can be played as written, from the start to the goal. It never uses a key before collecting it or spends one twice, and the backtracking that's reported is what it really involves.
4. My map is still my map. No place, door, lock or key of mine is lost, and no place is sealed off. A door can be gone through, in at least one direction, exactly if it could be on my map.
5. No puzzle can be skipped, however long a way a player takes. Every way to the goal picks up each key that every way picked up on my map. It also picks up the key of every gate and nested key, and goes through one of its doors. A second growth treats the first one's locks and keys as my own, so those keys stay needed, but their doors may not.
6. Nothing that growth adds breaks a limit that I gave. No player can pick up keys out of my order, whatever way they take, and the walkthrough never backtracks more than I allowed.
7. A seed keeps its level. The same map, options, limits and random numbers give me the same level, on any machine and after any change to the package. With more additions, they give the same ones and then go on.
8. Taking an addition out undoes just what it did. Every other addition stays, and so do my own doors, locks and keys.
9. Growth never comes back empty-handed where a gate on a single door would fit, so long as I allow gates and ask for an addition and a try. A kept kind that my map already uses is never allowed. README.md says just which gates count.

## Other rules that a user would notice
- Two doors may join the same places, a door may lead back to its own place, and the start may be the goal.
- A spent key can be used on a door without going through it. A two-way door can be unlocked from either side, and a one-way door only from its entrance.
- A level is only safe if it survives a missed key, so it's also safe in a game that picks keys up automatically.
- What lies beyond the goal is never checked or used.
- Only a door without a lock is locked, and only a plain two-way door is made one-way. A one-way door may be locked later.
- With no kind left to use, only one-way loops are added.
- The last search takes the first door from the start that fits, and draws no random numbers. If several kinds fit there, then under a limit on locks or keys, the seed still decides which it takes.
- A door's or a place's own limit replaces the one that's given for all, even if it's looser. Each sort of limit is looked up separately.
- In an order, a key that nobody can get to still counts as being in the level.
- The limit on backtracking is about the one walkthrough that's returned. Another way that's as short may backtrack more, or less, so the order in which doors were added can decide whether a map is refused.
- Under any limit, if no try makes a detour, a key may go in any place that's allowed, even one that already has a key. With a limit on backtracking, it goes near enough to the route if it can.
- Withdrawals aren't renumbered when keys move up, since each is about a level that growth tried.
- Two progressions are equal only if they also came from the same map, budget, order and limit on backtracking, since those decide what can be taken out.
