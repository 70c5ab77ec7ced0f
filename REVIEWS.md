# Reviews

## 2027-01-07, at c1e705e
**No bug found.**

### What I tried
All but the demo went through a caller in a new project.
- 60,000 drawn maps of 1 to 10 places, judged by a separate model in Python. They had one-way doors, twin doors, doors back to their own place, the designer's locks and keys, every sort of limit, and budgets from 0. All 49,000 growths, 38,000 removals and the refusals agreed with the model.
- 7,400 growths under limits built from an addition that's known to fit. The default tries missed three, and 1,000 tries missed none.
- Each position of the manor's first 1,000 seeds. 29% of those removals are refused, nearly all because a key could be skipped (the open question in NOTES.md).
- The README's examples, the demo's extreme seeds, empty, repeated and non-ASCII names, the start as the goal, extreme positions, and 2^56 additions.
- Times on grids and corridors of up to 300 places, with and without limits, with 26 kinds, and with up to 12 of the designer's keys. The slowest took 20 s.

### For the owner to decide
README.md and NOTES.md allow each of these, but each could hurt a user. Doors are two-way unless written `->`.
1. **A gate's door may never have to be opened.** On 31 of the manor's first 1,000 seeds, a player can finish without the doors of some gate or nested key, by spending its coin elsewhere. Seed 2's "gate: the coin in Porch opens Hall - Kitchen" is one. Should the door be needed too?
2. **With no limits, some additions are never found.** Take S - x, S - y, S - z, S -> A and A - G, from S to G, with one spent kind. Seeds 0 to 99 each give one addition, even with 5,000 tries. With `default_max_keys_in: 99`, which forbids nothing here, 90 of them give two, such as a coin in A that opens A - G. Mending this would change some seeds' levels.
3. **Removals can end where nothing more can come out.** Take places 0 to 9, from 0 to 9, three kinds (spent, kept, spent), and the doors 2 - 8, 6 - 9, 3 - 5, 3 - 4, 2 - 3, 0 - 1, 6 - 8, 3 - 6, 1 - 2, 5 - 7 and 7 - 3. Grow with seed 3, and take out positions 0, 1 and 1. All three that are left are then refused, even the nested key, which the README says to take out first. I saw this on one of 7,475 maps, and never on the manor. It bears on the open question, since two of those refusals are for rule 8.
4. **The order of the doors can decide whether a map is refused.** Take S - a, a - b, S - G and b - G, from S to G, with the last two locked by a kept key that lies in a. With `max_backtracking: 0`, `grow` fails, saying that the backtracking is already 1, though S, a, b, G is as short and has none. Add a - b first, and it succeeds. Should a tie go to the way that backtracks least?
5. **A second `grow` can make an earlier key optional, with no warning.** Growing the manor by three additions twice, each from a new generator with the same seed, did so on 21 of 1,000 seeds. Seed 47's coin in Attic is one.
6. **A situation from before a removal panics.** `allowed_moves` panics if it's given one after a key was taken out, as an editor with a game in progress might do. Should it fail instead?
7. **The sentences don't tell twin doors apart.** With S -> a and S - a both locked by a coin, the walkthrough said "Spend the coin on the door to a" and later "Go back to S". A reader who picks the one-way door can't follow that. The `moves` name the right door.
8. **A long map is slow.** Six additions on a corridor of 1,000 places took 65 s.
9. **A withdrawal's reason has no wording.** `"{withdrawal.reason}"` doesn't compile, so a caller has to word each case, though a `RemovalError` prints the same reasons.

## 2027-01-07, a second look, at 5cc3793
**No bug found.** The first gap below comes nearest.

### What I tried
I looked where the review above didn't, through a caller in a new project.
- 5,533 drawn maps of 11 to 40 places under tight limits, each with 20 seeds, where a full search in Python had found a safe lock and key. Growth added nothing on some seed of 68 of them, and on every seed of 20. That search took any one or two doors, so not all that it found are motifs.
- 12,333 drawn maps of 4 to 30 places, each grown with 0 to 6 additions. I played every walkthrough from its sentences alone. All reached the goal in the fewest moves, with the backtracking that was reported. More additions always began with the same additions and withdrawals.
- 300 seeds of growth and removal, built natively, as JavaScript and as WebAssembly. All three printed the same. `stet release` passes.
- Eight ways for a caller to forge a Level or a Progression, or change its fields. None compiles.
- No tries, no motifs, a motif listed twice, a budget at and just under what's needed, and a move with ids that the level lacks.
- Time and memory on hubs, combs, full grids and maps with a door between every two places, with only coins, up to 40 kept kinds, an order of 26 kinds, and many optional keys. None took over 130 MB. Gap 6 has the slow ones.

### For the owner to decide
README.md and NOTES.md allow each of these. Doors are two-way unless written `->`, coins are spent, and other kinds are kept. Counts are of seeds 0 to 99 unless it says otherwise.
1. **Limits can leave growth empty-handed where there's plainly room.** The ticket on limits said that they mustn't, but the README says that the search can miss an addition. Should these be mended?
   - Take a corridor from p1 to the goal p30, with a side room off p5, and with p19 -> p20 one-way. Brass is the only kind, and only p20 - p21 may be locked. 49 seeds, such as 0, add nothing. The rest put the brass in p20.
   - Take a corridor from p1 to the goal p10, with the designer's brass in p1 and its lock on p8 - p9, and the order brass, iron. 81 seeds, such as 0, add nothing. The rest add "the iron in p9 opens p9 - p10". With 1,000 tries, every seed finds this one and the one above.
   - Take S -> a, a - b, b - c, c - G, a - x and x - c, from S to G. S -> a may not be locked, and `max_backtracking` is 0. If brass may lie only in x, every seed adds a gate. If it may lie in S as well, none does, even with 5,000 tries.
2. **An added coin can open a door that the designer had left shut.** Take S - a, a - b, b - G and a - G, from S to G, with a - G locked by a coin and no coin on the map. Ask for one addition. On 36 seeds, such as 1, the walkthrough spends the new coin on a - G, and the route gets shorter, from S, a, b, G to S, a, G. Should what's out of reach stay so?
3. **A nested key can make the designer's own puzzle optional.** Take S - x, S - y, y - z and S - G, from S to G, with S - G locked by a coin that lies in x. Every seed adds "nested key: the coin in z opens S - x". The walkthrough then spends that coin on S - G, and never goes to x. Should a key that the designer's map needs stay needed?
4. **A nested key may guard no key, even if it's a kept one.** The manor's seed 103 ends with "nested key: the lantern in Cellar opens Orchard - Stables", but its walkthrough has every key before it uses the lantern. There are seven such in the manor's first 1,000 seeds. Should they be called gates?
5. **With only coins, an open map mostly gets one addition.** On a four-by-four grid with every door, from corner to corner, 140 of 200 seeds give one of the six that are asked for. 1,000 tries don't help.
6. **Optional keys are costly, even if they fit no lock.** With a gem in each of 13 places, the manor is refused as over the default budget. Growth took 19 s on an eight-by-eight grid with 10 gems. On 30 places that all join each other, and an exit, with 11 gems, it took 70 s or more.
