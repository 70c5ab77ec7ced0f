# Reviews

## 2027-01-07, at c1e705e
**No bug found.**

### What I tried
All but the demo went through a caller in a new project.
- 60,000 drawn maps of 1 to 10 places, judged by a separate model in Python. They had one-way doors, twin doors, doors back to their own place, the designer's locks and keys, every sort of limit, and budgets from 0. All 49,000 growths, 38,000 removals and the refusals agreed with the model.
- 7,400 growths under limits built from an addition that's known to fit. The default tries missed three, and 1,000 tries missed none.
- Each position of the manor's first 1,000 seeds. 29% of those removals are refused, nearly all because a key could be skipped (the open question in NOTES.md).
- The README's examples, the demo's extreme seeds, empty, repeated and non-ASCII names, the start as the goal, extreme positions, and 2^56 additions.
- Times on grids and corridors of up to 300 places, with and without limits, with 26 kinds, and with up to 12 of the designer's keys. The slowest took 20 s.

### For the owner to decide
README.md and NOTES.md allow each of these, but each could hurt a user. Doors are two-way unless written `->`.
1. **A gate's door may never have to be opened.** On 31 of the manor's first 1,000 seeds, a player can finish without the doors of some gate or nested key, by spending its coin elsewhere. Seed 2's "gate: the coin in Porch opens Hall - Kitchen" is one. Should the door be needed too?
2. **With no limits, some additions are never found.** Take S - x, S - y, S - z, S -> A and A - G, from S to G, with one spent kind. Seeds 0 to 99 each give one addition, even with 5,000 tries. With `default_max_keys_in: 99`, which forbids nothing here, 90 of them give two, such as a coin in A that opens A - G. Mending this would change some seeds' levels.
3. **Removals can end where nothing more can come out.** Take places 0 to 9, from 0 to 9, three kinds (spent, kept, spent), and the doors 2 - 8, 6 - 9, 3 - 5, 3 - 4, 2 - 3, 0 - 1, 6 - 8, 3 - 6, 1 - 2, 5 - 7 and 7 - 3. Grow with seed 3, and take out positions 0, 1 and 1. All three that are left are then refused, even the nested key, which the README says to take out first. I saw this on one of 7,475 maps, and never on the manor. It bears on the open question, since two of those refusals are for rule 8.
4. **The order of the doors can decide whether a map is refused.** Take S - a, a - b, S - G and b - G, from S to G, with the last two locked by a kept key that lies in a. With `max_backtracking: 0`, `grow` fails, saying that the backtracking is already 1, though S, a, b, G is as short and has none. Add a - b first, and it succeeds. Should a tie go to the way that backtracks least?
5. **A second `grow` can make an earlier key optional, with no warning.** Growing the manor by three additions twice, each from a new generator with the same seed, did so on 21 of 1,000 seeds. Seed 47's coin in Attic is one.
6. **A situation from before a removal panics.** `allowed_moves` panics if it's given one after a key was taken out, as an editor with a game in progress might do. Should it fail instead?
7. **The sentences don't tell twin doors apart.** With S -> a and S - a both locked by a coin, the walkthrough said "Spend the coin on the door to a" and later "Go back to S". A reader who picks the one-way door can't follow that. The `moves` name the right door.
8. **A long map is slow.** Six additions on a corridor of 1,000 places took 65 s.
9. **A withdrawal's reason has no wording.** `"{withdrawal.reason}"` doesn't compile, so a caller has to word each case, though a `RemovalError` prints the same reasons.
