# Reviews

## 2027-01-08, at 2091e42
**No bug found.** All of this was tried on the built server, over TCP:
- The seven cases of the ticket on repairs during a wash gave its states and counts.
- 486 generated vehicles were washed beside a separate model, with faults, repairs, moves and new scans at random ticks. Their edges fell on and beside the cells' middles, and many stood at the bay's limits. About 100,000 polls agreed on extensions, pressures, jets, faults, collisions and counts, and so did every map. Another 109 runs were given up, because a command's tick couldn't be told or a move came just after the wash had ended or stopped.
- Input at its limits and beyond, 64-bit numbers, CRLF, tabs, bytes that aren't UTF-8, a vehicle named `end`, one description inside another, a description or a `move` cut short, and a bad command among 20,000 good ones.
- The largest vehicle, whose slowest reply to a lone panel took 21 ms. It was also parked by one panel and sent away by another 200 times, and worked on by 60 panels at once. The server then held under 10 MB. A panel that stopped reading held up no other.
- A restart while jammed, which empties the bay and clears the fault, as NOTES.md says.

### For the owner to decide
Each of these is as README.md or NOTES.md says, but could catch out a panel. The van is the README's.
1. **A panel that waits quietly for a wash is cut off.** At the default speed the van takes 81 seconds. After `wash` and 60 silent seconds, the connection closed with no error line, and the wash went on. Only NOTES.md gives that limit.
2. **A fault that waits for a wash's last place is left for a longer vehicle.** With `fault left 2 jam at 8000`, the van's wash was `done` at `arch 8000` with the fault still waiting. The next vehicle, a bus 12,000 long, was `jammed` at 8000.
3. **A vehicle that's driven into a jammed brush has no `collision` line unless a fitting ends up there.** With `fault left 2 jam at 3000`, `move 0 -500` shows only as 28000 Pa on that brush, and only until the next move.

Earlier tickets settled these two, and they behave as settled: a mirror that a `move` carries right past a brush isn't reported, and a vehicle with unwashed walls across a gap reads `missed 0`.
