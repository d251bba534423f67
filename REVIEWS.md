# Reviews

## 2027-01-08, at 2091e42
**No bug found.** All of this was tried on the built server, over TCP:
- The seven cases of the ticket on repairs during a wash gave its states and counts.
- 486 generated vehicles were washed beside a separate model, with faults, repairs, moves and new scans at random ticks. Their edges fell on and beside the cells' middles, and many stood at the bay's limits. About 100,000 polls agreed on extensions, pressures, jets, faults, collisions and counts, and so did every map. Another 109 runs were given up, because a command's tick couldn't be told or a move came just after the wash had ended or stopped.
- Input at its limits and beyond, 64-bit numbers, CRLF, tabs, bytes that aren't UTF-8, a vehicle named `end`, one description inside another, a description or a `move` cut short, and a bad command among 20,000 good ones.
- The largest vehicle, whose slowest reply to a lone panel took 21 ms. It was also parked by one panel and sent away by another 200 times, and worked on by 60 panels at once. The server then held under 10 MB. A panel that stopped reading held up no other.
- A restart while jammed, which empties the bay and clears the fault, as NOTES.md says.

### For the owner to decide
Each of these is as README.md or NOTES.md says, but could catch out a panel. The van is the README's.
1. **A panel that waits quietly for a wash is cut off.** At the default speed the van takes 81 seconds. After `wash` and 60 silent seconds, the connection closed with no error line, and the wash went on. Only NOTES.md gives that limit.
2. **A fault that waits for a wash's last place is left for a longer vehicle.** With `fault left 2 jam at 8000`, the van's wash was `done` at `arch 8000` with the fault still waiting. The next vehicle, a bus 12,000 long, was `jammed` at 8000.
3. **A vehicle that's driven into a jammed brush has no `collision` line unless a fitting ends up there.** With `fault left 2 jam at 3000`, `move 0 -500` shows only as 28000 Pa on that brush, and only until the next move.

Earlier tickets settled these two, and they behave as settled: a mirror that a `move` carries right past a brush isn't reported, and a vehicle with unwashed walls across a gap reads `missed 0`.

## 2027-01-08, second review, at b637b30
**No bug found.** This one looked where the first didn't, again on the built server:
- 2,819 generated vehicles were each washed six ways. The maps were the same when sections and bands were split and fittings repeated and shuffled, when the vehicle stood a multiple of 100 farther along, and when the wash was stopped and scanned again. A mirror image gave mirrored maps, and taking a fitting away never made a cell's mark worse.
- A sweeper, a bus and a flatbed, and extreme shapes: 1 mm each way, 2 mm wide, 50 mm high, a thin plate, and a body inside a hose's box.
- The real clock. README.md's example prints what it shows, and its van took 81.0 s at the default speed. A server that was suspended for 10 s during a wash woke up `jammed` at the waiting fault's place.
- Slow panels. One whose every packet ended in mid-request was still served after 75 s, and so was a 30 s description after 50 s of silence. A description that took over a minute was cut off, and parked nothing.
- Floods on one connection: 30,000 maps, 30,000 polls and 6,000 new scans of the largest vehicle, and 30,000 visits of the van. Every request was answered, another panel never waited over 11 ms, and the server held under 10 MB. With 900 panels at once it held 18 MB, and no more after 10,000 further connections.
- A `move` from a panel that hangs up or resets at once takes effect. It was lost when it was queued behind 200 maps that the panel never read, and so was never acknowledged.
- Bad options, a port in use, IPv6, and SIGTERM with half a request read.

### For the owner to decide
The first review's three are still open. These two also follow the documented rules:
1. **A plain vehicle with no fittings can have missed cells, on every wash.** The arch never slows for a brush that's still on its way out. A flatbed of `section 2000 400:0 3200:2500` and `section 5000 400:0 1000:2500` ends with `missed 104`, a strip 400 long across the open deck behind the cab. The map shows it truly.
2. **An empty line closes the connection.** `poll` with one newline too many gives `ok` and then `error bad_command`. Inside a description, an empty line refuses the vehicle.
