# Fleet Wash Gantry

This program simulates a town depot's vehicle wash, so that you can test the depot's control panel without the real machine. The panel connects to it over TCP. You describe a vehicle and order a wash. The arch scans the vehicle, steers 24 brushes around its mirrors, beacons and hoses, and uses water jets where a brush can't go. A poll shows what the machine is doing, and a map shows what was left unwashed. You can also move the vehicle in mid-wash, jam a brush or clog a jet, to see how the panel copes.

## Washing a van

Build the server and start it:

    stet build
    tmp/main --listen 127.0.0.1:9000 --speed 100

`--speed` runs the gantry 1 to 1000 times faster than real time. At the default of 1, the van below takes 81 seconds. In another terminal, run this with bash. It parks the van, washes it, and prints the top of the map of its left side.

```bash
exec 3<>/dev/tcp/127.0.0.1/9000
cat >&3 <<'END'
vehicle van-7
section 1000 300:0 1100:1800
section 4000 300:0 2000:1900
fitting mirror 1100..1200 -1200..-950 1300..1600
fitting beacon 2500..2700 -100..100 2000..2200
end
wash
END
sleep 2
echo 'map left' >&3
head -n 15 <&3
```

It prints:

```
ok
ok
map left 50 20
..........~~~~~~~#################################
..........~~~~~~~#################################
..........~~~~~~~#################################
..........~~~~~~~#################################
..........~X~~~~~#################################
..........~X~~~~~#################################
..........~X~~~~~#################################
..........~~~~~~~#################################
..........~~~~~~~#################################
######~~~~~~~~~~~#################################
##################################################
##################################################
```

`#` is brushed, `~` is jetted, `X` is missed (here, behind the mirror), and `.` has no surface.

## The limits on a vehicle and the bay

Lengths are whole millimeters: x runs back from the vehicle's nose, y to the right of its center line, and z up from the floor.

- A body may be 25,000 long, 3000 wide and 4500 high. A fitting has to lie within x -1000..26000, y -1900..1900 and z 0..4700.
- A description may have 250 sections of 45 bands each, and 100 fittings. A name is 1 to 64 letters, digits, hyphens or underscores.
- The bay holds one vehicle. To be scanned or washed, it has to stand within 500 of the bay's mark lengthwise and 300 sideways, or the answer is `error out_of_bay`.
- `move` takes up to 1,000,000 either way, and anything more is a bad command.

## The protocol

Requests are lines of text. A reply is any lines of data, and then `ok` or `error CODE`. There is one bay, which all connections share, and any panel may give any order, even to move a vehicle that another is washing.

| Request | What it does | Errors |
|-|-|-|
| `vehicle NAME`, a description, `end` | Parks a vehicle on the bay's mark | `bad_vehicle line N: WHY`, `occupied` |
| `wash` | Scans the vehicle and washes it, with a fresh map | `jammed`, `busy`, `stopped`, `out_of_bay` |
| `move X Y` | Moves the vehicle to X behind the mark and Y to its right. That stops any scan or wash | |
| `scan` | Restarts a stopped wash with a new scan, once the brushes are in. The map is kept | `jammed`, `not_stopped`, `busy`, `out_of_bay` |
| `leave` | Empties the bay, if the machine is at rest | `jammed`, `busy` |
| `fault BANK SLOT KIND`, with or without `at X` | Jams a brush or clogs its jet, now or when a wash gets to X | |
| `repair BANK SLOT` | Clears that brush's faults, struck or waiting, even during a scan or a wash | |
| `poll` | Reports the state, the brushes, the faults and the count of cells | |
| `map FACE` | Draws the `left`, `right`, `top`, `front` or `rear` | |

Where several of a request's errors apply, it gives the first. In an empty bay, all but `vehicle`, `fault`, `repair` and `poll` give `no_vehicle`. After `bad_command`, `too_long`, `timeout` or `server_full`, the connection closes.

**A blank line** has nothing but spaces and tabs, whether it ends in LF or CRLF. Between requests it gets no reply, and isn't the start of one. In a description it's passed over, but counts in the line number of a `bad_vehicle`, and toward the 350 lines that may come between `vehicle` and `end`. More than that is `too_long`, and so is any line of over 1024 bytes.

**Time limits** are in real minutes, at any `--speed`. A connection that runs over one gets `error timeout` and is closed, and any wash goes on. A server that shuts down doesn't send that.
- A connection may be silent between requests for ten minutes, which outlasts any wash. A new one has as long for its first request to begin, and the ten minutes start again from a blank line.
- One request, even a whole description, has a minute to arrive, from its first byte. One that takes longer does nothing. Any line that has begun has that minute to end, even if it would have been blank.
- A full server turns a newcomer away with `error server_full`. It never closes a quiet connection to make room.

**A description** has two kinds of line. One bad line refuses all of it, and the error counts the `vehicle` line as line 1.
- `section LENGTH HEIGHT:WIDTH …` adds a row of the grid behind the last one. Each pair is a band, which gives the body's width up to that height, so `300:0 1100:1800` is open below 300, and 1800 wide from there to 1100. A body is the same on both sides, except that an odd millimeter of width goes on the right. So mark anything that sticks out on one side as a fitting.
- `fitting KIND X..X Y..Y Z..Z` marks a box. Brushes stay 150 from a `mirror`, 100 from a `beacon` and 300 from a `hose`.

**A poll** has these lines. An empty bay has no `vehicle`, `cells` or `collision`.

    state STATE                            empty, parked, scanning, washing, retracting, jammed, stopped or done
    vehicle NAME X Y                       where it stands
    arch X                                 measured from the mark
    brush BANK SLOT EXTENSION PRESSURE JET 24 of these, as in "brush left 2 1610 3000 off"
    fault BANK SLOT KIND                   one for each fault, with " at X" while it waits
    cells brushed N jetted N missed N      a cell is missed until something washes it
    collision N KIND HOW                   one for each fitting that has collided, as in "collision 1 mirror hit"

Cells are the 100 mm squares of the body that can be seen from the five sides. So `missed 0` says nothing of the walls across a gap, a deck under a canopy, or the underside.

The arch never slows for a brush that's still on its way out. So an open deck just behind a tall cab can have missed cells, even with no fittings.

**A collision** comes from a `move` that carries a fitting into a brush that's out, even one that's already drawing back. A move is a jump, so only the place where it ends counts.
- N counts the description's `fitting` lines from 1, and the lines come in that order.
- HOW is `hit` if a brush overlaps the fitting's box, or else `near` if one overlaps its clearance, which is that box grown on all six sides. A brush fills everything from the frame to its tip, and faces that only touch don't overlap.
- The line stays until the vehicle leaves, through later moves, scans and washes. `near` can become `hit`, but never the reverse. A collision changes nothing else.

`collision` lines are for fittings. A body that's moved into a brush shows only as that brush's pressure, and only while it lasts. A vehicle that has been moved across the arch's frame isn't reported. A panel can see that from its position. A brush that is in reads no pressure and collides with nothing, even then.

**A fault** is a `jam` or a `clog`, and a brush has at most one of each. A poll lists them in the order of the brushes, `jam` first. They belong to the machine, and stay through washes and vehicles until they're repaired.
- `fault` is accepted in every state, and without `at` it strikes at once. With `at`, it waits until the state is `washing` and the arch is at X or beyond, and strikes as if it had been sent just after that tick. X is at most 1,000,000 either way. A new `fault` replaces one that's waiting, but not one that has struck.
- The tick that ends a wash strikes the faults that are due, like any other. The brushes are in by then, so the state is still `done`, with the same map. A fault beyond that last place goes on waiting, and so does one that's sent once the wash is `done`.
- A clog turns that jet off, and it washes nothing until it's repaired. Its brush and the wash go on.
- A jam holds the brush at the extension that it has. If it's in, scans and washes go on without it, and its jet works from there.
- If a jammed brush is out, a wash stops as it does for a move. The state is `retracting` while any brush that can move is out, and then `jammed`. `wash`, `scan` and `leave` give `error jammed` ahead of any other error. A `move` is still accepted, and can press on that brush or collide with it.
- `repair` is accepted in every state. A scan or a wash carries on, and takes as long as a sound one. From the next tick a cleared jet works, and a freed brush goes out at full speed until it's back on its usual path. The arch doesn't go back for the cells that it has passed.
- If the wash has stopped, a freed brush retracts at full speed, and the wash stays stopped until `scan`.

**A map** is `map FACE COLUMNS ROWS`, and then a character for each 100 mm square. Both sides and the top have the nose in the first column, and both ends have the vehicle's left there. The first row is the highest, or on the top, the rightmost. On the front and the rear, a cell that's up to 1500 behind a fitting stays missed, even where the side jet has a clear line to it.

## The machine

- The arch is 5000 wide and 5000 high. Its `left` and `right` banks have 9 brushes each, from the floor up. Its `top` bank has 6, from y = -1500 rightward, and trails the others by 200.
- A brush is 500 long and 200 thick, and its extension is how far it stands out from the frame. Its bristles may be pressed in by 60, which reads as a pressure of 3000 Pa. Its jet reaches 1500 beyond it, and covers the half of its thickness that trails during a wash.
- Each bank washes the face that it looks at. The side banks' jets also wash the front and the rear, each its own half.
- A tick is half a second. In one tick a brush moves at most 200, and the arch moves 100 as it washes or 500 as it scans. A wash runs from x = -3500 to 3000 past the tail.

## What's proved, and what's only tested

In short, the gantry's safety and the honesty of its map are proved. How well it washes is only tested, and so is most of the reading of requests and the writing of replies.

**These are proved,** which means that the compiler has checked them for every vehicle that the gantry admits, and for any order of commands:
- **The brushes keep clear.** During a scan or a wash, no brush enters a fitting's clearance or presses harder than 3000 Pa. Only a `move` can bring either about, and faults alone never do. No brush ever moves more than 200 mm in a tick.
- **A move stops the wash.** The arch stands still, the jets go off, and every brush that isn't jammed retracts at full speed. The wash stays stopped, with its maps as they were, until a new scan starts or the vehicle leaves.
- **The map is honest.** Every cell is exactly one of brushed, jetted or missed. It's brushed only if a brush touched it, and jetted only if a jet that wasn't clogged reached it.
- **Collisions are reported.** If a move ends with a fitting or its clearance on a brush that's out, the poll says so until the vehicle leaves. It reports no collision that didn't happen.
- **Faults do what they should.** A jammed brush never moves, the arch never moves while one is out, and a clogged jet is off. A waiting fault strikes as soon as a wash has the arch at its place or beyond, and not before. One that has struck stays until it's repaired, and a repair never stops or delays a scan or a wash.

**These are only tested,** on chosen and generated examples:
- A wash passes over the whole vehicle, the brushes go out as far as they safely can, and the wash ends on time. The planned paths are proved safe, but aren't proved to wash anything.
- Each request is read, passed to the gantry and answered as the protocol says. That includes which descriptions are accepted, which error a refusal gives, and a poll's `state`, `brush` and `fault` lines.
- The pressure readings are exact, and a jet is off unless it has a cell to wash.
- A collision changes nothing but its own line. Faults don't change the planned paths, a repair leaves the other jets as they'd have been, and a wash whose faults were all repaired in its scan gives the same polls as a sound one.
- The time limits hold, a full server turns a newcomer away, and several panels can act at once.

### More of what's proved
- A vehicle that's accepted has just the sections and fittings that its lines give. A blank line adds nothing to it, and is never the line that the parser refuses.
- The gantry accepts `vehicle`, `wash`, `move`, `scan` and `leave` in just the states that allow them. It refuses `wash`, `scan` and `leave` as `jammed` just when a jammed brush is out. Nothing but a move or such a brush stops a wash.
- The clearances hold between ticks too. In a wash, a brush that isn't jammed keeps to its planned path, or goes out to it at full speed if it was freed.
- In a wash, a cell gets its mark as soon as a brush or a working jet of its own bank reaches it, and no mark gets worse until a new `wash`. A map's text has each mark in its cell's square.
- Parsing a description, admitting a vehicle, `wash`, `move`, `scan`, causing or repairing a fault, a tick, and writing a poll or a map can't panic, unless memory or time runs out.

None of the proved rules rests on a check at run time. `stet prove --list-claims` prints their exact wording, and `stet test --thorough --scripts` runs the tests.

The claims describe the machine, a description, a map and the collision lines a second time, in src/safety.stet, src/description.stet, src/outline.stet and src/drawing.stet. So a change to one of those rules has to be made there too.
