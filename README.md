# Fleet Wash Gantry

A simulated wash arch, for testing a depot's control panel over TCP. You describe a vehicle and order a wash. The arch scans the vehicle, steers 24 brushes around its mirrors, beacons and hoses, and uses water jets where a brush can't go.

    stet build
    tmp/main --listen 127.0.0.1:9000 --speed 100

`--speed` runs the gantry 1 to 1000 times faster than real time. At the default of 1, this van takes 81 seconds. In another terminal, with bash:

```bash
exec 3<>/dev/tcp/127.0.0.1/9000
cat >&3 <<'END'
vehicle van-7
section 1000 300:0 1100:1800
section 4000 300:0 2000:1900
fitting mirror 1100..1200 -1200..-950 1300..1600
fitting beacon 2500..2700 -100..100 2000..2200
end
wash
END
sleep 2
echo 'map left' >&3
head -n 15 <&3
```
```
ok
ok
map left 50 20
..........~~~~~~~#################################
..........~~~~~~~#################################
..........~~~~~~~#################################
..........~~~~~~~#################################
..........~X~~~~~#################################
..........~X~~~~~#################################
..........~X~~~~~#################################
..........~~~~~~~#################################
..........~~~~~~~#################################
######~~~~~~~~~~~#################################
##################################################
##################################################
```

`#` is brushed, `~` is jetted, `X` is missed (here, behind the mirror), and `.` has no surface.

## The limits on a vehicle and the bay

Lengths are whole millimeters: x runs back from the vehicle's nose, y to the right of its center line, and z up from the floor.

- A body may be 25,000 long, 3000 wide and 4500 high. A fitting has to lie within x -1000..26000, y -1900..1900 and z 0..4700.
- A description may have 250 sections of 45 bands each, and 100 fittings. A name is 1 to 64 letters, digits, hyphens or underscores.
- The bay holds one vehicle. To be scanned or washed, it has to stand within 500 of the bay's mark lengthwise and 300 sideways, or the answer is `error out_of_bay`.
- `move` takes up to 1,000,000 either way, and anything more is a bad command.

## The protocol

Requests are lines of text. A reply is any lines of data, and then `ok` or `error CODE`. There is one bay, which all connections share, and any panel may give any order, even to move a vehicle that another is washing.

| Request | What it does | Errors |
|-|-|-|
| `vehicle NAME`, a description, `end` | Parks a vehicle on the bay's mark | `bad_vehicle line N: WHY`, `occupied` |
| `wash` | Scans the vehicle and washes it, with a fresh map | `jammed`, `busy`, `stopped`, `out_of_bay` |
| `move X Y` | Moves the vehicle to X behind the mark and Y to its right. That stops any scan or wash | |
| `scan` | Restarts a stopped wash with a new scan, once the brushes are in. The map is kept | `jammed`, `not_stopped`, `busy`, `out_of_bay` |
| `leave` | Empties the bay, if the machine is at rest | `jammed`, `busy` |
| `fault BANK SLOT KIND`, with or without `at X` | Jams a brush or clogs its jet, now or when a wash gets to X | |
| `repair BANK SLOT` | Clears that brush's faults, struck or waiting, even during a scan or a wash | |
| `poll` | Reports the state, the brushes, the faults and the count of cells | |
| `map FACE` | Draws the `left`, `right`, `top`, `front` or `rear` | |

Where several of a request's errors apply, it gives the first. In an empty bay, all but `vehicle`, `fault`, `repair` and `poll` give `no_vehicle`. After `bad_command`, `too_long`, `timeout` or `server_full`, the connection closes.

**A blank line** has nothing but spaces and tabs, whether it ends in LF or CRLF. Between requests it gets no reply, and isn't the start of one. In a description it's passed over, but counts in the line number of a `bad_vehicle`, and toward the 350 lines that may come between `vehicle` and `end`. More than that is `too_long`, and so is any line of over 1024 bytes.

**Time limits** are in real minutes, at any `--speed`. A connection that runs over one gets `error timeout` and is closed, and any wash goes on. A server that shuts down doesn't send that.
- A connection may be silent between requests for ten minutes, which outlasts any wash. A new one has as long for its first request to begin, and the ten minutes start again from a blank line.
- One request, even a whole description, has a minute to arrive, from its first byte. One that takes longer does nothing. Any line that has begun has that minute to end, even if it would have been blank.
- A full server turns a newcomer away with `error server_full`. It never closes a quiet connection to make room.

**A description** has two kinds of line. One bad line refuses all of it, and the error counts the `vehicle` line as line 1.
- `section LENGTH HEIGHT:WIDTH …` adds a row of the grid behind the last one. Each pair is a band, which gives the body's width up to that height, so `300:0 1100:1800` is open below 300, and 1800 wide from there to 1100. A body is the same on both sides, except that an odd millimeter of width goes on the right. So mark anything that sticks out on one side as a fitting.
- `fitting KIND X..X Y..Y Z..Z` marks a box. Brushes stay 150 from a `mirror`, 100 from a `beacon` and 300 from a `hose`.

**A poll** has these lines. An empty bay has no `vehicle`, `cells` or `collision`.

    state STATE                            empty, parked, scanning, washing, retracting, jammed, stopped or done
    vehicle NAME X Y                       where it stands
    arch X                                 measured from the mark
    brush BANK SLOT EXTENSION PRESSURE JET 24 of these, as in "brush left 2 1610 3000 off"
    fault BANK SLOT KIND                   one for each fault, with " at X" while it waits
    cells brushed N jetted N missed N      a cell is missed until something washes it
    collision N KIND HOW                   one for each fitting that has collided, as in "collision 1 mirror hit"

Cells are the 100 mm squares of the body that can be seen from the five sides. So `missed 0` says nothing of the walls across a gap, a deck under a canopy, or the underside.

The arch never slows for a brush that's still on its way out. So an open deck just behind a tall cab can have missed cells, even with no fittings.

**A collision** comes from a `move` that carries a fitting into a brush that's out, even one that's already drawing back. A move is a jump, so only the place where it ends counts.
- N counts the description's `fitting` lines from 1, and the lines come in that order.
- HOW is `hit` if a brush overlaps the fitting's box, or else `near` if one overlaps its clearance, which is that box grown on all six sides. A brush fills everything from the frame to its tip, and faces that only touch don't overlap.
- The line stays until the vehicle leaves, through later moves, scans and washes. `near` can become `hit`, but never the reverse. A collision changes nothing else.

`collision` lines are for fittings. A body that's moved into a brush shows only as that brush's pressure, and only while it lasts. A vehicle that has been moved across the arch's frame isn't reported. A panel can see that from its position. A brush that is in reads no pressure and collides with nothing, even then.

**A fault** is a `jam` or a `clog`, and a brush has at most one of each. A poll lists them in the order of the brushes, `jam` first. They belong to the machine, and stay through washes and vehicles until they're repaired.
- `fault` is accepted in every state, and without `at` it strikes at once. With `at`, it waits until the state is `washing` and the arch is at X or beyond, and strikes as if it had been sent just after that tick. X is at most 1,000,000 either way. A new `fault` replaces one that's waiting, but not one that has struck.
- The tick that ends a wash strikes the faults that are due, like any other. The brushes are in by then, so the state is still `done`, with the same map. A fault beyond that last place goes on waiting, and so does one that's sent once the wash is `done`.
- A clog turns that jet off, and it washes nothing until it's repaired. Its brush and the wash go on.
- A jam holds the brush at the extension that it has. If it's in, scans and washes go on without it, and its jet works from there.
- If a jammed brush is out, a wash stops as it does for a move. The state is `retracting` while any brush that can move is out, and then `jammed`. `wash`, `scan` and `leave` give `error jammed` ahead of any other error. A `move` is still accepted, and can press on that brush or collide with it.
- `repair` is accepted in every state. A scan or a wash carries on, and takes as long as a sound one. From the next tick a cleared jet works, and a freed brush goes out at full speed until it's back on its usual path. The arch doesn't go back for the cells that it has passed.
- If the wash has stopped, a freed brush retracts at full speed, and the wash stays stopped until `scan`.

**A map** is `map FACE COLUMNS ROWS`, and then a character for each 100 mm square. Both sides and the top have the nose in the first column, and both ends have the vehicle's left there. The first row is the highest, or on the top, the rightmost. On the front and the rear, a cell that's up to 1500 behind a fitting stays missed, even where the side jet has a clear line to it.

## The machine

- The arch is 5000 wide and 5000 high. Its `left` and `right` banks have 9 brushes each, from the floor up. Its `top` bank has 6, from y = -1500 rightward, and trails the others by 200.
- A brush is 500 long and 200 thick, and its extension is how far it stands out from the frame. Its bristles may be pressed in by 60, which reads as a pressure of 3000 Pa. Its jet reaches 1500 beyond it, and covers the half of its thickness that trails during a wash.
- Each bank washes the face that it looks at. The side banks' jets also wash the front and the rear, each its own half.
- A tick is half a second. In one tick a brush moves at most 200, and the arch moves 100 as it washes or 500 as it scans. A wash runs from x = -3500 to 3000 past the tail.

## What's proved, and what's tested

**Proved of the simulated gantry,** for every vehicle that it admits and any order of commands:
- During a scan or a wash, no brush is inside a fitting's clearance or more than 60 mm into the body. The clearances hold between ticks too. This is about the vehicle that was admitted, where the last move put it.
- Nothing but a move brings a brush into a clearance or a pressure over 3000 Pa, so faults alone never do. Such a pressure lasts only while the wash is stopped, and that brush draws back or is jammed. A brush that is in reads 0.
- No brush moves more than 200 mm in a tick, and nothing but a tick moves one. Catching up with the clock is the same as running every tick.
- A move during a scan or a wash always stops it, and so does a jammed brush that's out. Nothing else does. The arch then stands still and every brush that isn't jammed retracts at full speed. It stays stopped, with its jets off and its maps as they were, until a new scan starts or the vehicle leaves. A moving vehicle can still run into a brush that isn't in yet.
- A jammed brush never moves, and the arch never moves while one is out. A clogged jet is off.
- `fault` and `repair` change just the faults that they name. A waiting fault strikes as soon as a wash has the arch at its place or beyond, even in the tick that ends it, and not before. Nothing else changes a fault.
- `repair` changes nothing but those faults, so it never stops a scan or a wash. Once a scan has begun, faults make no difference to how it moves the arch or when it ends. In a wash, the arch goes on by 100 mm in every tick until it's done or stopped.
- In a wash, a brush that isn't jammed keeps to its planned path. One that has been freed goes out by 200 mm a tick until it meets that path, and never beyond it. Another brush's faults never take it off that path, unless they stop the wash.
- Whenever a brush that's out is on a fitting, that fitting is on record as `hit`, and whenever one is in its clearance, as `near` or `hit`. A vehicle arrives with no collisions. A move adds just those at the place where it ends, so none if the brushes are in, and never turns `hit` into `near`. Nothing else changes the record until the vehicle leaves.
- A square of a face has one cell if some of the body is behind its middle, and otherwise none. Every cell has exactly one mark, and the three counts are the counts of those marks.
- Cells start as missed, and no mark gets worse until a new `wash`.
- A cell becomes brushed just when a brush of its own bank is on its middle during a wash. So a side brush gets no credit for touching the roof's edge, the front or the rear.
- Failing that, a missed cell becomes jetted just when a jet of its own bank has it in range during a wash, isn't clogged, and has no fitting in the way. On the front and the rear, a fitting straight in front of the cell counts as in the way too. The jet shows as on in that tick, unless a fault or a move follows.
- `vehicle`, `wash`, `move`, `scan`, `leave`, `fault` and `repair` are accepted in just the states that allow them. `wash`, `scan` and `leave` are refused as `jammed` just when a jammed brush is out.

The planned paths are proved safe, but aren't proved to wash anything. It's only tested that a wash passes over the whole vehicle, that the brushes go out as far as they safely can, and that the same paths are planned with faults as without.

**Proved of what's read and written:**
- If a description is accepted, the vehicle has every fitting and section that its lines give, with their numbers, and nothing else. No line is dropped as a description is read, and the gantry is given the vehicle that was parsed. A blank line adds nothing to the vehicle, and is never the line that the parser refuses. Otherwise, which descriptions are accepted is only tested.
- A `move` that succeeds gives the gantry the two numbers on its line, and no command but `scan` asks it to restart a stopped wash.
- A poll ends with its count of missed cells, and then one line for each fitting that has a collision on record, in order, with its number, its kind and `hit` or `near`.
- A map's text has each cell's mark in that cell's square, and a dot in every other, facing the way that's described above.
- Parsing a description, admitting a vehicle, `wash`, `move`, `scan`, causing or repairing a fault, a tick, and writing a poll or a map can't panic, unless memory or time runs out.

The claims describe the machine, a description, a map and the collision lines a second time, in src/safety.stet, src/description.stet, src/outline.stet and src/drawing.stet. So a change to one of those rules has to be made there too.

**Also only tested:**
- Telling the commands apart, passing over a blank line between them, reading a `fault` or a `repair` line, and passing each request to the gantry and its reply back.
- Which error a refusal gives, apart from `jammed`.
- The rest of a poll's text, including its state and its `fault` lines.
- The exact pressure readings, and that a jet is off unless it has a cell to wash.
- That a collision changes nothing else.
- That a repair leaves the other jets as they'd have been in later ticks, and that a wash whose faults were all repaired in its scan gives the same polls as a sound one.
- The time limits on a connection, and its `error timeout`.
- That a wash comes to its end, its timing, and several panels acting at once.

In one test a panel describes generated vehicles over the protocol, polls every tick of a wash that's stopped and restarted, and checks the replies against maps and collisions that it works out for itself. In another it follows washes with generated faults, beside the same wash with none, and checks that a fault that waits does just what one sent by hand does. In a third it repairs generated faults on the run, beside a sound wash and one that's never repaired.

None of the proved rules rests on a check at run time.
