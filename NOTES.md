# Notes

## Open questions about the spec
There are none.

## Rules that must always hold
1. No brush enters the clearance around a marked fitting, even with faults. Only a `move` can bring the two together.
2. No brush presses on a vehicle harder than its bristles allow, which is 3000 Pa, even with faults. The one exception is after a `move`, while the brush draws back or is jammed.
3. No brush moves faster than its speed limit.
4. If the vehicle moves, the brushes that aren't jammed retract, and the wash stays stopped until a new scan.
5. Every surface cell is reported as exactly one of brushed, jetted or missed. It's never called brushed unless a brush touched it, or jetted unless a jet that wasn't clogged reached it.
6. Whenever a brush that's out is on a fitting or inside its clearance, the poll says so until the vehicle leaves. No fitting is reported for something that didn't happen, so a vehicle that's moved only while the brushes are in never has a collision.
7. A jammed brush never moves, and the arch never moves while one is out.
8. A fault, struck or waiting, stays through washes and vehicles until it's repaired.
9. Once a wash has had the arch at a waiting fault's place or beyond, that fault has struck. One that's sent after a wash has stopped or is done waits until the state is `washing` again.
10. A `repair` never stops or delays a scan or a wash, and changes no other brush's path, jet or faults. A wash whose faults were all repaired during its scan is just like a sound one.
11. A panel that waits silently for its wash is still connected when it's done, and one that's cut off for taking too long is told so.
12. Blank lines never change which vehicle a description gives, and never put the replies out of step with the requests.

## Other rules
- A `move` to where the vehicle already stands still stops a scan or a wash. One before a wash is ordered, or after it's done, only changes the position.
- The arch stays where a wash or a stop left it, and the next scan starts from there.
- A cell is judged at its middle. A part of the body that's too thin to cover any cell's middle has no cell, but the brushes still avoid it.
- Only a brush of a cell's own bank brushes it, so a side brush gets no credit for touching the roof's edge, the front or the rear.
- No jet washes a cell that has a fitting straight in front of it within 1500. On the front and the rear, a fitting between the cell and its side jet blocks that jet too, even one that is mounted flush on that end. A fitting that stands clear of the end, even by 1, hides only the cells straight behind it.
- A jet shows as on in a tick in which it washes a cell, unless a fault or a move follows.
- A fault's BANK and SLOT are spelled just as a poll spells them, so `02` and `+2` are bad commands. Its X is read as `move` reads a number.
- All the waiting faults that are due in one tick strike together, even if one of them stops the wash. What that tick washed stays on the map.
- A brush that's freed during a wash goes back out to its path even if it has nothing left to wash. On the way, it and its jet wash what they reach from where it is.
- Nothing is saved, so a restart empties the bay and clears every fault.
- A panel that leaves so many replies unread that the server can't write for a minute is reset. No `error timeout` could reach it.
