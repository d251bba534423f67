# Notes

## Open questions about the spec
- How long may a blank line take to arrive? Until its LF comes, it can't be told from a request that begins with a space, which has a minute from its first byte. So it has that minute too: a lone space, with nothing after it, gets `error timeout` a minute later.

## Rules that must always hold
1. No brush enters the clearance around a marked fitting.
2. No brush moves faster than its speed limit.
3. No brush presses on a vehicle harder than its bristles allow, except after a move, while it draws back or is jammed.
4. If the vehicle moves, the brushes that aren't jammed retract, and the wash stays stopped until a new scan.
5. Every surface cell is reported as exactly one of brushed, jetted or missed.
6. The map never calls a cell brushed unless a brush touched it, or jetted unless a jet that wasn't clogged reached it.
7. Whenever a brush that's out is on a fitting or inside its clearance, the poll says so, and goes on saying so until the vehicle leaves.
8. No fitting is reported for something that didn't happen. A vehicle that's moved only while the brushes are in never has a collision.
9. A jammed brush never moves, and the arch never moves while one is out.
10. Faults alone, with no `move`, never bring a brush into a clearance or a pressure over 3000.
11. A fault, struck or waiting, stays through washes and vehicles until it's repaired. With no fault, no reply shows that faults exist.
12. A `repair` never stops or delays a scan or a wash, and changes no other brush's path, jet or faults.
13. A wash whose faults were all repaired during its scan is just like a sound one.
14. A panel that waits silently for its wash is still connected when it's done, and one that's cut off for taking too long is told so.
15. Blank lines never change which vehicle a description gives, and never put the replies out of step with the requests.
16. Once a wash has had the arch at a waiting fault's place or beyond, that fault has struck. One that's sent after a wash has stopped or is done waits until the state is `washing` again.

## Other rules
- A body is the same on both sides.
- A body may be 25,000 long, 3000 wide and 4500 high. A fitting has to lie within x -1000..26000, y -1900..1900 and z 0..4700.
- A description may have 250 sections of 45 bands, and 100 fittings. A line may have 1024 bytes, and a name 64 letters, digits, hyphens or underscores.
- One bad line refuses the whole description. Its `vehicle` line is line 1.
- A vehicle is in the bay within 500 of the mark lengthwise and 300 sideways. `move` takes up to 1,000,000 either way, and anything more is a bad command.
- Any `move` stops a scan or a wash, even one to where the vehicle already stands. One before a wash is ordered, or after it's done, only changes the position.
- Each `move` is judged for collisions where it ends, against the brushes as they stand, even if they're already drawing back. A fitting is `hit` if a brush overlaps its box, and otherwise `near` if one overlaps its clearance. `near` can become `hit`, but never the reverse.
- A collision adds its line to the poll, and changes no state, refusal, path, pressure or map.
- A vehicle across the arch's frame isn't reported. A brush that is in reads no pressure and collides with nothing, even then.
- Cells are what can be seen from the five sides. The walls across a gap, a deck under a canopy and the underside have none.
- A cell is judged at its middle. A part of the body that's too thin to cover any cell's middle has no cell, but the brushes still avoid it.
- No brush faces the front or the rear. The side jets wash those, each its own half.
- A cell is missed if it's out of every jet's line or range, or a fitting stands straight in front of it within 1500. On the front and the rear, so is one that has a fitting between it and its side jet, even a fitting that is mounted flush on that end. A fitting that stands clear of the end, even by 1, hides only the cells straight behind it. Those stay missed even where the side jet has a clear line to them.
- The arch stays where a wash or a stop left it, and the next scan starts from there.
- A fault's BANK and SLOT are spelled just as a poll spells them, so `02` and `+2` are bad commands. Its X is read as `move` reads a number.
- All the waiting faults that are due in one tick strike together, even if one of them stops the wash. What that tick washed stays on the map.
- A brush that's freed during a wash goes out at full speed from the next tick, but never beyond its usual path. It does so even if it has nothing left to wash. Until it's back on that path, it and its jet wash what they reach from where it is.
- Any panel may give any order.
- Nothing is saved, so a restart empties the bay and clears every fault.
- A new connection has ten minutes for its first request to begin. A full server gives a newcomer `server_full`, and never closes a quiet connection to make room.
- A panel that leaves so many replies unread that the server can't write for a minute is reset. No `error timeout` could reach it.
