# Notes

## Open questions about the spec
- **What is the "grid of heights and widths"?** Here each row is a section of the vehicle's length, and each entry gives the body's width up to some height. So a body is the same on both sides. Anything that sticks out on one side is marked as a fitting.
- **What counts as a surface cell?** Here it's a 100 mm square of the body that can be seen from the left, the right, above, the front or the rear. The underside, walls that face each other across a gap, and fittings that aren't also drawn in the grid have no cells. Nor has a deck under a canopy. So a truck with a gap behind its cab can finish with `missed 0`, though no brush touched the gap's walls. They could have cells and maps of their own.
- **What if a moving vehicle carries a fitting into a brush?** Brushes have a limited speed, so nothing can prevent that. From the moment of the move the arch stands still and the brushes only draw back. That can take 12.5 seconds, and the poll doesn't show that a fitting was hit, since only the body gives a pressure. Nor does it show a vehicle that has been moved across the arch's frame. A poll could report such collisions.
- **What keeps water off the front and the rear?** The side jets wash those, so here a fitting beside a cell hides it, as does one straight in front of it. Where it's in doubt, the map says missed. So a mirror that hangs 900 ahead of the nose leaves the cells behind it missed, though the side jet has a clear line to them. They could be called jetted.
- **Who may give orders?** The spec names no accounts, so anyone who can reach the port may do anything, including moving or removing a vehicle that another panel is washing.

## Rules that must always hold
1. No brush enters the clearance around a marked fitting.
2. No brush moves faster than its speed limit.
3. No brush presses on a vehicle harder than its bristles allow, except while it draws back after a move.
4. If the vehicle moves, the brushes retract, and the wash stays stopped until a new scan.
5. Every surface cell is reported as exactly one of brushed, jetted or missed.
6. The map never calls a cell brushed unless a brush touched it, or jetted unless a jet reached it.

## Other rules
- A body may be 25,000 long, 3000 wide and 4500 high. A fitting has to lie within x -1000..26000, y -1900..1900 and z 0..4700.
- A description may have 250 sections of 45 bands, and 100 fittings. A line may have 1024 bytes, and a name 64 letters, digits, hyphens or underscores.
- One bad line refuses the whole description. Its `vehicle` line is line 1.
- A vehicle is in the bay within 500 of the mark lengthwise and 300 sideways. `move` takes up to 1,000,000 either way, and anything more is a bad command.
- Any `move` stops a scan or a wash, even one to where the vehicle already stands. One before a wash is ordered, or after it's done, only changes the position.
- A brush that is in reads no pressure, even if the vehicle has been moved across the arch's frame.
- A cell is judged at its middle. A part of the body that's too thin to cover any cell's middle has no cell, but the brushes still avoid it.
- No brush faces the front or the rear. The side jets wash those, each its own half.
- A cell is missed if it's out of every jet's line or range, or a fitting stands straight in front of it within 1500. On the front and the rear, so is one that has a fitting between it and its side jet, even a fitting that is mounted flush on that end. A fitting that stands clear of the end, even by 1, hides only the cells straight behind it.
- The arch stays where a wash or a stop left it, and the next scan starts from there.
- Nothing is saved, so a restart empties the bay.
- A connection is closed if it's silent for a minute, or takes a minute to send one request. The wash goes on.
