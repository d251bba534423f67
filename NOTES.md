# Notes

## Open questions about the spec
- **What is the "grid of heights and widths"?** Here each row is a section of the vehicle's length, and each entry gives the body's width up to some height. So a body is the same on both sides. Anything that sticks out on one side is marked as a fitting.
- **What counts as a surface cell?** Here it's a 100 mm square of the body that can be seen from the left, the right, above, the front or the rear. The underside, walls that face each other across a gap, and fittings that aren't also drawn in the grid have no cells.
- **What if a moving vehicle carries a fitting into a brush?** Brushes have a limited speed, so nothing can prevent that. From the moment of the move the arch stands still and the brushes only draw back.
- **Who may give orders?** The spec names no accounts, so anyone who can reach the port may do anything.

## Rules that must always hold
1. No brush enters the clearance around a marked fitting.
2. No brush moves faster than its speed limit.
3. No brush presses on a standing vehicle harder than its bristles allow.
4. If the vehicle moves, the brushes retract, and the wash stays stopped until a new scan.
5. Every surface cell is reported as exactly one of brushed, jetted or missed.
6. The map never calls a cell brushed unless a brush touched it, or jetted unless a jet reached it.
