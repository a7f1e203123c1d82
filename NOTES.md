# Notes

## Open questions about the spec
- **What should a value of zero do?** No region can come within a relative tolerance of no area at all, so such a value is refused. The tool can leave that region's rings out, and its vertices are then carried along like the sea.
- **Is a border shared if only one side has a vertex there?** The spec joins identical vertices and forbids new ones, so a vertex that merely lies on a neighbor's edge can drift off it, and leave a gap that isn't reported. The tool has to give both sides the same vertices.
- **Is it a success if the areas are right but two borders have come to cross?** The spec ties success to the areas alone, so it is, and the report lists those regions as `tangled`. Ground that two regions overlap on counts for both. The alternative is to make any tangle a failure.
- **Should a label that leaves its region be reported?** The spec only carries labels along, and doesn't say whose they are. On made-up maps with one edge to each border, about 1 in 20 ended outside a region that wasn't tangled, and with 20 edges none did. Reporting that would need a region for each label.
- **Should a small lake keep its size?** The spec only sizes regions, so nothing corrects a lake. On a map of 3,136 districts, lakes ended at 0.1 to 30 times their area. To control one, make it a region with a value.

## Rules that must always hold
1. **Borders stay joined.** Vertices that were identical are still exactly identical afterward, and so is a label that sat on one.
2. **My outlines are still my outlines.** The number and order of vertices never change.
3. **The map never folds.** A step that would turn a grid cell inside out is shortened or refused.
4. **Success means success.** It's claimed only when every region is within the area tolerance.
5. **The errors are true.** Each region's reported error is that of the ground that it covers on the map that I got back, whether or not it succeeded.
6. **Bad input costs me nothing.** It's refused with a reason, and my map is left as it was.
7. **It doesn't take my tool down.** No map makes it panic or loop forever.

## Other rules that a user would notice
- A label or a vertex that's in no ring is carried along, but pushes nothing. One that's far outside the map moves as the nearest part of the grid's edge does.
- Lakes, gaps and the sea have the map's mean density, so those that are several grid cells wide roughly keep their size. A narrower one grows or shrinks with the land around it.
- A ring of fewer than three different vertices is ignored, and they're carried along as if they were in no ring. A region that encloses nothing is refused. So is one whose loops or holes cancel its land. And so is one that fills under a billionth of the rectangles around its rings, or whose islets are under a billionth as wide as they are far apart, since rounding would spoil its error.
- An area, a target or a share of the values that's under about 2e-308 is refused, since a float that small has lost digits. So is a region that's under about 2e-317 wide.
- Regions that overlap are accepted, and each is measured by itself.
- Edges that only touch aren't `tangled`, even where one border passes through the other exactly at a vertex. Nor are two edges that already crossed, or a ring that has passed into or out of another while touching it.
- A map with no regions succeeds, and nothing moves. So does one that's already within the tolerance.
- A pass is undone if it would leave a region inside out, or with so little area that it would be refused as input.
- When passes first stop helping, the worst regions are no longer pushed, so that the rest can still be fitted. Then they all get one more round of passes, before the map is called `stalled`.
