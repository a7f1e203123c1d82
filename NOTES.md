# Notes

## Open questions about the spec
- **Should two copies of a corner be rounded as one, when they end on either side of half a step?** They are, since otherwise a border at 0.3 and 0.1+0.2 is torn by a whole step of 0.2, and a good map is tangled (rule 14). But one copy then comes back a step from where it used to, and not quite at its own nearest multiple.

## Rules that must always hold
1. **Borders stay joined.** Vertices that were identical are still exactly identical afterward, and so is a label that sat on one.
2. **My outlines are still my outlines.** `resize` never changes the number or order of vertices. In the map that `resize_cleanly` makes, each of my rings has all of its vertices, bit for bit and in order.
3. **The map never folds.** A step of the flow that would turn a grid cell inside out is shortened or refused.
4. **Success means success.** It's claimed only when every region is within the area tolerance.
5. **The errors are true.** Each region's reported error is that of the ground that it covers on the map that I got back, whether or not it succeeded.
6. **Bad input costs me nothing.** It's refused with a reason, and my map is left as it was.
7. **It doesn't take my tool down.** No map makes it panic or loop forever.
8. **Added vertices keep borders shared.** Edges with the same two ends, as given or once joined, in either direction, get exactly the same added vertices. When they're split, so do edges whose ends are the same corners by rule 14.
9. **The new map is resized as any other is.** Giving it to `resize`, with my labels, values and options, yields exactly the vertices, labels and report that `resize_cleanly` returned.
10. **Clean means clean.** `resize_cleanly` says so exactly when every region is within the tolerance, none is tangled, and no label has strayed. It never exceeds my limit on vertices.
11. **The map is on my step.** With a step, every resized coordinate that comes back is a multiple of it, whatever the outcome. The map before resizing isn't rounded.
12. **A step of 0 changes nothing.** Every answer is, bit for bit, what it was before there was a step, except where it takes another to keep rule 13 or 14, to cure the tangles that they list, or to bring a strayed label home.
13. **No overlap is hidden.** Two regions are both tangled if they end up sharing over a thousandth of the smaller one's area, having begun by sharing under a hundred-thousandth. That holds in both calls, with or without a step. Regions that only touch aren't tangled.
14. **Rounding in my corners isn't a tangle.** Corners that differ by no more than a trillionth of the map's largest coordinate, ignoring sign, are one corner, and a crossing that's no deeper isn't a tangle. Rule 13 outranks this one.

## Other rules that a user would notice
- A value of zero is refused. The tool can leave that region's rings out, and its vertices are then carried along like the sea.
- The success of `resize` depends on areas alone. Ground that two regions overlap on counts for both. It neither joins a vertex that's on one side of a border only, nor reports labels.
- A label or a vertex that's in no ring is carried along, but pushes nothing. One that's far outside the map moves as the nearest part of the grid's edge does.
- Lakes, gaps and the sea have the map's mean density, so those that are several grid cells wide roughly keep their size. A narrower one grows or shrinks with the land around it. To size a lake, make it a region with a value.
- A ring of fewer than three different vertices is ignored, and they're carried along as if they were in no ring. A region that encloses nothing is refused. So is one whose loops or holes cancel its land. And so is one that fills under a billionth of the rectangles around its rings, or whose islets are under a billionth as wide as they are far apart, since rounding would spoil its error.
- An area, a target or a share of the values that's under about 2e-308 is refused, since a float that small has lost digits. So is a region that's under about 2e-317 wide.
- Regions that overlap are accepted, and each is measured by itself.
- Only rule 13 lists a border that passes through another exactly at a vertex, two edges that already crossed, or a ring that has passed into or out of another while touching it. Its areas at the beginning are those of the map before resizing, and a region that rounding has flattened overlaps nothing.
- The trillionth is of the largest coordinate in any ring that isn't ignored, before resizing, so a far label or river doesn't widen it. Two corners are compared in x and in y separately. A ring with fewer than three corners that differ by more crosses nothing.
- A map with no regions succeeds, and nothing moves. One that's already within the tolerance takes no pass. With a step, both are still rounded.
- A pass is undone if it would leave a region inside out, or with so little area that it would be refused as input.
- Rounding to the step is never undone or refused. A region that it flattens, to under a trillionth of the rectangles around its rings, has an error of -1, and a ring that it flips is `tangled`. If it brings every region within the tolerance, that's a success, however the passes ended. If it costs a success, that's `stalled`, and no more passes are taken.
- Copies of one corner that end within a thousandth of a step of each other, and of half a step, are rounded to the same place, so that their border isn't torn. Without a step, they each move by themselves.
- A bad step is the reason if the other three options are good, whatever is wrong with the map.
- When passes first stop helping, the worst regions are no longer pushed, so that the rest can still be fitted. Then they all get one more round of passes, before the map is called `stalled`.
- Joining is judged once, on the map as given, so a vertex that's only near an edge that joining made isn't joined to it. At a distance of 0 a vertex has to be exactly on the edge, with no allowance for rounding. A copy of one of the edge's own corners never joins it. 0 and -0 are the same coordinate.
- A vertex that's within two trillionths of an edge, and wasn't joined, is put into it once one such edge's region is tangled or has lost a label. That takes a round, and needs no join distance.
- Once a troubled region has a lake that's under a 32nd as wide as its shore is long, each such shore is cut across from the other shore's vertices, before it's halved.
- A ring that `resize` ignores comes back from `resize_cleanly` as it was. It joins nothing, and has no edges to split.
- A label begins on the map that comes back as `before`, and not on the caller's.
- A label that begins on a region's border can't stray from it, and one that ends on it hasn't. An edge with the region's ground on both sides, or on neither, isn't a border. A label in two regions has strayed if it leaves either.
- If several things are wrong, `resize_cleanly` gives the reason that `resize` would, and then looks at the join distance, the limit on vertices and the joined map, in that order.
- The best map that `resize_cleanly` tried is the one with the fewest regions out of tolerance, tangled regions and strayed labels, added together, and then the one whose worst region is closest.
- More vertices have stopped helping once that count hasn't fallen by a tenth in twelve rounds, where one that misses the tolerance counts as three, or while the map grew 32 times. They also have if splitting leaves a region too thin to measure.
- With a limit of 0 passes, a map that isn't clean says that more vertices stopped helping.
- Once strayed labels are all that's wrong, the edges that they began beside and passed through are the most urgent to split.
- A round that doesn't fit in the limit makes its most urgent splits, and is the last. A limit that's never reached changes nothing.
