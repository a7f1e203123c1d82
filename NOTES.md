# Notes

## Open questions about the spec
- **Should a far speck widen the trillionth for crossings?** A speck is a ring with three different vertices, but fewer than three corners by rule 11. If one holds the map's largest coordinate, that sets which rings are specks, and which corners are one in joining and rounding. But crossings and cuts are judged by the largest coordinate in the other rings. So on such a map, a crossing that rule 11 would excuse can be listed. It's left so, since mending it would change answers.

## Rules that must always hold
1. **Borders stay joined.** Vertices that were identical are still exactly identical afterward, and so is a label that sat on one. Edges with the same two ends, as given or once joined, in either direction, get exactly the same added vertices. When they're split, so do edges whose ends are the same corners by rule 11.
2. **My outlines are still my outlines.** `resize` never changes the number or order of vertices. In the map that `resize_cleanly` makes, each of my rings has all of its vertices, bit for bit and in order, and my limit on vertices is never exceeded.
3. **The map never folds.** A stride of the flow that would turn a grid cell inside out is shortened or refused.
4. **Success means success.** `resize` claims it only when every region is within the area tolerance. `resize_cleanly` says clean exactly when, besides that, none is tangled and no label has strayed.
5. **The errors are true.** Each region's reported error is that of the ground that it covers on the map that I got back, whether or not it succeeded.
6. **Bad input costs me nothing.** It's refused with a reason, and my map is left as it was.
7. **It doesn't take my tool down.** No map makes it panic or loop forever.
8. **The new map is resized as any other is.** Giving it to `resize`, with my labels, values and options, yields exactly the vertices, labels and report that `resize_cleanly` returned.
9. **The map is on my step.** With a step, every resized coordinate that comes back is a multiple of it, whatever the outcome. The map before resizing isn't rounded, and a step of 0 rounds nothing.
10. **No overlap is hidden.** Two regions are both tangled if they end up sharing over a thousandth of the smaller one's area, having begun by sharing under a hundred-thousandth. That holds in both calls, with or without a step. Regions that only touch aren't tangled.
11. **Rounding in my corners isn't a tangle.** Corners that differ by no more than a trillionth of the map's largest coordinate, ignoring sign, are one corner, and a crossing that's no deeper isn't a tangle. Rule 10 outranks this one.

## Other rules that a user would notice
### What's refused or ignored
- A value of zero is refused. The tool can leave that region's rings out, and its vertices are then carried along like the sea.
- A region is refused if it encloses nothing, or its loops or holes cancel its land. So is one that fills under a billionth of the rectangles around its rings, or whose islets are under a billionth as wide as they are far apart, since rounding would spoil its error.
- An area, a target or a share of the values that's under about 2e-308 is refused, since a float that small has lost digits. So is a region that's under about 2e-317 wide.
- If several things are wrong, the reason is the first of these: the other three options, the step, the map, the join distance, the limit on vertices, and the joined map.
- A ring of fewer than three different vertices is ignored, and they're carried along as if they were in no ring. In `resize_cleanly` it joins nothing, and gets no vertices.

### Resizing
- A label or a vertex that's in no ring is carried along, but pushes nothing. One that's far outside the map moves as the nearest part of the grid's edge does.
- Lakes, gaps and the sea have the map's mean density, so those that are several grid cells wide roughly keep their size. A narrower one grows or shrinks with the land around it. To size a lake, make it a region with a value.
- Regions that overlap are accepted, and the ground that they share counts for both.
- A map with no regions succeeds, and takes no pass. With a step, its labels and vertices are still rounded.
- A pass is undone if it would leave a region inside out, taking its rings together, or with so little area that it would be refused as input.
- When passes first stop helping, the worst regions are no longer pushed, so that the rest can still be fitted. Then they all get one more round of passes, before the map is called `stalled`.

### Rounding to a step
- Rounding comes after the same passes as with no step, and is never undone or refused. If it brings every region within the tolerance, that's a success, however the passes ended. If it costs a success, no more passes are taken.
- A region that it flattens, to under a trillionth of the rectangles around its rings, has an error of -1, and overlaps nothing.
- Two copies of a corner are rounded as one if they end within a thousandth of a step of each other, and of half a step. Without a step, they each move by themselves.

### Tangles and strayed labels
- Only rule 10 lists a border that passes through another exactly at a vertex, two edges that already crossed, or a ring that has passed into or out of another while touching it.
- The trillionth is of the largest coordinate in any ring that isn't ignored, before resizing, so a far label or river doesn't widen it. Two corners are compared in x and in y separately. A ring with fewer than three corners that differ by more crosses nothing.
- A label that ends on its region's border hasn't strayed. An edge with the region's ground on both sides, or on neither, isn't a border. A label in two regions has strayed if it leaves either.

### Adding vertices
- Joining is judged once, on the map as given, so a vertex that's only near an edge that joining made isn't joined to it. A copy of one of the edge's own corners never joins it. 0 and -0 are the same coordinate.
- A vertex that's within two trillionths of an edge, and wasn't joined, is put into it once one such edge's region is tangled or has lost a label. That takes a round, and needs no join distance.
- Once a troubled region has a lake that's under a 32nd as wide as its shore is long, each such shore is cut across from the other shore's vertices, before it's halved.
- Once strayed labels are all that's wrong, the edges that they began beside and passed through are the most urgent to split.
- A round that doesn't fit in the limit makes its most urgent splits, and is the last. A limit that's never reached changes nothing.
- The best map is the one with the fewest regions out of tolerance, tangled regions and strayed labels, added together, and then the one whose worst region is closest.
- More vertices have stopped helping once that count hasn't fallen by a tenth in twelve rounds, where one that misses the tolerance counts as three, or while the map grew 32 times. They also have if splitting leaves a region too thin to measure, or if the limit on passes is 0.
