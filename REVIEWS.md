# Reviews

## 2027-01-09, of commit 50b2d65

I called the C library on about 5,000 generated maps (quadrilaterals, triangles, bricks, lakes, enclaves, either winding, with and without a step), and checked the errors, crossings, overlaps and strayed labels with separate code. About 28,000 more had winding borders and a join distance. I also tried ties, known answers, reordered rings, extreme units, values, limits and steps, null slices, four threads at once, README.md's examples under valgrind, 40,000 regions, 400,000 vertices and 500,000 labels. Nothing panicked, and no error, edge crossing or strayed label was misreported.

Below, a rectangle is four vertices, counterclockwise from its lowest left corner. Options are the defaults, the join distance is 0 and the limit is 1,000, unless a case says otherwise.

### Bugs

**1. A neighbor spreads across a lake and over a quarter of a region, and the map is called clean.**
- Input: region 0 is the square (0,0)–(10,10), with value 1. Region 1 is the ring (10,0), (20,0), (20,10), (10,10), (11,5), with value 10. They meet at two corners, with a thin lake between them, and don't overlap.
- Right answer: `resize` lists both as `tangled`, and `resize_cleanly` splits the straight shore. README.md says that the report lists a border that has come to cross a straight edge, and no owner would print this map. With one vertex added by hand at (10,5), nothing overlaps.
- What it did: `resize` says `within_tolerance` with no tangles, and `resize_cleanly` says `clean` with no vertex added. The vertex (11,5) ends at (1.86,5), well past the shore at x = 3.13, so region 1 covers 26% of region 0.
- NOTES.md excuses a border that passes through another "exactly at a vertex", which can be read to cover this. But it describes a coincidence of rounding or symmetry, and this needs neither. The lopsided rings (0,0), (10,1), (9,10), (1,9) and (10,1), (21,0), (19,11), (9,10), (10.2,7), (10.7,4), with the same values, are `clean` with a 15% overlap.

**2. `resize_cleanly` says that vertices stopped helping, where one more would bring a strayed label home.**
- Input: the rectangles (0,0)–(46,62), (46,0)–(64,62), (0,62)–(12,64) and (12,62)–(64,64), with values 20, 47, 22 and 261, and one label at (47.5,34.5).
- Right answer: `clean`. Halving the edge beside the label is enough: with (46,31) added by hand, the same call is `clean` with 20 vertices. README.md doesn't promise to clean every map, but this is the hand work that the call is there to save, and `stalled` tells the user that it's no use.
- What it did: `stalled`, with the 18 vertices of the joined map, and the label in region 0 and listed in `strayed`. A limit of a million gives the same, and so do 20 other places that I tried for the label, at x = 47 and 49.
- It also happened to a label at the very center of its rectangle. Of 93 maps of 50 rectangles, with 150 labels each and values within 10 times of each other, 3 stalled with nothing wrong but one strayed label.

### For the owner to decide
README.md or NOTES.md allows each of these, but each could hurt a user. The first four are called `clean`.
1. **Should a crossing the size of a rounding error excuse a large one?** Take the rings (0,0), (2,0), (2.6,3), (0,3); (2,0), (4,0), (4,2), (2.4,2); and (2.4,2), (4,2), (4,3), (2.6,3), with values 1, 3 and 1. In decimals (2.4,2) is on the first ring's edge, but as a double it's just across it. So it isn't joined, and its edges "already crossed". Region 1 ends up over 18% of region 0, and neither call lists a tangle. A join distance of 1e-9 cures it, but nothing tells the user to try one.
2. **Should an island that touches its neighbor at one point be swallowed unreported?** Take the rectangles (0,0)–(8,4) and (3.5,5)–(4.5,6), and the ring (0,4), (4.05,4.02), (3.95,4.12), with values 32, 3 and 0.2. All of region 2 ends inside region 0.
3. **Should an overlap that joining makes count as a tangle?** Cut the square (0,0)–(20,20) in two along (10,0), (6,1), (10,2), (8,3), (8,17), (10,20), with values 1 on the left and 3 on the right, and a join distance of 3. That map has no crossing, but `before` and `after` each have two, and the regions end with a 3% overlap. On maps with borders about 100 long, a distance of 2 made a crossing or a small overlap in 71 of 9,251, and 0.5 never did.
4. **Should the report say when a step erases an island?** One region of the squares (0,0)–(100,100) and (110.1,10.1)–(110.4,10.4), at a step of 1, comes back with the island as a single point. A step also left a real overlap, of under 0.3% of a region, in 2 of 705 clean maps, which is the second open question in NOTES.md.
5. **Is a minute acceptable for 3,136 simplified districts?** With one edge to a border and values within 10 times of each other, `resize_cleanly` took 62 s. README.md gives only the 22 s of a detailed map of that many. 630 or so districts with values within 100 times took up to 34 s.
