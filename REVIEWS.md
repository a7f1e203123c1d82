# Reviews

## 2027-01-09, of commit 50b2d65

I called the C library on about 5,000 generated maps (quadrilaterals, triangles, bricks, lakes, enclaves, either winding, with and without a step), and checked the errors, crossings, overlaps and strayed labels with separate code. About 28,000 more had winding borders and a join distance. I also tried ties, known answers, reordered rings, extreme units, values, limits and steps, null slices, four threads at once, README.md's examples under valgrind, 40,000 regions, 400,000 vertices and 500,000 labels. Nothing panicked, and no error, edge crossing or strayed label was misreported.

Below, a rectangle is four vertices, counterclockwise from its lowest left corner. Options are the defaults, the join distance is 0 and the limit is 1,000, unless a case says otherwise.

### Bugs

**1. A neighbor spreads across a lake and over a quarter of a region, and the map is called clean.**
- Input: region 0 is the square (0,0)–(10,10), with value 1. Region 1 is the ring (10,0), (20,0), (20,10), (10,10), (11,5), with value 10. They meet at two corners, with a thin lake between them, and don't overlap.
- Right answer: `resize` lists both as `tangled`, and `resize_cleanly` splits the straight shore. README.md says that the report lists a border that has come to cross a straight edge, and no owner would print this map. With one vertex added by hand at (10,5), nothing overlaps.
- What it did: `resize` says `within_tolerance` with no tangles, and `resize_cleanly` says `clean` with no vertex added. The vertex (11,5) ends at (1.86,5), well past the shore at x = 3.13, so region 1 covers 26% of region 0.
- NOTES.md excuses a border that passes through another "exactly at a vertex", which can be read to cover this. But it describes a coincidence of rounding or symmetry, and this needs neither. The lopsided rings (0,0), (10,1), (9,10), (1,9) and (10,1), (21,0), (19,11), (9,10), (10.2,7), (10.7,4), with the same values, are `clean` with a 15% overlap.

**2. `resize_cleanly` says that vertices stopped helping, where one more would bring a strayed label home.**
- Input: the rectangles (0,0)–(46,62), (46,0)–(64,62), (0,62)–(12,64) and (12,62)–(64,64), with values 20, 47, 22 and 261, and one label at (47.5,34.5).
- Right answer: `clean`. Halving the edge beside the label is enough: with (46,31) added by hand, the same call is `clean` with 20 vertices. README.md doesn't promise to clean every map, but this is the hand work that the call is there to save, and `stalled` tells the user that it's no use.
- What it did: `stalled`, with the 18 vertices of the joined map, and the label in region 0 and listed in `strayed`. A limit of a million gives the same, and so do 20 other places that I tried for the label, at x = 47 and 49.
- It also happened to a label at the very center of its rectangle. Of 93 maps of 50 rectangles, with 150 labels each and values within 10 times of each other, 3 stalled with nothing wrong but one strayed label.

### For the owner to decide
README.md or NOTES.md allows each of these, but each could hurt a user. The first four are called `clean`.
1. **Should a crossing the size of a rounding error excuse a large one?** Take the rings (0,0), (2,0), (2.6,3), (0,3); (2,0), (4,0), (4,2), (2.4,2); and (2.4,2), (4,2), (4,3), (2.6,3), with values 1, 3 and 1. In decimals (2.4,2) is on the first ring's edge, but as a double it's just across it. So it isn't joined, and its edges "already crossed". Region 1 ends up over 18% of region 0, and neither call lists a tangle. A join distance of 1e-9 cures it, but nothing tells the user to try one.
2. **Should an island that touches its neighbor at one point be swallowed unreported?** Take the rectangles (0,0)–(8,4) and (3.5,5)–(4.5,6), and the ring (0,4), (4.05,4.02), (3.95,4.12), with values 32, 3 and 0.2. All of region 2 ends inside region 0.
3. **Should an overlap that joining makes count as a tangle?** Cut the square (0,0)–(20,20) in two along (10,0), (6,1), (10,2), (8,3), (8,17), (10,20), with values 1 on the left and 3 on the right, and a join distance of 3. That map has no crossing, but `before` and `after` each have two, and the regions end with a 3% overlap. On maps with borders about 100 long, a distance of 2 made a crossing or a small overlap in 71 of 9,251, and 0.5 never did.
4. **Should the report say when a step erases an island?** One region of the squares (0,0)–(100,100) and (110.1,10.1)–(110.4,10.4), at a step of 1, comes back with the island as a single point. A step also left a real overlap, of under 0.3% of a region, in 2 of 705 clean maps, which is the second open question in NOTES.md.
5. **Is a minute acceptable for 3,136 simplified districts?** With one edge to a border and values within 10 times of each other, `resize_cleanly` took 62 s. README.md gives only the 22 s of a detailed map of that many. 630 or so districts with values within 100 times took up to 34 s.

## 2027-01-09, of commit adb853e

The code is the same as in the review above, so I looked elsewhere, again through the C library. Bugs 1 and 2 came from borders whose two copies differ by rounding, and bug 3 from a few very detailed rings.

These were fine:
- About 3,500 Voronoi maps with regions in several parts were all `clean`. About 3,300 of them gave the same map with a limit of exactly their size, or when cleaned twice, mirrored, transposed or moved far from the origin.
- Districts 37,000 times apart in area, an enclave that grows a billion times, tolerances down to 0, odd grid sizes, repeated rings, and fractal borders with a step.
- The known areas of staircases, spirals and stars, and a region of 160,000 islands or lakes.
- A caller in C++, and running out of memory inside `cartogram_TRY` at 218 limits, which never moved a vertex.

Rectangles and defaults are as above. A circle of n vertices is counterclockwise from its rightmost point. Nothing panicked.

### Bugs

**1. `resize_cleanly` bends one side of a border over half of the neighbor, and calls the map clean.**
- Input: the rectangles (0,0)–(0.1+0.2, 0.3) and (0.3,0)–(0.6,0.3), with values 10 and 1, and a label at (0.27,0.15). As a double, 0.1+0.2 is 0.30000000000000004.
- Right answer: a map with no visible overlap, or else one that isn't `clean`. With 0.3 in place of 0.1+0.2, both sides of the border bend together, and it's `clean` with 14 vertices. Plain `resize` leaves no visible overlap either.
- What it did: `clean`, with 15 vertices. It split region 0's side of the border in four, and left region 1's straight. Region 0 ends up over 49% of region 1, and the label is in both.
- A join distance doesn't cure it. At 1e-9, 0.001 or 0.01 the call is `stalled`, as in bug 2. And (0,0)–(10.00001,10) and (10,0)–(20,10), with the same values, a label at (9,5), and both a join distance and a step of 0.01, are `clean` with a 48% overlap.
- The report misses it as it does the first review's bug 1. What's new is that the call's own vertices make the overlap.

**2. Where neighbors' corners differ by rounding, a good map is called tangled, and no join distance helps.**
- Input: 7 rows of 7 hexagons, as a tool would compute them. Number n = 7j + i has its center at (sqrt(3) * 10 * (i + (j % 2) / 2.0), 15j), vertices at 10 times the cosine and sine of 30°, 90°, … 330° from there, and the value 1 + 7n % 10. Neighbors' corners differ by under 2e-14.
- Right answer: `clean`, at least with a join distance. With its coordinates first rounded to 9 places, the map has no tangle and needs no vertex, and every vertex ends within 1e-9 of the same place. README.md says "If nearly every region is tangled, try a larger join distance", and offers that as the cure for rounding.
- What it did: `resize` lists 33 of the 49 as `tangled`. `resize_cleanly` is `stalled` at distances of 0, 1e-9, 0.1 and 2, with 17, 33, 33 and 33 tangled. A step of 0.001 does make it `clean`.
- The smallest case is the rectangles (0,0)–(0.3,0.3) and (0.3,0)–(0.6, 0.1+0.2), with values 3 and 1. It's `clean` at a distance of 0, and `stalled` with both tangled at 1e-9, 0.001 or 0.1.
- The "best" map can be worse than the one that was given. Take 4 rows of 4 hexagons, with a label at each center, a value of 30 for number 8 and 1 for the rest, and a distance of 0.001. It's `out_of_vertices`, or `stalled` with a limit of a million, and the added vertices leave 16% of region 12 overlapped. Rounded first, it's `clean` with none added.

**3. `resize` takes minutes when a detailed lake passes through a straight border of a detailed region.**
- Input: region 0, with value 1, is the lower half of the circle of radius 50 around (50,0). That's 2n + 1 vertices from (0,0) to (100,0), closed by one straight edge. It has two holes: a lake of n vertices and radius 2 around (50,-4), and a circle of 64 vertices and radius 3 around (50,-12). The second is also region 1, with value 0.3.
- Right answer: the same report, in about a second. README.md gives 3 s for a million vertices, and only warns of thousands of long edges that cross. With the straight edge cut into 100, the largest map below takes 0.6 s.
- What it did: `within_tolerance` in 4 passes, with both regions `tangled`. It took 13 s for 150,000 vertices (n = 50,000), 55 s for 300,000, and **277 s for 600,000**. `resize_cleanly` took 56 s for 300,000, to add three vertices.
- Small lakes do it too. With n = 100,000, and 1,500 ponds of 40 vertices along the straight edge in place of the lake, it took 20 s, against 0.3 s with the edge cut.

### For the owner to decide
1. **Should `clean` cover points that begin in no region, on a border, or in no ring?** Take the squares (0,0)–(10,10) and (10,0)–(20,10), with values 1 and 10. A sea's label at (-0.5,5), a label on the border at (10,5), and a river's vertex at (10.5,5) in region 1 all end well inside region 0. The map is `clean`, as README.md's definition allows.
2. **Should joining erase an island that's thinner than the join distance?** Add the triangle (22,0), (26,0), (24,0.4) to region 1 of those squares, with equal values and a distance of 0.5. It comes back with no area, and the map is `clean`. If the triangle is a region of its own, the map is refused as `no_area`, though it's `clean` at a distance of 0.
3. **How far away may an island be?** README.md says that "thousands of map widths" stalls a map, but it takes far fewer. A 25 by 25 board of squares, with values within 10 times of each other and one more square 50 widths away, stalled with 423 regions out of tolerance. 550 districts with crowded cities stalled with an island about 20 widths away, and `resize_cleanly` took 53 s to give up.
