# cartogram

A library for C that resizes a map, so that each region's area shows its value, such as its number of voters. It paints density onto a grid, lets it spread, and carries every vertex and label along with the flow, in place, until the areas are close enough. A second call first adds the vertices that a simplified map needs, so that it doesn't tangle. Projection, color and export are left to you, so pass coordinates that are already projected.

## Try it

    stet build --lib c cartogram.stet -o dist/c
    cc -O2 -iquote dist/c hosts/c/election.c dist/c/libcartogram.a -pthread -lm -o dist/election
    dist/election > dist/election.svg

That draws a made-up election map, before and after `resize_cleanly`, which is described below. This smaller caller of `resize` compiles in the same way:

```c
#include <stdio.h>
#include "cartogram.h"

int main(void) {
  // Two squares. Both have the vertices of the border between them, which keeps it joined.
  cartogram_Point vertices[] = {{0, 0}, {1, 0}, {1, 1}, {0, 1}, {1, 0}, {2, 0}, {2, 1}, {1, 1}};
  cartogram_Point labels[] = {{0.5, 0.5}, {1.5, 0.5}};
  cartogram_Ring rings[] = {{.first = 0, .size = 4, .region = 0}, {.first = 4, .size = 4, .region = 1}};
  double voters[] = {1000, 3000};

  cartogram_Options options = cartogram_default_options();
  cartogram_ReportOrProblem result = cartogram_resize(
      (cartogram_MutablePointSlice){vertices, 8}, (cartogram_MutablePointSlice){labels, 2},
      (cartogram_RingSlice){rings, 2}, (cartogram_F64Slice){voters, 2}, &options);
  if (result.kind == cartogram_ReportOrProblem_failed) return 2;  // result.failed says why.

  for (size_t i = 0; i < result.ok.errors.size; i++) {
    printf("Region %zu is off by %+.2f%%.\n", i, 100 * result.ok.errors.data[i]);
  }
  bool is_good = result.ok.outcome == cartogram_Outcome_within_tolerance && result.ok.tangled.size == 0;
  cartogram_drop_Report(&result.ok);
  return is_good ? 0 : 1;
}
```

A region may have several rings, for its islands and its holes (`is_hole`), and they may wind either way. Its area is the ground that more of its land rings than its holes wind around, so both loops of a figure of eight count, and a hole only cuts out the land that's under it. Its target is its value's share of the area that all the regions began with. dist/c/cartogram.h describes every field.

| Option | Default | Meaning |
|-|-|-|
| `tolerance` | 0.01 | How far each area may be from its target, as a fraction of it |
| `max_passes` | 100 | The most times that density is painted and spread. With 0, the map is only measured, after any rounding |
| `max_grid_size` | 1024 | The most cells along the map's longer side, from 16 to 8,192. The grid starts coarse, and only gets finer as needed |
| `step` | 0 | What each resized coordinate is rounded to a multiple of, in the map's units. It's from 1e-100 to 1e100, or 0 for no rounding. Any other is refused as `bad_step` |

The report has each region's remaining error, and one of three outcomes. After the last two, the map is as far as it got.
- `within_tolerance` is the only success.
- `out_of_passes` means that a higher limit would have tried more passes, which may help.
- `stalled` means that they stopped helping, or that rounding took the map out of the tolerance. A region that has to be tiny may need a finer grid, and a thin or tangled one may need more vertices. One grid covers the whole map, so an island that's thousands of map widths away stalls it too.

**Look at `tangled` too.** `resize` never adds a vertex, so an edge stays straight while the ground under it bends, and a border beside it can come to cross it. An islet can even pass right through it, or flip over. The report lists the regions where that happened, even after a success. To cure them, give your original map to `resize_cleanly`. A second call on the result wouldn't list the tangles that it came with.

Two limits say what's a tangle, in both calls, with or without a step.
- **A thousandth.** Two regions are always listed if they end up sharing over a thousandth of the smaller one's area, having begun by sharing under a hundred-thousandth. Borders that have come to cross are listed even if the overlap is smaller. Regions that only touch aren't.
- **A trillionth.** Corners that differ by no more than a trillionth of the largest coordinate in your rings, ignoring sign, are one corner, and a crossing that's no deeper isn't a tangle. So computed corners, such as 0.1 + 0.2 and 0.3, need no care. Corners that differ by more are different corners, and the map may not come clean until you make them equal.

On one core, 625 districts with 60,000 vertices took 0.1 s, and 3,136 with a million took 3 s. A lake that passed through a straight border took 1 s, on a map of 600,000. A region that has thousands of long edges crossing each other can take a minute to measure, and hundreds of regions that are nested or piled on each other take seconds. The grid needs up to about 130 MB at the default size, and 6 GB and minutes at the largest. Running out of memory, or passing `vertices` and `labels` that overlap another argument, aborts the process unless the call is inside `cartogram_TRY`.

## Rounding to a step
To store a map as whole numbers of some step, such as a tenth of a pixel, set `options.step = 0.1` for either call. Every resized vertex and label then comes back at the nearest multiple, whatever the outcome, and even if it's in no ring or no pass was taken. That's `round(x / step) * step`, with halves going away from zero, and it's never -0. A double can't hold 0.1 exactly, so get your whole numbers by `round(x / step)`, and not by a cast. Copies of one corner that end just on either side of half a step are rounded the same way, so that their border isn't torn.

`resize` takes the same passes as with no step, and then rounds. **The report is of the rounded map:** its errors, its outcome and `tangled`, and for `resize_cleanly`, `strayed` and `stop` too. The map `before` resizing isn't rounded.

So choose a step that's small beside your smallest region. Rounding can merge vertices, flatten a region, make borders cross, or push an area past the tolerance. On four maps of 676 districts, about 600 wide, a step of 0.01 kept every area within 1%. A step of 0.1 left a few districts up to 1.4% off, which is `stalled`. `resize_cleanly` tries to cure that with vertices as usual, and did for those four. But if the step is too coarse, it may add many for little gain.

## Adding the vertices that a map needs
`resize_cleanly` takes the same map, changes nothing that you pass, and returns a new one. It tries to make that one *clean*: every region is within the tolerance, none is tangled, and no label has strayed. A label has strayed if it began strictly inside a region, and ends strictly outside it.

```c
#include <stdio.h>
#include "cartogram.h"

int main(void) {
  // A square with two neighbors on its right. Only they have a vertex at (2, 1).
  cartogram_Point vertices[] = {{0, 0}, {2, 0}, {2, 2}, {0, 2}, {2, 0}, {3, 0}, {3, 1}, {2, 1},
                                {2, 1}, {3, 1}, {3, 2}, {2, 2}};
  cartogram_Point labels[] = {{1, 1}, {2.5, 0.5}, {2.5, 1.5}};
  cartogram_Ring rings[] = {{.first = 0, .size = 4, .region = 0}, {.first = 4, .size = 4, .region = 1},
                            {.first = 8, .size = 4, .region = 2}};
  double voters[] = {1000, 3000, 1000};

  cartogram_Options options = cartogram_default_options();
  cartogram_NewMapOrProblem result = cartogram_resize_cleanly(
      (cartogram_PointSlice){vertices, 12}, (cartogram_PointSlice){labels, 3},
      (cartogram_RingSlice){rings, 3}, (cartogram_F64Slice){voters, 3}, &options,
      &(cartogram_VertexOptions){.max_vertices = 1000});
  if (result.kind == cartogram_NewMapOrProblem_failed) return 2;  // result.failed says why.

  cartogram_NewMap *map = &result.ok;
  for (size_t i = 0; i < map->before.size; i++) {
    cartogram_Point from = map->before.data[i], to = map->after.data[i];
    printf("(%g, %g) moves to (%g, %g)%s.\n", from.x, from.y, to.x, to.y,
           map->sources.data[i].is_some ? "" : ", and was added");
  }
  bool is_clean = map->stop == cartogram_Stop_clean;
  cartogram_drop_NewMap(map);
  return is_clean ? 0 : 1;
}
```

| Vertex option | Default | Meaning |
|-|-|-|
| `max_vertices` | None | The most vertices in the new map. One that's too small for the joined map is refused as `bad_max_vertices` |
| `join_distance` | 0 | How near a vertex has to be to an edge to be put into it, in the map's units. One that's negative or not finite is refused as `bad_join_distance` |

First it joins: a ring's vertex that's within the join distance of an edge, and farther than that from its ends, is put into that edge. At 0 it has to be exactly on it. Then it resizes the map, splits edges where that went wrong, and starts again, until the map is clean. Every copy of a border gets the same vertices, and a vertex that only rounding kept from joining is put in if the map needs it. With `max_passes` at 0 it only joins, and rounds to any step.

A join distance cures one thing: a vertex that's meant to be partway along a neighbor's edge, but misses it by more than rounding. It never merges two corners, so it's no cure for corners that differ.

The new map has its vertices `before` and `after` resizing, index for index, with its `rings`, the moved `labels`, the indexes of those that `strayed`, and the `report` of `resize`. Each ring has vertices of its own, ring after ring, and those in no ring come last. `sources` has each one's index in your list, or none if it was added. `stop` is one of three reasons. After the last two, you get the best map that it tried, which may be the one that's only joined.
- `clean` is the only success.
- `out_of_vertices` means that a higher limit would have tried more vertices, which may help.
- `stalled` means that they stopped helping. If `report.outcome` is `out_of_passes`, allow more passes. If regions are tangled where one's vertex just misses the middle of another's edge, try a join distance that covers the gap. With a step, try a finer one.

Each round costs a resize, and one that stalls is the slowest kind. On one core, 650 districts with one or two edges to a border took 0.2 to 20 s, and up to 50 s if their values differed by thousands of times. 3,136 with a million vertices took 30 s. A join distance as wide as the map compares every vertex with every edge, which took 11 s for 60,000.

## What's proved
These hold for every call of `resize`, unless memory runs out or its arguments overlap.
- **Borders stay joined.** Vertices and labels that were identical are still identical, bit for bit.
- **The grid never folds.** Apart from rounding to your `step`, all points are carried by one series of small moves of a grid, and no move turns a cell inside out. The proof doesn't say which moves those are. So it's only tested that points follow the density, and that each ends in its own place and not another's.
- **A move doesn't fold the inside of a cell either.** Of two points in a cell, the one that was mainly to the right of the other, or mainly above it, still is, by about a fifth as much or more. This is proved in the grid's units, for a move of up to 10,000 cells. It's only tested that moves are that short, that neighboring cells meet, and that your units are converted correctly.
- **It's on your step.** With a `step`, every finite coordinate that comes back is a whole number times it, and isn't -0. Each point is rounded from where it ended, or from where another copy of its corner did, within a thousandth of a step. It's only tested that they're all finite, that those are the places that they'd have with no step, and that a step of 0 gives the same answers as before the option existed.
- **Success means that every error is within the tolerance.** Each region has an error, measured on the map that you get back, and the outcome is `within_tolerance` exactly when all of them are within it. The measuring of areas and targets is only tested.
- **It keeps to `max_passes`,** and only says `out_of_passes` if it used them all. A map that's already within the tolerance takes no pass. Without a pass, nothing moves except by rounding to your step.
- **A coordinate, a ring, a value or an option that's out of range is refused.** After any refusal, nothing has moved. The reason is true, except that it's only tested which regions and values are too small to measure (`no_area` and `bad_value`).
- **It ends, and doesn't panic,** assuming that floating-point error never puts a ring outside the grid that was laid around it. That's tested on a grid of every size, with maps from 1e-154 to 1e150 across, and a call that broke it would abort. The proof puts no limit on time.

These hold for every call of `resize_cleanly`, unless memory runs out.
- **Your rings keep their vertices.** Each keeps its place, region and hole flag, begins with its first vertex, and has all of its vertices, bit for bit and in order. Where `sources` gives an index, the vertex is that one of yours. It's only tested that added vertices are on or near their edges, so that outlines keep their shape, and that vertices in no ring are kept.
- **Borders are still shared.** Edges of your map with the same two ends, in either direction, get the same added vertices. For edges that only match once they're joined, or whose ends differ within the trillionth, that's only tested. A ring of fewer than three different vertices gets none.
- **It's resized as `resize` would.** `resize` turns `before` into exactly the vertices, labels and report that come back, so all that's proved above holds for them.
- **It keeps to your limit, and says `clean` exactly when** every error is within the tolerance, and `tangled` and `strayed` are empty.
- **A coordinate, a ring, a value, a step or a join distance that's out of range is refused.** It's only tested that the reason and the index are those that `resize` gives.
- **It ends, and doesn't panic,** with the same assumption as `resize`.

Two things aren't proved for either call.
- **That regions don't overlap.** Edges stay straight, so they can cross even though the grid doesn't fold. What's listed in `tangled` and `strayed` is only tested, and so are both limits above. Even a `clean` map can have an overlap of up to a thousandth, or of any size between regions that began by sharing a hundred-thousandth or more.
- **That a good map is accepted, reaches the tolerance or comes out clean.** That's only tested.

## What's only tested or checked
- Checked on every pass: one that would leave a region inside out, taking its rings together, or with too little area to measure, is undone. A single island can still flip if the rest of its region outweighs it, and is then listed in `tangled`. Rounding to a step is never undone.
- Tested on generated maps of odd sizes and shapes, with holes, islands and labels: that the results are finite, and that the errors agree with the area that's drawn, even where rings are twisted.
- Tested: that `stalled` is never said where a higher limit would try another pass, and that a map of 2.6 million vertices that's tall, wide or all islands takes under ten times as long to measure and search as a square one. So does one whose lake or ponds pass through a border, beside one with none.
- Tested from C, on up to 3,136 districts with lakes, enclaves, islands and a million vertices: that maps reach the tolerance, that no two vertices merge, and that each ring keeps its winding and its label. Neither of the last two is promised on every map, since an edge stays straight while the ground under it bends.
- Tested against separate code: the painting (clipping), the diffusion (the heat equation), covered areas (strips, in Stet and in C), the areas that regions share (strips), and the list of tangles (trying every pair of edges in Stet and in C, and every pair of rings in Stet).
- Tested on generated maps, in both calls: that no overlap of over a thousandth is left out of `tangled`, and that blurring corners within the trillionth changes neither the tangles nor the vertices that are added.
- Tested with a step: the rounding (whole numbers, and C's `round` on a million vertices), that the errors, tangles and strayed labels are those of the rounded map, and that a step which flattens the whole map isn't slow.
- Tested for `resize_cleanly`, against separate code: which vertices join, and in what order (whole numbers), and which labels have strayed (looking all around each).
- Tested on generated maps: that vertices from splitting lie on their edges, that each of your vertices has its index, and that the new list is in the order described. Tested on examples: that a map that needs nothing gets nothing, the two reasons for stopping short, and that maps do come out clean, including those with thin lakes, squashed borders or a million vertices. The search isn't promised to clean every map that could be cleaned.

The main claims are at the top of `resize` in cartogram.stet and `resize_cleanly` in cleaning.stet, and `borders_are_shared` is in src/borders.stet. The tests are in the .tests files, and in hosts/c/test_resize.c and test_speed.c, which test/hosts.sh runs. slow/million.sh cleans the largest map.
