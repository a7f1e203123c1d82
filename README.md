# cartogram

This C library resizes a map so that each region's area shows its value, such as its number of voters. It paints density onto a grid, lets it spread, and carries every vertex and label along until the areas are close enough. Projection, color and export are left to you, so pass coordinates that are already projected.

## Which call to use
- **Start with `resize_cleanly`.** It returns a new map, with the vertices added that it needs to bend without tangling.
- **Use `resize` if the number and order of your vertices must stay the same.** It's quicker, and moves them in place. But an edge stays straight while the ground under it bends, so borders can come to cross.

## Try it
Save this as example.c, in this folder.

```c
#include <stdio.h>
#include "cartogram.h"

int main(void) {
  // A square with two neighbors on its right. Only they have a vertex at (2, 1).
  cartogram_Point vertices[] = {{0, 0}, {2, 0}, {2, 2}, {0, 2}, {2, 0}, {3, 0}, {3, 1}, {2, 1},
                                {2, 1}, {3, 1}, {3, 2}, {2, 2}};
  cartogram_Point labels[] = {{1, 1}, {2.5, 0.5}, {2.5, 1.5}};
  cartogram_Ring rings[] = {{.first = 0, .size = 4, .region = 0}, {.first = 4, .size = 4, .region = 1},
                            {.first = 8, .size = 4, .region = 2}};
  double voters[] = {1000, 3000, 1000};

  cartogram_Options options = cartogram_default_options();
  cartogram_NewMapOrProblem result = cartogram_resize_cleanly(
      (cartogram_PointSlice){vertices, 12}, (cartogram_PointSlice){labels, 3},
      (cartogram_RingSlice){rings, 3}, (cartogram_F64Slice){voters, 3}, &options,
      &(cartogram_VertexOptions){.max_vertices = 1000});
  if (result.kind == cartogram_NewMapOrProblem_failed) return 2;  // result.failed says why.

  // Draw map->rings, with their vertices from map->after.
  cartogram_NewMap *map = &result.ok;
  bool is_clean = map->stop == cartogram_Stop_clean;
  printf("The map %s clean, with %zu vertices.\n", is_clean ? "is" : "isn't", map->after.size);
  cartogram_drop_NewMap(map);
  return is_clean ? 0 : 1;
}
```

Then build it and run it.

    stet build --lib c cartogram.stet -o dist/c
    cc -O2 -iquote dist/c example.c dist/c/libcartogram.a -pthread -lm -o dist/example
    dist/example

It prints `The map is clean, with 13 vertices.` For a picture, build hosts/c/election.c in the same way, and save what it prints as an SVG file. hosts/c/calls.h shows both calls, and dist/c/cartogram.h describes every field.

## What you pass
A region may have several rings, for its islands and its holes (`is_hole`), and they may wind either way. Its area is the ground that more of its land rings than its holes wind around. Its target is its value's share of the area that all the regions began with.

| Option | Default | Meaning |
|-|-|-|
| `tolerance` | 0.01 | How far each area may be from its target, as a fraction of it |
| `max_passes` | 100 | The most times that density is painted and spread. With 0, the map is only measured, after any joining and rounding |
| `max_grid_size` | 1024 | The most cells along the map's longer side, from 16 to 8,192. The grid only gets that fine if it needs to |
| `step` | 0 | What each resized coordinate is rounded to a multiple of, from 1e-100 to 1e100. A step of 0 rounds nothing |
| `max_vertices` | None | The most vertices in the new map. It's refused if the joined map doesn't fit |
| `join_distance` | 0 | How near a vertex has to be to an edge to be put into it. At 0 it has to be exactly on it |

The last two are only for `resize_cleanly`. It first *joins* the map, by putting each ring's vertex into any edge that it's within the join distance of, unless it's also that near to an end. Then it resizes the map, splits edges where that went wrong, and starts again. Joining never merges two corners.

With a step, the report is of the rounded map. Each coordinate is `round(x / step) * step`, so get your whole numbers by `round(x / step)`, and not by a cast. Copies of a corner that end just on either side of half a step are rounded as one. Choose a step that's small beside your smallest region, since rounding can merge vertices, flatten a region, make borders cross, or push an area past the tolerance. On maps of 676 districts, about 600 wide, a step of 0.01 kept every area within 1%, and 0.1 left a few up to 1.4% off. If it's too coarse, `resize_cleanly` may add many vertices for little gain.

## What you get back
Both calls report each region's remaining error, and an `outcome`. After the last two, the map is as far as it got.
- `within_tolerance` is the only success.
- `out_of_passes` means that more passes may help.
- `stalled` means that they stopped helping, or that rounding took the map out of the tolerance. A tiny region may need a finer grid, and a thin or tangled one more vertices.

**Look at `tangled` too, even after a success.** It lists the regions with a border that has come to cross another, or a ring that has flipped or passed wholly into or out of another. It also lists two that end up sharing over a thousandth of the smaller one, if they began by sharing under a hundred-thousandth. To cure them, give your original map to `resize_cleanly`. A second call on the result wouldn't list the tangles that it came with.

`resize_cleanly` also lists the labels that have `strayed`, from strictly inside a region to strictly outside it. Its `stop` says why it ended. After the last two, you get the best map that it tried.
- `clean` is the only success. Every region is within the tolerance, none is tangled, and no label has strayed.
- `out_of_vertices` means that a higher limit may help.
- `stalled` means that more vertices stopped helping. Try more passes if they ran out, a finer step, or a join distance if a vertex just misses the middle of a neighbor's edge.

## Limits and warnings
**A clean map can still have these faults.** Tangles and strayed labels are judged against `before`, which is your map with the added vertices in it.
- A step can shrink a small island to a point, and a join distance can flatten one that's thinner than it.
- Joining can make an overlap, so keep the join distance well under the size of your borders' bends.
- Regions can overlap by up to a thousandth, or by any amount if they began by sharing a hundred-thousandth or more.
- A label that began in the sea or on a border can end inside a region.

**A far island keeps a map from reaching the tolerance,** since one grid covers them both. A board of 625 squares, with values within ten times of each other, had 8 regions out of tolerance with no island, and 176 with one ten widths away. Move such an island closer first.

**Neighbors' corners have to match,** to within a trillionth of the largest coordinate in your rings. A crossing that's no deeper isn't a tangle, so 0.1 + 0.2 and 0.3 need no care. If corners differ by more, the map may not come clean until you make them equal.

**Running out of memory aborts the process,** unless the call is inside `cartogram_TRY`. So does passing `resize` vertices or labels that overlap another argument. The grid needs up to about 130 MB at the default size, and 6 GB and minutes at the largest.

**Some maps are slow.** On one core, `resize` took 0.1 s for 60,000 vertices, and 3 s for a million. It takes seconds for hundreds of nested or piled regions, and can take a minute for a region with thousands of long edges that cross. `resize_cleanly` took 30 to 40 s for a million vertices. For 650 simplified districts it took 0.2 to 20 s, or 50 s with values thousands of times apart. A join distance as wide as the map took 11 s for 60,000 vertices.

## What's proved
These hold for every call of `resize`, unless memory runs out or its arguments overlap.
- **Borders stay joined.** Vertices and labels that were identical are still identical, bit for bit.
- **The grid never folds.** Apart from rounding, all points are carried by one series of small strides of a grid, and none turns a cell inside out. A stride of up to 10,000 cells doesn't fold the inside of a cell either, in the grid's own units.
- **It's on your step.** Every finite coordinate is a whole number times the step, and isn't -0. Each point is rounded from where it ended, or from where a copy of its corner did, within a thousandth of a step.
- **Success means that every error is within the tolerance,** as measured on the map that you get back.
- **It keeps to `max_passes`,** and only says `out_of_passes` if it used them all. A map that's already close enough takes no pass, and without one it's only rounded.
- **Input that's out of range is refused,** and then nothing has moved. The reason is true, unless it's that a region or a value is too small to measure, which is only tested.
- **It ends, and doesn't panic,** assuming that floating-point error never puts a ring outside the grid that was laid around it. That's tested on maps from 1e-154 to 1e150 across, and a call that broke it would abort.

These hold for every call of `resize_cleanly`, unless memory runs out.
- **Your rings keep their vertices,** bit for bit and in order. Each begins with its first vertex, and keeps its place, region and hole flag. Where `sources` gives an index, the vertex is that one of yours.
- **Borders are still shared.** Edges of your map with the same two ends get the same added vertices, except in a ring of fewer than three different vertices, which gets none.
- **It's resized as `resize` would.** `resize` turns `before` into exactly the vertices, labels and report that come back, so all of the above holds for them.
- **It keeps to your limit, and says `clean` exactly when** every error is within the tolerance, and `tangled` and `strayed` are empty.
- **It refuses a coordinate, a ring, a value, a step or a join distance that's out of range.**
- **It ends, and doesn't panic,** with the same assumption as `resize`.

## What's only tested
- It's only tested that a good map is accepted, reaches the tolerance and comes out clean. The search doesn't clean every map that could be cleaned.
- Areas, targets, overlaps, tangles and strayed labels are tested against separate, slower code. Nothing proves that regions don't overlap, or the limits of a thousandth and a trillionth.
- The proofs don't say which strides are taken. So it's only tested that points follow the density, stay finite and end in their own places, that strides are short, that neighboring cells meet, and that your units are converted correctly. So is the rule that a step doesn't change the passes.
- It's only tested which vertices are added, that each of yours has its index in `sources`, that they're on or near their edges, and that vertices in no ring are kept. So is the sharing of edges that only match once they're joined, or within the trillionth.
- The reasons for stopping short are tested, and so are the reasons that `resize_cleanly` gives for a refusal.
- Speed is tested from C, on up to 2.6 million vertices. The proofs put no limit on time.
- Every pass is checked as it runs, and is undone if it would leave a region inside out or too thin to measure. A single island can still flip, and is then `tangled`.

## Working on it
The main claims are at the top of `resize` in cartogram.stet, and of `resize_cleanly` in cleaning.stet. src/tangles.stet says what's tangled, and src/cures.stet says how that's cured. NOTES.md has the finer rules. Run `stet prove` and `stet test --scripts` to check a change, and `sh slow/million.sh` to clean the largest map.
