# cartogram

A library for C that resizes a map, so that each region's area shows its value, such as its number of voters. It paints density onto a grid, lets it spread, and carries every vertex and label along with the flow, in place, until the areas are close enough. Projection, color and export are left to you, so pass coordinates that are already projected.

## Try it

    stet build --lib c cartogram.stet -o dist/c
    cc -O2 -iquote dist/c hosts/c/election.c dist/c/libcartogram.a -pthread -lm -o dist/election
    dist/election > dist/election.svg

That draws a made-up election map, before and after. This smaller caller compiles in the same way:

```c
#include <stdio.h>
#include "cartogram.h"

int main(void) {
  // Two squares. Both have the vertices of the border between them, which keeps it joined.
  cartogram_Point vertices[] = {{0, 0}, {1, 0}, {1, 1}, {0, 1}, {1, 0}, {2, 0}, {2, 1}, {1, 1}};
  cartogram_Point labels[] = {{0.5, 0.5}, {1.5, 0.5}};
  cartogram_Ring rings[] = {{.first = 0, .size = 4, .region = 0}, {.first = 4, .size = 4, .region = 1}};
  double voters[] = {1000, 3000};

  cartogram_Options options = cartogram_default_options();
  cartogram_ReportOrProblem result = cartogram_resize(
      (cartogram_MutablePointSlice){vertices, 8}, (cartogram_MutablePointSlice){labels, 2},
      (cartogram_RingSlice){rings, 2}, (cartogram_F64Slice){voters, 2}, &options);
  if (result.kind == cartogram_ReportOrProblem_failed) return 2;  // result.failed says why.

  for (size_t i = 0; i < result.ok.errors.size; i++) {
    printf("Region %zu is off by %+.2f%%.\n", i, 100 * result.ok.errors.data[i]);
  }
  bool is_good = result.ok.outcome == cartogram_Outcome_within_tolerance && result.ok.tangled.size == 0;
  cartogram_drop_Report(&result.ok);
  return is_good ? 0 : 1;
}
```

A region may have several rings, for its islands and its holes (`is_hole`), and they may wind either way. Its target is its value's share of the area that all the regions began with. dist/c/cartogram.h describes every field.

| Option | Default | Meaning |
|-|-|-|
| `tolerance` | 0.01 | How far each area may be from its target, as a fraction of it |
| `max_passes` | 100 | The most times that density is painted and spread. With 0, the map is only measured |
| `max_grid_size` | 1024 | The most cells along the map's longer side, from 16 to 8,192. The grid starts coarse, and only gets finer as needed |

The report has each region's remaining error, and one of three outcomes. After the last two, the map is as far as it got.
- `within_tolerance` is the only success.
- `out_of_passes` means that more passes may help.
- `stalled` means that they stopped helping. A region that has to be tiny may need a finer grid, and a thin one with few vertices may need more.

**Look at `tangled` too.** No vertex is ever added, so an edge stays straight while the ground under it bends, and a border beside it can come to cross it. The report lists the regions where that happened, even after a success. Split their long edges, on both sides of the border, and run it again.

On one core, 625 districts with 60,000 vertices took 0.1 s, and 3,136 with a million took 3 s. The grid needs up to about 130 MB at the default size, and 6 GB and minutes at the largest. Running out of memory, or passing `vertices` and `labels` that overlap another argument, aborts the process unless the call is inside `cartogram_TRY`.

## What's proved
These hold for every call that returns.
- Vertices and labels that were identical are still identical, bit for bit.
- No step of the flow turns a grid cell inside out. Blending a point's move from its cell's corners is only tested.
- Each step leaves every point at its own place in the list, moved by where it was and nothing else. That they're copied back in the same order is only tested.
- There's an error for each region, measured on the map that you get back, and the outcome is `within_tolerance` exactly when all of them are within the tolerance. The arithmetic of areas and targets is only tested, against separate code in Stet and in C.
- When input is refused, nothing has moved.

## What's only tested or checked
- Tested: that maps do reach the tolerance, which input is refused, the painting (against clipping), the diffusion (against the heat equation), the search for tangles (against trying every pair), and that odd input doesn't panic.
- Checked on every pass: one that would turn a region inside out, taking its rings together, is undone.

The tests are in the .tests files, and in hosts/c/test_resize.c, which test/hosts.sh runs.
