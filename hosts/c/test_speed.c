// Checks that the time for a large map depends on its vertices, and hardly on how they're laid out.
// Times are compared with each other, so that the machine's speed doesn't matter.
#include <stdio.h>
#include <stdlib.h>
#include <time.h>
#include "cartogram.h"
#include "country.h"
#include "calls.h"

// ---- Timing a call ----

// What one call reported, and the processor time that it took.
typedef struct { cartogram_Outcome outcome; int64_t passes; size_t tangled_count; double seconds; } Run;
typedef Run Call(Country *map, cartogram_Options options);

static Run run_of(const cartogram_Report *report) {
  return (Run){.outcome = report->outcome, .passes = report->passes, .tangled_count = report->tangled.size};
}

static Run resizing(Country *map, cartogram_Options options) {
  cartogram_ReportOrProblem result = resize(map, options);
  if (result.kind != cartogram_ReportOrProblem_ok) abort();
  Run run = run_of(&result.ok);
  cartogram_drop_Report(&result.ok);
  return run;
}

// This leaves no room for more vertices.
static Run cleaning(Country *map, cartogram_Options options) {
  cartogram_NewMapOrProblem result = resize_cleanly(map, options, (cartogram_VertexOptions){.max_vertices = map->vertex_count});
  if (result.kind != cartogram_NewMapOrProblem_ok) abort();
  Run run = run_of(&result.ok.report);
  cartogram_drop_NewMap(&result.ok);
  return run;
}

// Makes the call, and frees the map.
static Run timed(Call call, Country map, cartogram_Options options) {
  clock_t start = clock();
  Run run = call(&map, options);
  run.seconds = (double)(clock() - start) / CLOCKS_PER_SEC;
  free_country(&map);
  return run;
}

// A map may take ten times as long as a plain one of its size.
static bool is_quick(const char *name, Run run, Run plain) {
  printf("%s: %.2f s, of %.2f s allowed\n", name, run.seconds, 10 * plain.seconds);
  return run.seconds <= 10 * plain.seconds;
}

// Returns a map with no labels, and room for this many vertices, and rings or regions.
static Country make_empty(size_t max_vertices, size_t max_rings) {
  Country map = {
    .vertices = calloc(max_vertices, sizeof(cartogram_Point)),
    .rings = calloc(max_rings, sizeof(cartogram_Ring)),
    .voters = calloc(max_rings, sizeof(double)),
  };
  if (!map.vertices || !map.rings || !map.voters) abort();
  return map;
}

// ---- Unit squares in many layouts ----

enum { pieces = 16, ring_size = 4 * pieces, square_count = 200 * 200 };

typedef struct { int column, row, region; } Square;
typedef Square Layout(int i);

static Square block(int i) { return (Square){i % 200, i / 200, i}; }
static Square tall(int i) { return (Square){i % 4, i / 4, i}; }
static Square wide(int i) { return (Square){i / 4, i % 4, i}; }
static Square diagonal(int i) { return (Square){i / 4 + i % 4, i / 4, i}; }
static Square cross(int i) { return i % 2 ? (Square){i / 2 - 9999, 0, i} : (Square){0, i / 2 - 9999, i}; }
static Square archipelago(int i) { return (Square){2 * (i % 200), 2 * (i / 200), 0}; }

// These need no pass, so this times measuring them and looking for tangles.
static Run run_squares(Layout layout) {
  static const int directions[4][2] = {{1, 0}, {0, 1}, {-1, 0}, {0, -1}};
  Country map = make_empty(square_count * ring_size, square_count);
  map.district_count = layout(square_count - 1).region + 1;
  for (int i = 0; i < square_count; i++) {
    Square square = layout(i);
    map.rings[map.ring_count++] = (cartogram_Ring){.first = map.vertex_count, .size = ring_size, .region = square.region};
    map.voters[square.region] = 1;
    cartogram_Point point = {square.column, square.row};
    for (int k = 0; k < ring_size; k++) {
      map.vertices[map.vertex_count++] = point;
      point.x += (double)directions[k / pieces][0] / pieces;
      point.y += (double)directions[k / pieces][1] / pieces;
    }
  }

  Run run = timed(resizing, map, cartogram_default_options());
  if (run.passes != 0 || run.tangled_count != 0) abort();
  return run;
}

static int count_slow_layouts(void) {
  Run plain = run_squares(block);
  int failures = !is_quick("tall", run_squares(tall), plain);
  failures += !is_quick("wide", run_squares(wide), plain);
  failures += !is_quick("diagonal", run_squares(diagonal), plain);
  failures += !is_quick("cross", run_squares(cross), plain);
  failures += !is_quick("archipelago", run_squares(archipelago), plain);
  return failures;
}

// ---- A map that its step flattens ----

// Cleans 676 districts that need no vertices.
static Run run_with_step(double step) {
  cartogram_Options options = cartogram_default_options();
  options.step = step;
  return timed(cleaning, make_country(26, 24, 2), options);
}

// A step that's far wider than the map puts every vertex and label at one point.
static bool is_quick_when_flattened(void) {
  Run plain = run_with_step(0);
  return is_quick("flattened", run_with_step(1e100), plain);
}

// ---- Lakes and ponds that pass through a straight edge ----

static void add_circle(Country *map, double x, double y, double radius, int size, int region, bool is_hole) {
  map->rings[map->ring_count++] = (cartogram_Ring){map->vertex_count, size, region, is_hole};
  for (int i = 0; i < size; i++) {
    double angle = 2 * M_PI * i / size;
    map->vertices[map->vertex_count++] = (cartogram_Point){x + radius * cos(angle), y + radius * sin(angle)};
  }
}

// Returns half a disk, with 2n + 1 vertices and one straight edge, and room for n more. An enclave
// swells, and pushes whatever is between it and that edge through the edge.
static Country make_half_disk(int n) {
  Country map = make_empty(3 * n + 129, n);
  map.rings[map.ring_count++] = (cartogram_Ring){.size = 2 * n + 1};
  for (int i = 0; i <= 2 * n; i++) {
    double angle = M_PI * i / (2 * n);
    map.vertices[map.vertex_count++] = (cartogram_Point){50 - 50 * cos(angle), -50 * sin(angle)};
  }
  add_circle(&map, 50, -12, 3, 64, 0, true);
  add_circle(&map, 50, -12, 3, 64, 1, false);
  map.voters[map.district_count++] = 1;
  map.voters[map.district_count++] = 0.3;
  return map;
}

// The plain map spends those n more vertices on its coast.
static Run run_plain_half_disk(int n) {
  return timed(resizing, make_half_disk(3 * n / 2), cartogram_default_options());
}

// A detailed lake that passes through the straight edge takes about as long as more coast would.
static bool is_quick_with_lake(int n) {
  Run plain = run_plain_half_disk(n);
  Country map = make_half_disk(n);
  add_circle(&map, 50, -4, 2, n, 0, true);
  Run run = timed(resizing, map, cartogram_default_options());
  if (run.outcome != cartogram_Outcome_within_tolerance || run.passes != 4 || run.tangled_count < 2) abort();
  return is_quick("lake", run, plain);
}

// A row of ponds along the straight edge. They're holes, and may each be filled by a region.
typedef struct { const char *name; bool is_upright, are_regions; } Ponds;

// The ponds have `size` vertices each, and n in all.
static bool is_quick_with_ponds(Ponds ponds, int size, int n, Run plain) {
  Country map = make_half_disk(n);
  int count = n / size / (ponds.are_regions ? 2 : 1);
  for (int i = 0; i < count; i++) {
    double x = 40 + 20 * (i + 0.5) / count, radius = 6.0 / count;
    add_circle(&map, x, -1, radius, size, 0, true);
    if (!ponds.are_regions) continue;
    add_circle(&map, x, -1, radius, size, map.district_count, false);

    // It has as many voters for its area as the land around it.
    map.voters[map.district_count++] = size / 2.0 * sin(2 * M_PI / size) * radius * radius / (1250 * M_PI);
  }
  for (size_t i = 0; ponds.is_upright && i < map.vertex_count; i++) {
    map.vertices[i] = (cartogram_Point){map.vertices[i].y, map.vertices[i].x};
  }

  // Regions as small as ponds would otherwise take many passes, which isn't what this times.
  cartogram_Options options = cartogram_default_options();
  if (ponds.are_regions) options.max_passes = 4;
  Run run = timed(resizing, map, options);
  if (run.tangled_count < (size_t)(ponds.are_regions ? count : 1)) abort();
  printf("%d ", count);
  return is_quick(ponds.name, run, plain);
}

// A row of ponds is quick however many there are, whichever way it runs, and even if they're regions.
static int count_slow_with_ponds(int n) {
  Run plain = run_plain_half_disk(n);
  int failures = 0;
  for (int size = 4; size <= 4000; size *= 10) {
    failures += !is_quick_with_ponds((Ponds){.name = "ponds in a level row"}, size, n, plain);
    failures += !is_quick_with_ponds((Ponds){.name = "ponds in an upright row", .is_upright = true}, size, n, plain);
    failures += !is_quick_with_ponds((Ponds){.name = "ponds that are regions", .are_regions = true}, size, n, plain);
  }
  return failures;
}

int main(void) {
  int failures = count_slow_layouts();
  failures += !is_quick_when_flattened();
  failures += !is_quick_with_lake(200000);
  failures += count_slow_with_ponds(100000);
  return failures;
}
