// Checks that the time for a large map depends on its vertices, and hardly on how they're laid out.
// Times are compared with each other, so that the machine's speed doesn't matter.
#include <stdio.h>
#include <stdlib.h>
#include <time.h>
#include "cartogram.h"
#include "country.h"

enum { pieces = 16, ring_size = 4 * pieces, square_count = 200 * 200 };

typedef struct { int column, row, region; } Square;
typedef Square Layout(int i);

static Square block(int i) { return (Square){i % 200, i / 200, i}; }
static Square tall(int i) { return (Square){i % 4, i / 4, i}; }
static Square wide(int i) { return (Square){i / 4, i % 4, i}; }
static Square diagonal(int i) { return (Square){i / 4 + i % 4, i / 4, i}; }
static Square cross(int i) { return i % 2 ? (Square){i / 2 - 9999, 0, i} : (Square){0, i / 2 - 9999, i}; }
static Square archipelago(int i) { return (Square){2 * (i % 200), 2 * (i / 200), 0}; }

// Returns the processor time that it takes to measure a map of unit squares and look for tangles.
static double seconds_for(Layout layout) {
  static cartogram_Point vertices[square_count * ring_size];
  static cartogram_Ring rings[square_count];
  static double values[square_count];
  static const int steps[4][2] = {{1, 0}, {0, 1}, {-1, 0}, {0, -1}};
  for (int i = 0; i < square_count; i++) {
    Square square = layout(i);
    rings[i] = (cartogram_Ring){.first = i * ring_size, .size = ring_size, .region = square.region};
    values[i] = 1;
    cartogram_Point point = {square.column, square.row};
    for (int k = 0; k < ring_size; k++) {
      vertices[i * ring_size + k] = point;
      point.x += (double)steps[k / pieces][0] / pieces;
      point.y += (double)steps[k / pieces][1] / pieces;
    }
  }

  cartogram_Options options = cartogram_default_options();
  clock_t start = clock();
  cartogram_ReportOrProblem result = cartogram_resize(
      (cartogram_MutablePointSlice){vertices, square_count * ring_size}, (cartogram_MutablePointSlice){0},
      (cartogram_RingSlice){rings, square_count},
      (cartogram_F64Slice){values, layout(square_count - 1).region + 1}, &options);
  double seconds = (double)(clock() - start) / CLOCKS_PER_SEC;
  if (result.kind != cartogram_ReportOrProblem_ok || result.ok.passes != 0 || result.ok.tangled.size != 0) abort();
  cartogram_drop_Report(&result.ok);
  return seconds;
}

static bool is_quick(const char *name, Layout layout, double limit) {
  double seconds = seconds_for(layout);
  printf("%s: %.2f s, of %.2f s allowed\n", name, seconds, limit);
  return seconds <= limit;
}

// Returns the processor time that it takes to clean 676 districts that need no vertices.
static double seconds_to_clean(double step) {
  Country country = make_country(26, 24, 2);
  cartogram_Options options = cartogram_default_options();
  options.step = step;
  clock_t start = clock();
  cartogram_NewMapOrProblem result = cartogram_resize_cleanly(
      (cartogram_PointSlice){country.vertices, country.vertex_count},
      (cartogram_PointSlice){country.labels, country.ring_count},
      (cartogram_RingSlice){country.rings, country.ring_count},
      (cartogram_F64Slice){country.voters, country.district_count}, &options,
      &(cartogram_VertexOptions){.max_vertices = country.vertex_count});
  double seconds = (double)(clock() - start) / CLOCKS_PER_SEC;
  if (result.kind != cartogram_NewMapOrProblem_ok) abort();
  cartogram_drop_NewMap(&result.ok);
  free_country(&country);
  return seconds;
}

// A step that's far wider than the map puts every vertex and label at one point.
static bool is_quick_when_flattened(void) {
  double limit = 10 * seconds_to_clean(0), seconds = seconds_to_clean(1e100);
  printf("flattened: %.2f s, of %.2f s allowed\n", seconds, limit);
  return seconds <= limit;
}

static void add_circle(Country *map, double x, double y, double radius, int size, int region, bool is_hole) {
  map->rings[map->ring_count++] = (cartogram_Ring){map->vertex_count, size, region, is_hole};
  for (int i = 0; i < size; i++) {
    double angle = 2 * M_PI * i / size;
    map->vertices[map->vertex_count++] = (cartogram_Point){x + radius * cos(angle), y + radius * sin(angle)};
  }
}

// Returns half a disk, with 2n + 1 vertices and one straight edge, and room for n more. An enclave
// swells, and pushes whatever is between it and that edge through the edge.
static Country make_half_disk(int n) {
  Country map = {
    .district_count = 2,
    .ring_count = 1,
    .vertices = calloc(3 * n + 129, sizeof(cartogram_Point)),
    .rings = calloc(n, sizeof(cartogram_Ring)),
    .voters = calloc(n, sizeof(double)),
  };
  if (!map.vertices || !map.rings || !map.voters) abort();

  map.rings[0] = (cartogram_Ring){.size = 2 * n + 1};
  for (int i = 0; i <= 2 * n; i++) {
    double angle = M_PI * i / (2 * n);
    map.vertices[map.vertex_count++] = (cartogram_Point){50 - 50 * cos(angle), -50 * sin(angle)};
  }
  add_circle(&map, 50, -12, 3, 64, 0, true);
  add_circle(&map, 50, -12, 3, 64, 1, false);
  map.voters[0] = 1;
  map.voters[1] = 0.3;
  return map;
}

// Returns the processor time that it takes to resize such a map, and frees it.
static double seconds_to_resize(Country map, size_t min_tangled) {
  cartogram_Options options = cartogram_default_options();

  // Regions as small as ponds would otherwise take many passes, which isn't what this times.
  if (map.district_count > 2) options.max_passes = 4;
  clock_t start = clock();
  cartogram_ReportOrProblem result = cartogram_resize(
      (cartogram_MutablePointSlice){map.vertices, map.vertex_count}, (cartogram_MutablePointSlice){0},
      (cartogram_RingSlice){map.rings, map.ring_count}, (cartogram_F64Slice){map.voters, map.district_count}, &options);
  double seconds = (double)(clock() - start) / CLOCKS_PER_SEC;
  if (result.kind != cartogram_ReportOrProblem_ok || result.ok.tangled.size < min_tangled) abort();
  if (map.ring_count == 4 && (result.ok.outcome != cartogram_Outcome_within_tolerance || result.ok.passes != 4)) abort();
  cartogram_drop_Report(&result.ok);
  free_country(&map);
  return seconds;
}

// A detailed lake that passes through the straight edge takes about as long as more coast would.
static bool is_quick_with_lake(int n) {
  Country map = make_half_disk(n);
  add_circle(&map, 50, -4, 2, n, 0, true);
  double limit = 10 * seconds_to_resize(make_half_disk(3 * n / 2), 0), seconds = seconds_to_resize(map, 2);
  printf("lake: %.2f s, of %.2f s allowed\n", seconds, limit);
  return seconds <= limit;
}

// So does a row of ponds, however many there are, whichever way it runs, and even if they're regions.
static int count_slow_with_ponds(int n) {
  double limit = 10 * seconds_to_resize(make_half_disk(3 * n / 2), 0);
  int failures = 0;
  for (int size = 4; size <= 4000; size *= 10) {
    for (int kind = 0; kind < 3; kind++) {
      Country map = make_half_disk(n);
      bool are_regions = kind == 2;
      int count = n / size / (are_regions ? 2 : 1);
      for (int i = 0; i < count; i++) {
        double x = 40 + 20 * (i + 0.5) / count, radius = 6.0 / count;
        add_circle(&map, x, -1, radius, size, 0, true);
        if (!are_regions) continue;
        add_circle(&map, x, -1, radius, size, map.district_count, false);

        // It has as many voters for its area as the land around it.
        map.voters[map.district_count++] = size / 2.0 * sin(2 * M_PI / size) * radius * radius / (1250 * M_PI);
      }
      for (size_t i = 0; kind == 1 && i < map.vertex_count; i++) {
        map.vertices[i] = (cartogram_Point){map.vertices[i].y, map.vertices[i].x};
      }

      double seconds = seconds_to_resize(map, are_regions ? count : 1);
      printf("%d ponds of kind %d: %.2f s, of %.2f s allowed\n", count, kind, seconds, limit);
      failures += seconds > limit;
    }
  }
  return failures;
}

int main(void) {
  double limit = 10 * seconds_for(block);
  int failures = !is_quick("tall", tall, limit);
  failures += !is_quick("wide", wide, limit);
  failures += !is_quick("diagonal", diagonal, limit);
  failures += !is_quick("cross", cross, limit);
  failures += !is_quick("archipelago", archipelago, limit);
  failures += !is_quick_when_flattened();
  failures += !is_quick_with_lake(200000);
  failures += count_slow_with_ponds(100000);
  return failures;
}
