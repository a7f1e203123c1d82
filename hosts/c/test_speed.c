// Checks that the time for a large map depends on its vertices, and hardly on how they're laid out.
// Times are compared with each other, so that the machine's speed doesn't matter.
#include <stdio.h>
#include <stdlib.h>
#include <time.h>
#include "cartogram.h"
#include "country.h"

enum { pieces = 16, ring_size = 4 * pieces, square_count = 200 * 200 };

typedef struct { int column, row, region; } Square;
typedef Square Layout(int i);

static Square block(int i) { return (Square){i % 200, i / 200, i}; }
static Square tall(int i) { return (Square){i % 4, i / 4, i}; }
static Square wide(int i) { return (Square){i / 4, i % 4, i}; }
static Square diagonal(int i) { return (Square){i / 4 + i % 4, i / 4, i}; }
static Square cross(int i) { return i % 2 ? (Square){i / 2 - 9999, 0, i} : (Square){0, i / 2 - 9999, i}; }
static Square archipelago(int i) { return (Square){2 * (i % 200), 2 * (i / 200), 0}; }

// Returns the processor time that it takes to measure a map of unit squares and look for tangles.
static double seconds_for(Layout layout) {
  static cartogram_Point vertices[square_count * ring_size];
  static cartogram_Ring rings[square_count];
  static double values[square_count];
  static const int steps[4][2] = {{1, 0}, {0, 1}, {-1, 0}, {0, -1}};
  for (int i = 0; i < square_count; i++) {
    Square square = layout(i);
    rings[i] = (cartogram_Ring){.first = i * ring_size, .size = ring_size, .region = square.region};
    values[i] = 1;
    cartogram_Point point = {square.column, square.row};
    for (int k = 0; k < ring_size; k++) {
      vertices[i * ring_size + k] = point;
      point.x += (double)steps[k / pieces][0] / pieces;
      point.y += (double)steps[k / pieces][1] / pieces;
    }
  }

  cartogram_Options options = cartogram_default_options();
  clock_t start = clock();
  cartogram_ReportOrProblem result = cartogram_resize(
      (cartogram_MutablePointSlice){vertices, square_count * ring_size}, (cartogram_MutablePointSlice){0},
      (cartogram_RingSlice){rings, square_count},
      (cartogram_F64Slice){values, layout(square_count - 1).region + 1}, &options);
  double seconds = (double)(clock() - start) / CLOCKS_PER_SEC;
  if (result.kind != cartogram_ReportOrProblem_ok || result.ok.passes != 0 || result.ok.tangled.size != 0) abort();
  cartogram_drop_Report(&result.ok);
  return seconds;
}

static bool is_quick(const char *name, Layout layout, double limit) {
  double seconds = seconds_for(layout);
  printf("%s: %.2f s, of %.2f s allowed\n", name, seconds, limit);
  return seconds <= limit;
}

// Returns the processor time that it takes to clean 676 districts that need no vertices.
static double seconds_to_clean(double step) {
  Country country = make_country(26, 24, 2);
  cartogram_Options options = cartogram_default_options();
  options.step = step;
  clock_t start = clock();
  cartogram_NewMapOrProblem result = cartogram_resize_cleanly(
      (cartogram_PointSlice){country.vertices, country.vertex_count},
      (cartogram_PointSlice){country.labels, country.ring_count},
      (cartogram_RingSlice){country.rings, country.ring_count},
      (cartogram_F64Slice){country.voters, country.district_count}, &options,
      &(cartogram_VertexOptions){.max_vertices = country.vertex_count});
  double seconds = (double)(clock() - start) / CLOCKS_PER_SEC;
  if (result.kind != cartogram_NewMapOrProblem_ok) abort();
  cartogram_drop_NewMap(&result.ok);
  free_country(&country);
  return seconds;
}

// A step that's far wider than the map puts every vertex and label at one point.
static bool is_quick_when_flattened(void) {
  double limit = 10 * seconds_to_clean(0), seconds = seconds_to_clean(1e100);
  printf("flattened: %.2f s, of %.2f s allowed\n", seconds, limit);
  return seconds <= limit;
}

int main(void) {
  double limit = 10 * seconds_for(block);
  int failures = !is_quick("tall", tall, limit);
  failures += !is_quick("wide", wide, limit);
  failures += !is_quick("diagonal", diagonal, limit);
  failures += !is_quick("cross", cross, limit);
  failures += !is_quick("archipelago", archipelago, limit);
  failures += !is_quick_when_flattened();
  return failures;
}
