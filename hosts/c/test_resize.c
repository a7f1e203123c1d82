// Calls the built library as a tool would, at real sizes.
#include "cartogram.h"
#include "checks.h"
#include "calls.h"

// Adds a wavy ring around a point of the checkerboard, and a label at that point.
static void add_ring(Country *country, int side, double column, double row, int region, bool is_hole) {
  enum { size = 32 };
  size_t i = country->ring_count++, first = country->vertex_count;
  country->vertex_count += size;
  country->vertices = realloc(country->vertices, country->vertex_count * sizeof(cartogram_Point));
  country->labels = realloc(country->labels, country->ring_count * sizeof(cartogram_Point));
  country->rings = realloc(country->rings, country->ring_count * sizeof(cartogram_Ring));
  CHECK(country->vertices && country->labels && country->rings);

  country->labels[i] = place(column, row, side);
  country->rings[i] = (cartogram_Ring){.first = first, .size = size, .region = region, .is_hole = is_hole};
  for (int k = 0; k < size; k++) {
    // Holes and land both come in each winding.
    double angle = ((int)row % 2 ? k : size - 1 - k) * 2 * M_PI / size, radius = 0.15 + 0.02 * sin(3 * angle);
    country->vertices[first + k] = place(column + radius * cos(angle), row + radius * sin(angle), side);
  }
}

// A third of the districts get a lake, and a third an enclave that belongs to the next district.
// Those on the west coast get an island.
static Country make_rugged_country(int side, int pieces, double spread) {
  Country country = make_country(side, pieces, spread);
  for (int i = 0; i < side * side; i++) {
    int column = i % side, row = i / side;
    if (column == 0) add_ring(&country, side, -0.6, row + 0.5, i, false);
    if (i % 3 == 0) continue;
    add_ring(&country, side, column + 0.28, row + 0.28, i, true);
    if (i % 3 == 1) continue;
    add_ring(&country, side, column + 0.28, row + 0.28, column + 1 < side ? i + 1 : i - 1, false);

    // Half of the enclaves have their own copy of the hole's vertices, and half share them.
    if (i % 2) country.rings[country.ring_count - 1].first = country.rings[country.ring_count - 2].first;
  }
  return country;
}

typedef Country Maker(int side, int pieces, double spread);

static void test_success(Maker make, int side, int pieces, double spread, double tolerance) {
  Country before = make(side, pieces, spread), after = make(side, pieces, spread);
  cartogram_Options options = cartogram_default_options();
  options.tolerance = tolerance;
  cartogram_ReportOrProblem result = resize(&after, options);
  CHECK(result.kind == cartogram_ReportOrProblem_ok);
  CHECK(result.ok.outcome == cartogram_Outcome_within_tolerance);
  CHECK(result.ok.tangled.size == 0);
  CHECK(check_errors(&before, &after, &result.ok, tolerance) == 0);
  check_borders(&before, &after);
  check_rings(&before, &after);
  check_tangles(&after, result.ok.tangled);
  cartogram_drop_Report(&result.ok);
  free_country(&before);
  free_country(&after);
}

// Values that differ widely, and few vertices, tangle some districts and not others.
static void test_tangles(Maker make, int side, int pieces, double spread) {
  Country before = make(side, pieces, spread), after = make(side, pieces, spread);
  check_tangles(&before, (cartogram_IntList){0});
  cartogram_Options options = cartogram_default_options();
  options.max_passes = 30;
  options.max_grid_size = 256;
  cartogram_ReportOrProblem result = resize(&after, options);
  CHECK(result.kind == cartogram_ReportOrProblem_ok);
  CHECK(0 < result.ok.tangled.size && result.ok.tangled.size < after.district_count);
  check_tangles(&after, result.ok.tangled);
  size_t misses = check_errors(&before, &after, &result.ok, options.tolerance);
  CHECK((misses == 0) == (result.ok.outcome == cartogram_Outcome_within_tolerance));
  check_borders(&before, &after);
  cartogram_drop_Report(&result.ok);
  free_country(&before);
  free_country(&after);
}

static void test_district_with_one_voter(void) {
  Country before = make_country(9, 24, 5), after = make_country(9, 24, 5);
  before.voters[40] = after.voters[40] = 1;
  cartogram_Options options = cartogram_default_options();
  options.max_grid_size = 256;
  cartogram_ReportOrProblem result = resize(&after, options);
  CHECK(result.kind == cartogram_ReportOrProblem_ok);
  CHECK(result.ok.outcome != cartogram_Outcome_within_tolerance);
  CHECK(check_errors(&before, &after, &result.ok, options.tolerance) == 1);
  check_borders(&before, &after);
  cartogram_drop_Report(&result.ok);
  free_country(&before);
  free_country(&after);
}

static void round_points(cartogram_Point *points, size_t count, double step) {
  for (size_t i = 0; i < count; i++) {
    double x = round(points[i].x / step), y = round(points[i].y / step);
    points[i] = (cartogram_Point){x == 0 ? 0 : x * step, y == 0 ? 0 : y * step};
  }
}

// A step gives just what the tool's own rounding would, and the report is of that map.
static void test_step(int side, int pieces, double spread, double step, cartogram_Outcome outcome) {
  Country before = make_country(side, pieces, spread), after = make_country(side, pieces, spread);
  Country by_hand = make_country(side, pieces, spread);
  cartogram_Options options = cartogram_default_options();
  cartogram_ReportOrProblem plain = resize(&by_hand, options);
  CHECK(plain.kind == cartogram_ReportOrProblem_ok && plain.ok.outcome == cartogram_Outcome_within_tolerance);
  round_points(by_hand.vertices, by_hand.vertex_count, step);
  round_points(by_hand.labels, by_hand.ring_count, step);

  options.step = step;
  cartogram_ReportOrProblem result = resize(&after, options);
  CHECK(result.kind == cartogram_ReportOrProblem_ok && result.ok.outcome == outcome);
  CHECK(memcmp(after.vertices, by_hand.vertices, after.vertex_count * sizeof(cartogram_Point)) == 0);
  CHECK(memcmp(after.labels, by_hand.labels, after.ring_count * sizeof(cartogram_Point)) == 0);
  size_t misses = check_errors(&before, &after, &result.ok, options.tolerance);
  CHECK((misses == 0) == (outcome == cartogram_Outcome_within_tolerance));
  check_joined(&before, &after);
  cartogram_drop_Report(&plain.ok);
  cartogram_drop_Report(&result.ok);
  free_country(&before);
  free_country(&after);
  free_country(&by_hand);
}

static void test_refusal(void) {
  Country before = make_country(3, 4, 5), after = make_country(3, 4, 5);
  after.voters[7] = NAN;
  cartogram_ReportOrProblem result = resize(&after, cartogram_default_options());
  CHECK(result.kind == cartogram_ReportOrProblem_failed);
  CHECK(result.failed.kind == cartogram_Problem_bad_value && result.failed.bad_value == 7);
  cartogram_Options options = cartogram_default_options();
  options.step = -1;
  result = resize(&after, options);
  CHECK(result.kind == cartogram_ReportOrProblem_failed && result.failed.kind == cartogram_Problem_bad_step);
  CHECK(memcmp(before.labels, after.labels, before.ring_count * sizeof(cartogram_Point)) == 0);
  CHECK(memcmp(before.vertices, after.vertices, before.vertex_count * sizeof(cartogram_Point)) == 0);
  free_country(&before);
  free_country(&after);
}

static void test_null_pointers_of_an_empty_map(void) {
  cartogram_ReportOrProblem result = resize(&(Country){0}, cartogram_default_options());
  CHECK(result.kind == cartogram_ReportOrProblem_ok && result.ok.errors.size == 0);
  cartogram_drop_Report(&result.ok);
}

static bool are_same(const cartogram_Point *one, const cartogram_Point *other, size_t count) {
  return memcmp(one, other, count * sizeof(cartogram_Point)) == 0;
}

// Each ring has all of its own vertices in order, and the country that was passed is as it was.
static void check_sources(const Country *original, const Country *passed, const cartogram_NewMap *map) {
  CHECK(are_same(original->vertices, passed->vertices, original->vertex_count));
  CHECK(are_same(original->labels, passed->labels, original->ring_count));
  CHECK(map->rings.size == original->ring_count);
  for (size_t i = 0; i < map->rings.size; i++) {
    cartogram_Ring ring = map->rings.data[i];
    int64_t next = original->rings[i].first;
    for (int64_t k = ring.first; k < ring.first + ring.size; k++) {
      if (!map->sources.data[k].is_some) continue;
      CHECK(map->sources.data[k].value == next);
      CHECK(are_same(&map->before.data[k], &original->vertices[next++], 1));
    }
    CHECK(next == original->rings[i].first + original->rings[i].size);
  }
}

// These maps don't come out clean as they are, and may have up to `allowance` more vertices.
static void test_cleaning(Maker make, int side, int pieces, double spread, int64_t allowance) {
  Country original = make(side, pieces, spread), passed = make(side, pieces, spread);
  int64_t limit = original.vertex_count + allowance;
  cartogram_Options options = cartogram_default_options();
  cartogram_NewMapOrProblem result = resize_cleanly(&passed, options, (cartogram_VertexOptions){.max_vertices = limit});
  CHECK(result.kind == cartogram_NewMapOrProblem_ok);
  cartogram_NewMap *map = &result.ok;
  CHECK(map->stop == cartogram_Stop_clean && map->strayed.size == 0 && map->report.tangled.size == 0);
  CHECK(original.vertex_count < map->before.size && (int64_t)map->before.size <= limit);
  check_sources(&original, &passed, map);

  Country before = {original.district_count, original.ring_count, map->before.size,
                    map->before.data, passed.labels, map->rings.data, original.voters};
  Country after = before;
  after.vertices = map->after.data;
  after.labels = map->labels.data;
  CHECK(check_errors(&before, &after, &map->report, 0.01) == 0);
  check_borders(&before, &after);
  check_rings(&before, &after);
  check_tangles(&after, map->report.tangled);

  cartogram_ReportOrProblem again = resize(&before, options);
  CHECK(again.kind == cartogram_ReportOrProblem_ok && again.ok.passes == map->report.passes);
  CHECK(are_same(before.vertices, after.vertices, after.vertex_count));
  CHECK(are_same(before.labels, after.labels, after.ring_count));
  cartogram_drop_Report(&again.ok);
  cartogram_drop_NewMap(map);
  free_country(&original);
  free_country(&passed);
}

static void test_refusals_of_cleaning(void) {
  Country country = make_country(3, 4, 5);
  cartogram_Options options = cartogram_default_options();
  cartogram_NewMapOrProblem result = resize_cleanly(&country, options, (cartogram_VertexOptions){.max_vertices = 143});
  CHECK(result.kind == cartogram_NewMapOrProblem_failed && result.failed.kind == cartogram_Problem_bad_max_vertices);
  result = resize_cleanly(&country, options, (cartogram_VertexOptions){.max_vertices = 144, .join_distance = NAN});
  CHECK(result.kind == cartogram_NewMapOrProblem_failed && result.failed.kind == cartogram_Problem_bad_join_distance);
  free_country(&country);

  result = resize_cleanly(&(Country){0}, options, (cartogram_VertexOptions){0});
  CHECK(result.kind == cartogram_NewMapOrProblem_ok && result.ok.stop == cartogram_Stop_clean);
  cartogram_drop_NewMap(&result.ok);
}

int main(int argument_count, char **arguments) {
  if (argument_count > 1 && strcmp(arguments[1], "--slow") == 0) {
    test_cleaning(make_country, 56, 80, 100, 100000);  // 3,136 counties, with a million vertices
    return 0;
  }

  test_success(make_country, 7, 50, 70, 1e-6);   // 49 states, to a millionth
  test_success(make_country, 25, 24, 2, 0.01);   // 625 constituencies
  test_success(make_country, 56, 80, 10, 0.01);  // 3,136 counties, with a million vertices
  test_success(make_rugged_country, 7, 50, 70, 1e-6);
  test_success(make_rugged_country, 25, 24, 2, 0.01);
  test_success(make_rugged_country, 56, 80, 10, 0.01);
  test_tangles(make_country, 25, 24, 100);
  test_tangles(make_rugged_country, 56, 12, 100);
  test_district_with_one_voter();
  test_step(26, 24, 2, 0.01, cartogram_Outcome_within_tolerance);
  test_step(26, 24, 2, 0.1, cartogram_Outcome_stalled);  // Rounding takes a district past 1%.
  test_step(56, 80, 10, 0.001, cartogram_Outcome_within_tolerance);
  test_refusal();
  test_null_pointers_of_an_empty_map();
  test_cleaning(make_country, 7, 2, 70, 400);     // 49 states, with two edges to a border
  test_cleaning(make_country, 26, 2, 100, 5000);  // 676 constituencies
  test_cleaning(make_rugged_country, 25, 4, 30, 20000);
  test_refusals_of_cleaning();
}
