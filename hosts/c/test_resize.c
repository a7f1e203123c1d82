// Calls the built library as a tool would, at real sizes, and checks it with none of its own code.
#include <stdio.h>
#include <string.h>
#include "cartogram.h"
#include "country.h"

#define CHECK(condition) \
  if (!(condition)) fprintf(stderr, "%s:%d: failed: %s\n", __FILE__, __LINE__, #condition), exit(1)

static cartogram_ReportOrProblem resize(Country *country, cartogram_Options options) {
  return cartogram_resize(
      (cartogram_MutablePointSlice){country->vertices, country->vertex_count},
      (cartogram_MutablePointSlice){country->labels, country->district_count},
      (cartogram_RingSlice){country->rings, country->district_count},
      (cartogram_F64Slice){country->voters, country->district_count}, &options);
}

// It keeps its sign, so that a district that's inside out would be noticed.
static double area(const Country *country, size_t district) {
  cartogram_Ring ring = country->rings[district];
  long double sum = 0;
  for (int64_t i = 0; i < ring.size; i++) {
    cartogram_Point a = country->vertices[ring.first + i];
    cartogram_Point b = country->vertices[ring.first + (i + 1) % ring.size];
    sum += (long double)a.x * b.y - (long double)b.x * a.y;
  }
  return sum / 2;
}

typedef struct { cartogram_Point before, after; } Move;

static int by_start(const void *a, const void *b) { return memcmp(a, b, sizeof(cartogram_Point)); }

static void check_borders(const Country *before, const Country *after) {
  size_t count = before->vertex_count, shared = 0;
  Move *moves = calloc(count, sizeof(Move));
  CHECK(moves);
  for (size_t i = 0; i < count; i++) moves[i] = (Move){before->vertices[i], after->vertices[i]};
  qsort(moves, count, sizeof(Move), by_start);
  for (size_t i = 1; i < count; i++) {
    if (by_start(&moves[i - 1], &moves[i]) != 0) continue;
    shared++;
    CHECK(memcmp(&moves[i - 1], &moves[i], sizeof(Move)) == 0);
  }
  CHECK(shared > count / 3);
  free(moves);
}

// Returns the number of districts that miss the tolerance.
static size_t check_errors(const Country *before, const Country *after, cartogram_F64List errors, double tolerance) {
  double land = 0, voters = 0;
  for (size_t i = 0; i < before->district_count; i++) {
    land += area(before, i);
    voters += before->voters[i];
  }

  size_t misses = 0;
  CHECK(errors.size == before->district_count);
  for (size_t i = 0; i < errors.size; i++) {
    double ratio = area(after, i) / (land * before->voters[i] / voters);
    CHECK(fabs(ratio - 1 - errors.data[i]) < 1e-7 * ratio);
    misses += fabs(ratio - 1) > tolerance;
  }
  return misses;
}

static void test_success(int side, int pieces, double spread, double tolerance) {
  Country before = make_country(side, pieces, spread), after = make_country(side, pieces, spread);
  cartogram_Options options = cartogram_default_options();
  options.tolerance = tolerance;
  cartogram_ReportOrProblem result = resize(&after, options);
  CHECK(result.kind == cartogram_ReportOrProblem_ok);
  CHECK(result.ok.outcome == cartogram_Outcome_within_tolerance);
  CHECK(result.ok.tangled.size == 0);
  CHECK(check_errors(&before, &after, result.ok.errors, tolerance) == 0);
  check_borders(&before, &after);
  cartogram_drop_Report(&result.ok);
  free_country(&before);
  free_country(&after);
}

static void test_district_with_one_voter(void) {
  Country before = make_country(9, 24, 5), after = make_country(9, 24, 5);
  before.voters[40] = after.voters[40] = 1;
  cartogram_Options options = cartogram_default_options();
  options.max_grid_size = 256;
  cartogram_ReportOrProblem result = resize(&after, options);
  CHECK(result.kind == cartogram_ReportOrProblem_ok);
  CHECK(result.ok.outcome != cartogram_Outcome_within_tolerance);
  CHECK(check_errors(&before, &after, result.ok.errors, options.tolerance) == 1);
  check_borders(&before, &after);
  cartogram_drop_Report(&result.ok);
  free_country(&before);
  free_country(&after);
}

static void test_refusal(void) {
  Country before = make_country(3, 4, 5), after = make_country(3, 4, 5);
  after.voters[7] = NAN;
  cartogram_ReportOrProblem result = resize(&after, cartogram_default_options());
  CHECK(result.kind == cartogram_ReportOrProblem_failed);
  CHECK(result.failed.kind == cartogram_Problem_bad_value && result.failed.bad_value == 7);
  CHECK(memcmp(before.vertices, after.vertices, before.vertex_count * sizeof(cartogram_Point)) == 0);
  free_country(&before);
  free_country(&after);
}

static void test_null_pointers_of_an_empty_map(void) {
  cartogram_ReportOrProblem result = resize(&(Country){0}, cartogram_default_options());
  CHECK(result.kind == cartogram_ReportOrProblem_ok && result.ok.errors.size == 0);
  cartogram_drop_Report(&result.ok);
}

int main(void) {
  test_success(7, 50, 70, 1e-6);   // 49 states, to a millionth
  test_success(25, 24, 2, 0.01);   // 625 constituencies
  test_success(56, 80, 10, 0.01);  // 3,136 counties, with a million vertices
  test_district_with_one_voter();
  test_refusal();
  test_null_pointers_of_an_empty_map();
}
