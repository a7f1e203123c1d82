// Checks a resized country against the one that it began as, with none of the library's code.
#include <stdio.h>
#include <string.h>
#include "country.h"

#define CHECK(condition) \
  if (!(condition)) fprintf(stderr, "%s:%d: failed: %s\n", __FILE__, __LINE__, #condition), exit(1)

// Going past a ring's last vertex comes back to its first.
static cartogram_Point vertex(const Country *country, cartogram_Ring ring, int64_t i) {
  return country->vertices[ring.first + i % ring.size];
}

static double signed_area(const Country *country, cartogram_Ring ring) {
  long double sum = 0;
  for (int64_t i = 0; i < ring.size; i++) {
    cartogram_Point a = vertex(country, ring, i), b = vertex(country, ring, i + 1);
    sum += (long double)a.x * b.y - (long double)b.x * a.y;
  }
  return sum / 2;
}

// A ring that's been turned inside out counts with the wrong sign, so that it would be noticed.
static double area(const Country *before, const Country *after, size_t district) {
  double sum = 0;
  for (size_t i = 0; i < before->ring_count; i++) {
    cartogram_Ring ring = before->rings[i];
    if (ring.region != (int64_t)district) continue;
    sum += ((signed_area(before, ring) < 0) == ring.is_hole ? 1 : -1) * signed_area(after, ring);
  }
  return sum;
}

typedef struct { cartogram_Point from, to; size_t ring; double height; } Side;

static int by_value(const void *a, const void *b) { return (*(double *)a > *(double *)b) - (*(double *)a < *(double *)b); }
static int by_height(const void *a, const void *b) { return by_value(&((Side *)a)->height, &((Side *)b)->height); }

// Returns what's inside more of a district's land rings than holes, even if they cross. It cuts the
// plane into upright strips in which no sides meet, and goes up the middle of each.
static double drawn_area(const Country *country, size_t district) {
  enum { max_sides = 256 };
  static Side sides[max_sides], stack[max_sides];
  static double cuts[max_sides * max_sides];
  size_t side_count = 0, cut_count = 0;
  for (size_t i = 0; i < country->ring_count; i++) {
    cartogram_Ring ring = country->rings[i];
    for (int64_t k = 0; ring.region == (int64_t)district && k < ring.size; k++) {
      CHECK(side_count < max_sides);
      cartogram_Point a = vertex(country, ring, k), b = vertex(country, ring, k + 1);
      cuts[cut_count++] = a.x;
      for (size_t j = 0; j < side_count; j++) {
        cartogram_Point c = sides[j].from, d = sides[j].to;
        double s = ((c.x - a.x) * (d.y - c.y) - (c.y - a.y) * (d.x - c.x)) /
                   ((b.x - a.x) * (d.y - c.y) - (b.y - a.y) * (d.x - c.x));
        if (0 < s && s < 1) cuts[cut_count++] = a.x + s * (b.x - a.x);
      }
      sides[side_count++] = (Side){a, b, i, 0};
    }
  }

  int *windings = calloc(country->ring_count, sizeof(int));
  CHECK(windings);
  qsort(cuts, cut_count, sizeof(double), by_value);
  double sum = 0;
  for (size_t i = 1; i < cut_count; i++) {
    double x = (cuts[i - 1] + cuts[i]) / 2;
    size_t count = 0;
    for (size_t j = 0; j < side_count; j++) {
      cartogram_Point a = sides[j].from, b = sides[j].to;
      if ((a.x > x) != (b.x > x)) stack[count++] = (Side){a, b, sides[j].ring, a.y + (b.y - a.y) * (x - a.x) / (b.x - a.x)};
    }
    qsort(stack, count, sizeof(Side), by_height);
    int depth = 0;
    for (size_t j = 0; j < count; j++) {
      if (depth > 0) sum += (stack[j].height - stack[j - 1].height) * (cuts[i] - cuts[i - 1]);
      int *winding = &windings[stack[j].ring], was_inside = *winding != 0;
      *winding += stack[j].from.x < stack[j].to.x ? 1 : -1;
      depth += ((*winding != 0) - was_inside) * (country->rings[stack[j].ring].is_hole ? -1 : 1);
    }
  }
  free(windings);
  return sum;
}

// Returns the number of districts that miss the tolerance.
static size_t check_errors(const Country *before, const Country *after, const cartogram_Report *report, double tolerance) {
  cartogram_F64List errors = report->errors;
  double land = 0, voters = 0;
  for (size_t i = 0; i < before->district_count; i++) {
    land += area(before, before, i);
    voters += before->voters[i];
  }

  size_t misses = 0, tangles = 0;
  CHECK(errors.size == before->district_count);
  for (size_t i = 0; i < errors.size; i++) {
    bool is_tangled = tangles < report->tangled.size && report->tangled.data[tangles] == (int64_t)i;
    tangles += is_tangled;
    double ratio = (is_tangled ? drawn_area(after, i) : area(before, after, i)) / (land * before->voters[i] / voters);
    CHECK(fabs(ratio - 1 - errors.data[i]) < 1e-7 * ratio);
    misses += fabs(ratio - 1) > tolerance;
  }
  return misses;
}

typedef struct { cartogram_Point from, to; } Move;

static int by_start(const void *a, const void *b) { return memcmp(a, b, sizeof(cartogram_Point)); }

// Checks that vertices that are identical on one map are identical on the other.
static void check_joined(const Country *one, const Country *other) {
  size_t count = one->vertex_count, shared = 0;
  Move *moves = calloc(count, sizeof(Move));
  CHECK(moves);
  for (size_t i = 0; i < count; i++) moves[i] = (Move){one->vertices[i], other->vertices[i]};
  qsort(moves, count, sizeof(Move), by_start);
  for (size_t i = 1; i < count; i++) {
    if (by_start(&moves[i - 1], &moves[i]) != 0) continue;
    shared++;
    CHECK(memcmp(&moves[i - 1], &moves[i], sizeof(Move)) == 0);
  }
  CHECK(shared > count / 3);
  free(moves);
}

// No border has come apart, and no two vertices have merged.
static void check_borders(const Country *before, const Country *after) {
  check_joined(before, after);
  check_joined(after, before);
}

static bool encloses(const Country *country, cartogram_Ring ring, cartogram_Point point) {
  bool is_inside = false;
  for (int64_t i = 0; i < ring.size; i++) {
    cartogram_Point a = vertex(country, ring, i), b = vertex(country, ring, i + 1);
    if ((a.y > point.y) == (b.y > point.y)) continue;
    is_inside ^= point.x < a.x + (b.x - a.x) * (point.y - a.y) / (b.y - a.y);
  }
  return is_inside;
}

// Every ring still winds the same way, around its own label.
static void check_rings(const Country *before, const Country *after) {
  for (size_t i = 0; i < before->ring_count; i++) {
    cartogram_Ring ring = before->rings[i];
    CHECK(signed_area(before, ring) * signed_area(after, ring) > 0);
    CHECK(encloses(before, ring, before->labels[i]) && encloses(after, ring, after->labels[i]));
  }
}

// Solves for where two edges' lines meet, and says whether that's inside both edges.
static bool meet_inside(const Country *country, cartogram_Ring one, int64_t i, cartogram_Ring other, int64_t j) {
  cartogram_Point a = vertex(country, one, i), b = vertex(country, one, i + 1);
  cartogram_Point c = vertex(country, other, j), d = vertex(country, other, j + 1);
  if (!by_start(&a, &c) || !by_start(&a, &d) || !by_start(&b, &c) || !by_start(&b, &d)) return false;

  double whole = (b.x - a.x) * (d.y - c.y) - (b.y - a.y) * (d.x - c.x);
  double s = ((c.x - a.x) * (d.y - c.y) - (c.y - a.y) * (d.x - c.x)) / whole;
  double t = ((c.x - a.x) * (b.y - a.y) - (c.y - a.y) * (b.x - a.x)) / whole;
  return 0 < s && s < 1 && 0 < t && t < 1;
}

typedef struct { double left, right, bottom, top; } Box;

static Box box_around(const Country *country, cartogram_Ring ring, int64_t first, int64_t last) {
  Box box = {INFINITY, -INFINITY, INFINITY, -INFINITY};
  for (int64_t i = first; i <= last; i++) {
    cartogram_Point p = vertex(country, ring, i);
    box = (Box){fmin(box.left, p.x), fmax(box.right, p.x), fmin(box.bottom, p.y), fmax(box.top, p.y)};
  }
  return box;
}

static bool are_apart(Box a, Box b) {
  return a.right < b.left || b.right < a.left || a.top < b.bottom || b.top < a.bottom;
}

static bool rings_cross(const Country *country, cartogram_Ring one, cartogram_Ring other, Box around_other) {
  for (int64_t i = 0; i < one.size; i++) {
    if (are_apart(box_around(country, one, i, i + 1), around_other)) continue;
    for (int64_t j = 0; j < other.size; j++) {
      if (meet_inside(country, one, i, other, j)) return true;
    }
  }
  return false;
}

// Checks the list against every pair of rings. No borders crossed at first, so any crossing is new.
static void check_tangles(const Country *after, cartogram_IntList tangled) {
  Box *boxes = calloc(after->ring_count, sizeof(Box));
  bool *is_tangled = calloc(after->district_count, sizeof(bool));
  CHECK(boxes && is_tangled);
  for (size_t i = 0; i < after->ring_count; i++) {
    cartogram_Ring one = after->rings[i];
    boxes[i] = box_around(after, one, 0, one.size);
    for (size_t j = 0; j <= i; j++) {
      if (are_apart(boxes[i], boxes[j]) || !rings_cross(after, one, after->rings[j], boxes[j])) continue;
      is_tangled[one.region] = is_tangled[after->rings[j].region] = true;
    }
  }

  size_t count = 0;
  for (size_t i = 0; i < after->district_count; i++) {
    if (is_tangled[i]) CHECK(count < tangled.size && tangled.data[count++] == (int64_t)i);
  }
  CHECK(count == tangled.size);
  free(boxes);
  free(is_tangled);
}
