// Makes up a country, in place of the outlines that a real tool would read from a file. It has
// winding borders, wide rural districts, and small crowded ones around three cities.
#pragma once
#include <math.h>
#include <stdlib.h>
#include "cartogram.h"

typedef struct {
  size_t district_count, ring_count, vertex_count;
  cartogram_Point *vertices;
  // If there are labels, each ring has one inside it. The districts' own outlines come first, in order.
  cartogram_Point *labels;
  cartogram_Ring *rings;
  double *voters;
} Country;

// Takes a point of a `side` by `side` checkerboard to the map. No stage of this folds the plane.
static cartogram_Point place(double column, double row, int side) {
  for (int wave = 0; wave < 3; wave++) {
    double frequency = 17 / pow(2.9, wave);
    column += 0.33 / frequency * sin(frequency * row + wave);
    row += 0.33 / frequency * sin(frequency * column + 2 * wave);
  }

  double x = column / side, y = row / side;
  static const cartogram_Point cities[] = {{0.27, 0.3}, {0.74, 0.42}, {0.45, 0.76}};
  for (int i = 0; i < 3; i++) {
    double dx = x - cities[i].x, dy = y - cities[i].y;
    double pull = 0.8 * exp(-(dx * dx + dy * dy) / 0.035);
    x -= pull * dx;
    y -= pull * dy;
  }

  x += 0.07 * sin(6 * y) + 0.02 * sin(17 * y);
  y += 0.08 * sin(5 * x + 1) + 0.02 * sin(19 * x);
  return (cartogram_Point){600 * x, 450 * y};
}

// There are `side` squared districts, with `pieces` edges along each of their four borders. The
// largest has about `spread` times the voters of the smallest.
static Country make_country(int side, int pieces, double spread) {
  size_t count = (size_t)side * side;
  Country country = {
    .district_count = count,
    .ring_count = count,
    .vertices = calloc(count * 4 * pieces, sizeof(cartogram_Point)),
    .labels = calloc(count, sizeof(cartogram_Point)),
    .rings = calloc(count, sizeof(cartogram_Ring)),
    .voters = calloc(count, sizeof(double)),
  };
  if (!country.vertices || !country.labels || !country.rings || !country.voters) abort();

  uint32_t seed = 2027;
  for (size_t i = 0; i < count; i++) {
    int column = i % side, row = i / side;
    seed = seed * 1664525 + 1013904223;
    country.voters[i] = round(20000 * pow(spread, seed / 4294967296.0));
    country.labels[i] = place(column + 0.5, row + 0.5, side);
    country.rings[i] = (cartogram_Ring){.first = country.vertex_count, .size = 4 * pieces, .region = i};

    // Walking in whole numbers gives two neighbors exactly the same vertices.
    static const int directions[4][2] = {{1, 0}, {0, 1}, {-1, 0}, {0, -1}};
    int x = column * pieces, y = row * pieces;
    for (int k = 0; k < 4 * pieces; k++) {
      country.vertices[country.vertex_count++] = place((double)x / pieces, (double)y / pieces, side);
      x += directions[k / pieces][0];
      y += directions[k / pieces][1];
    }
  }
  return country;
}

static void free_country(Country *country) {
  free(country->vertices);
  free(country->labels);
  free(country->rings);
  free(country->voters);
}
