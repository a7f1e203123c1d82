// Prints an SVG of an election map, beside the same map with its districts sized by their voters.
#include <stdio.h>
#include "cartogram.h"
#include "country.h"

static void draw(const Country *country, int left) {
  printf("<g transform='translate(%d 100)'>\n", left);
  for (size_t i = 0; i < country->district_count; i++) {
    // The winners are made up too.
    const char *color = i * 7 % 11 < 5 ? "#f0a35e" : "#7fb8c9";
    printf("<polygon fill='%s' stroke='white' points='", color);
    cartogram_Ring ring = country->rings[i];
    for (int64_t k = ring.first; k < ring.first + ring.size; k++) {
      printf("%.2f,%.2f ", country->vertices[k].x, country->vertices[k].y);
    }
    puts("'/>");
  }

  for (size_t i = 0; i < country->district_count; i++) {
    cartogram_Point label = country->labels[i];
    printf("<text x='%.2f' y='%.2f' dy='3'>%.0fk</text>\n", label.x, label.y, country->voters[i] / 1000);
  }
  puts("</g>");
}

int main(void) {
  // These outlines are simplified, with two edges to a border, so they'd tangle as they are.
  Country country = make_country(9, 2, 25);
  cartogram_Options options = cartogram_default_options();
  cartogram_NewMapOrProblem result = cartogram_resize_cleanly(
      (cartogram_PointSlice){country.vertices, country.vertex_count},
      (cartogram_PointSlice){country.labels, country.district_count},
      (cartogram_RingSlice){country.rings, country.district_count},
      (cartogram_F64Slice){country.voters, country.district_count}, &options,
      &(cartogram_VertexOptions){.max_vertices = 10000});
  if (result.kind == cartogram_NewMapOrProblem_failed) {
    fprintf(stderr, "The map was refused, with problem %d.\n", result.failed.kind);
    free_country(&country);
    return 2;
  }

  cartogram_NewMap *map = &result.ok;
  Country resized = country;
  resized.vertex_count = map->after.size;
  resized.vertices = map->after.data;
  resized.labels = map->labels.data;
  resized.rings = map->rings.data;
  puts("<svg xmlns='http://www.w3.org/2000/svg' viewBox='0 0 1500 650'"
       " font-family='sans-serif' font-size='9' text-anchor='middle'>");
  draw(&country, 75);
  draw(&resized, 825);
  puts("</svg>");

  cartogram_Report *report = &map->report;
  for (size_t i = 0; i < report->errors.size; i++) {
    double error = report->errors.data[i];
    if (fabs(error) > options.tolerance) fprintf(stderr, "District %zu is off by %+.1f%%.\n", i, 100 * error);
  }
  for (size_t i = 0; i < report->tangled.size; i++) {
    fprintf(stderr, "District %d has a tangled border.\n", (int)report->tangled.data[i]);
  }
  for (size_t i = 0; i < map->strayed.size; i++) {
    fprintf(stderr, "Label %d has left its district.\n", (int)map->strayed.data[i]);
  }

  bool is_clean = map->stop == cartogram_Stop_clean;
  if (is_clean) {
    fprintf(stderr, "Every district is within %g%%, with %zu vertices added.\n", 100 * options.tolerance,
            map->after.size - country.vertex_count);
  }

  cartogram_drop_NewMap(map);
  free_country(&country);
  return is_clean ? 0 : 1;
}
