// Prints an SVG of an election map, beside the same map with its districts sized by their voters.
#include <stdio.h>
#include "cartogram.h"
#include "country.h"

static void draw(const Country *country, int left) {
  printf("<g transform='translate(%d 100)'>\n", left);
  for (size_t i = 0; i < country->district_count; i++) {
    // The winners are made up too.
    const char *color = i * 7 % 11 < 5 ? "#f0a35e" : "#7fb8c9";
    printf("<polygon fill='%s' stroke='white' points='", color);
    cartogram_Ring ring = country->rings[i];
    for (int64_t k = ring.first; k < ring.first + ring.size; k++) {
      printf("%.2f,%.2f ", country->vertices[k].x, country->vertices[k].y);
    }
    puts("'/>");
  }

  for (size_t i = 0; i < country->district_count; i++) {
    cartogram_Point label = country->labels[i];
    printf("<text x='%.2f' y='%.2f' dy='3'>%.0fk</text>\n", label.x, label.y, country->voters[i] / 1000);
  }
  puts("</g>");
}

int main(void) {
  Country country = make_country(9, 24, 5);
  puts("<svg xmlns='http://www.w3.org/2000/svg' viewBox='0 0 1500 650'"
       " font-family='sans-serif' font-size='9' text-anchor='middle'>");
  draw(&country, 75);

  cartogram_Options options = cartogram_default_options();
  cartogram_ReportOrProblem result = cartogram_resize(
      (cartogram_MutablePointSlice){country.vertices, country.vertex_count},
      (cartogram_MutablePointSlice){country.labels, country.district_count},
      (cartogram_RingSlice){country.rings, country.district_count},
      (cartogram_F64Slice){country.voters, country.district_count}, &options);
  if (result.kind == cartogram_ReportOrProblem_failed) {
    fprintf(stderr, "The map was refused, with problem %d.\n", result.failed.kind);
    free_country(&country);
    return 2;
  }

  draw(&country, 825);
  puts("</svg>");

  cartogram_Report *report = &result.ok;
  bool is_success = report->outcome == cartogram_Outcome_within_tolerance;
  for (size_t i = 0; i < report->errors.size; i++) {
    double error = report->errors.data[i];
    if (fabs(error) > options.tolerance) fprintf(stderr, "District %zu is off by %+.1f%%.\n", i, 100 * error);
  }
  for (size_t i = 0; i < report->tangled.size; i++) {
    fprintf(stderr, "District %d has a tangled border.\n", (int)report->tangled.data[i]);
  }
  if (is_success) fprintf(stderr, "Every district is within %g%%.\n", 100 * options.tolerance);

  cartogram_drop_Report(report);
  free_country(&country);
  return is_success ? 0 : 1;
}
