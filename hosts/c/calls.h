// Passes a country to each of the library's two calls.
#include "country.h"

static size_t label_count(const Country *country) { return country->labels ? country->ring_count : 0; }

static cartogram_ReportOrProblem resize(Country *country, cartogram_Options options) {
  return cartogram_resize(
      (cartogram_MutablePointSlice){country->vertices, country->vertex_count},
      (cartogram_MutablePointSlice){country->labels, label_count(country)},
      (cartogram_RingSlice){country->rings, country->ring_count},
      (cartogram_F64Slice){country->voters, country->district_count}, &options);
}

static cartogram_NewMapOrProblem resize_cleanly(const Country *country, cartogram_Options options,
                                                cartogram_VertexOptions vertex_options) {
  return cartogram_resize_cleanly(
      (cartogram_PointSlice){country->vertices, country->vertex_count},
      (cartogram_PointSlice){country->labels, label_count(country)},
      (cartogram_RingSlice){country->rings, country->ring_count},
      (cartogram_F64Slice){country->voters, country->district_count}, &options, &vertex_options);
}
