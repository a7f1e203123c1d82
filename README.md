# cartogram

A library for C that resizes a map's regions by their values, as SPEC.md describes.
