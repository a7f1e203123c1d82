// Why a map was refused. A case's number is the index of the first item that's wrong.
pub type Problem =
  // A coordinate isn't a number from -1e100 to 1e100.
  | bad_vertex(Size)
  // The same, for a label.
  | bad_label(Size)
  // The ring names vertices or a region that don't exist.
  | bad_ring(Size)
  // The value isn't positive and finite, or is so small beside the others that its share is lost.
  | bad_value(Size)
  // The region has no rings, or once its holes are cut out, they enclose too little to measure.
  | no_area(Size)
  // The option of that name is out of its range.
  | bad_tolerance
  | bad_max_passes
  | bad_max_grid_size
  // The join distance is negative, or isn't finite. Only `resize_cleanly` says this or the next.
  | bad_join_distance
  // The joined map has more vertices than the limit.
  | bad_max_vertices
  // The step isn't 0, or a number from 1e-100 to 1e100.
  | bad_step
