// Decides when more vertices have stopped helping. Curing one tangle can take several rounds, and
// can cause another, so a few rounds that show no progress don't mean that.

// A round with no progress is a strike, or three if it missed the tolerance, since those are slow.
const max_strikes = 12

// It also gives up once the map has grown by this factor with no progress.
const max_growth = 32

// `troubles` and `vertex_count` are those of the last round that made progress.
pub type Patience { troubles: Size, vertex_count: Size, strikes: Int where 0 <= it < max_strikes }

pub fn Patience.new(troubles: Size, vertex_count: Size) -> Patience {
  Patience { troubles, vertex_count, strikes: 0 }
}

// Takes how a round came out, and returns none if it's time to give up. Progress is taking at least
// a tenth off the troubles, since a large map's count wavers by itself.
pub fn Patience.after(self, troubles: Size, vertex_count: Size, has_missed: Bool) -> Patience? {
  if 10 * troubles <= 9 * @troubles { return Patience.new(troubles, vertex_count) }

  strikes = @strikes + if has_missed { 3 } else { 1 }
  if strikes >= max_strikes or vertex_count >= max_growth * @vertex_count { return none }
  Patience { ..self, strikes }
}
