// Chooses the cuts for a map that didn't come out clean. Every cure is tried from here.

import ./borders { Cut }
import ./matching { edges_of_crossed, has_thin_lake, near_join_cuts, shore_cuts }
import ./splitting { Need, crowded_edges, even_cuts, long_edges, passed_edges }
import ./survey { Survey }

// A thin lake is remembered from one round to the next, since cutting it hides its tips.
pub type Cures { has_seen_thin_lake: Bool }

pub fn Cures.new() -> Cures { Cures { has_seen_thin_lake: false } }

// Returns one round's cuts, with the most urgent first. They come from the first cure that has any.
pub fn Cures.next_cuts(edit self, survey: Survey) -> List<Cut> {
  edges = edges_of_crossed(survey.rings)
  @has_seen_thin_lake = @has_seen_thin_lake or has_thin_lake(edges, survey.corners)

  // First, put in the corners that only rounding kept from joining an edge.
  joins = near_join_cuts(edges, survey.rings, survey.corners)
  if not joins.is_empty() { return joins }

  // Second, cut each shore of a thin lake across from the other one's corners.
  if @has_seen_thin_lake {
    shores = shore_cuts(edges, survey.corners)
    if not shores.is_empty() { return shores }
  }

  // Last, split edges into even pieces.
  even_cuts(edges_to_split(survey))
}

fn edges_to_split(survey: Survey) -> List<Need> {
  var needs = List<Need>()

  // The edges that strayed labels passed through. Curing the regions brings most labels home, so
  // these are only looked for after that.
  if survey.are_regions_good { needs.extend(passed_edges(survey.rings, survey.stray_moves)) }

  // The edges that a vertex or a label has ended up across, or too close to.
  needs.extend(crowded_edges(survey.rings, survey.label_moves))

  // The long edges of the regions whose areas are off, and of the crossed ones if there's no lead.
  has_no_lead = needs.is_empty()
  needs + long_edges(survey.rings.filter(ring => ring.is_off or (ring.is_crossed and has_no_lead)))
}
