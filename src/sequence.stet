// All that follows from the records. It's worked out afresh each time, and never saved.
import ./order
import ./site { Site }

pub type Sequence {
  pub readonly site: Site,
  pub readonly oldest_first: List<Size>,
  // Each deposit's place in that order, from 1. Matched deposits share one.
  pub readonly places: List<Int>,
}

// Returns none if the records contradict each other.
pub fn Sequence.of(take site: Site) -> Sequence? {
  ranks = try order.ranks(site)
  oldest_first = List
    .filled_by(site.deposits.size, deposit => Size(deposit))
    .sorted_by(deposit => ranks[deposit])
  Sequence { site, places: places_in(oldest_first, ranks), oldest_first }
}

fn places_in(oldest_first: [Size], ranks: [u32]) -> List<Int> {
  var places = List.filled(ranks.size, 0), place = 0
  for at, deposit in oldest_first {
    if at == 0 or ranks[deposit] != ranks[oldest_first[at - 1]] { place += 1 }
    places[deposit] = place
  }

  places
}
