// Finds the fewest observations that contradict each other.
//
// The accepted records never conflict, and every line of a sheet is about the sheet's deposit. So
// any new contradiction passes through that deposit, and each search starts there.
import graph { Network, ShortestPaths }
import ./records { Deposit, Entry, SampleCode, Years }
import ./site { Dating, Link, Site }

pub type Kind =
  // The relationships make a loop.
  | order(Deposit)
  // A deposit is dated as older than one that it can't be older than, which may be itself.
  | ages(younger: Deposit, at_least: Years, older: Deposit, at_most: Years)
  // One sample has two results, or was taken from two deposits.
  | repeated_sample(SampleCode)
  // Two deposits are to be separated, but matches still join them.
  | still_matched(Deposit, Deposit)

// The entries are in the order of the loop, from younger deposits to older ones.
pub data Conflict { kind: Kind, entries: List<Entry> }

// Dates mean nothing until there's an order, so a loop of relationships comes before them.
pub fn through(site: Site, deposit: Deposit) -> Conflict? {
  start = try site.number_of(deposit)
  if shortest_loop(site, start) is some(links) {
    return Conflict { kind: :order(deposit), entries: links.map(link => site.entries[link.entry]) }
  }

  repeated_sample(site) else nearest_clashing_samples(site, start)
}

// A ring of matches is harmless, so each deposit has two nodes. The search crosses from the even
// nodes to the odd ones at its first link that isn't a match, and has to end at an odd one.
fn shortest_loop(site: Site, start: Size) -> List<Link>? {
  var edges = List<(Int, Int)>()
  for link in site.links {
    edges.push((2 * link.younger, 2 * link.older + if link.is_match { 0 } else { 1 }))
    edges.push((2 * link.younger + 1, 2 * link.older + 1))
  }

  network = network_of(2 * site.deposits.size, edges)
  path = try network.shortest_path(2 * start, 2 * start + 1, equal_costs(network))
  path.edges.map(edge => site.links[edge / 2])
}

fn repeated_sample(site: Site) -> Conflict? {
  var first_entries = Map<SampleCode, Size>()
  for dating in site.datings {
    if first_entries.get(dating.code) is some(first) {
      entries: List<Entry> = [site.entries[first], site.entries[dating.entry]]
      return Conflict { kind: :repeated_sample(dating.code), entries }
    }

    first_entries[dating.code] = dating.entry
  }

  none
}

// A sample, and how many links lie between it and the start of a search.
data Reached { dating: Dating, distance: Int }

// Two samples clash if the one above is wholly older than the one below. With the relationships
// between them they make a loop, which goes down through the layers and back up by the dates.
fn nearest_clashing_samples(site: Site, start: Size) -> Conflict? {
  upward = paths_from(site, start, site.links.map(link => (link.older, link.younger)))
  downward = paths_from(site, start, site.links.map(link => (link.younger, link.older)))

  // A sample below only matters if its maximum is lower than that of every nearer one.
  var lowers = List<Reached>()
  for lower in samples_on(site, downward) {
    if lowers.last() is some(nearer) and nearer.dating.range.oldest <= lower.dating.range.oldest {
      continue
    }

    lowers.push(lower)
  }

  pairs = samples_on(site, upward).filter_map(upper => {
    at = lowers.partition_point(lower => lower.dating.range.oldest >= upper.dating.range.youngest)
    (upper, try lowers.get(at))
  })

  (upper, lower) = try pairs.min_by(pair => pair.0.distance + pair.1.distance)

  links = links_to(upward, upper.dating).reversed() + links_to(downward, lower.dating)
  positions = [upper.dating.entry] + links.map(at => site.links[at].entry) + [lower.dating.entry]
  Conflict {
    kind: :ages(
      site.deposits[upper.dating.deposit],
      upper.dating.range.youngest,
      site.deposits[lower.dating.deposit],
      lower.dating.range.oldest,
    ),
    entries: positions.map(at => site.entries[at]),
  }
}

fn paths_from(site: Site, start: Size, edges: [(Int, Int)]) -> ShortestPaths {
  network = network_of(site.deposits.size, edges)

  // allow(slow-guard): the list that it checks has one item.
  network.shortest_paths([start], equal_costs(network))
}

// The samples that the paths reach, nearest first.
fn samples_on(site: Site, paths: ShortestPaths) -> List<Reached> {
  site.datings
    .filter_map(dating => Reached { dating, distance: try paths.cost(dating.deposit) })
    .sorted_by(reached => reached.distance)
}

fn links_to(paths: ShortestPaths, dating: Dating) -> List<u32> {
  (paths.path(dating.deposit) else panic("the sample was reached")).edges
}

// The shortest chain of matches that joins two different deposits.
pub fn matches_between(site: Site, one: Deposit, other: Deposit) -> Conflict? {
  from = try site.number_of(one)
  to = try site.number_of(other)
  matches = site.links.filter(link => link.is_match)
  network = network_of(site.deposits.size, matches.map(link => (link.younger, link.older)))
  path = try network.shortest_path(from, to, equal_costs(network))
  entries = path.edges.map(edge => site.entries[matches[edge].entry])
  Conflict { kind: :still_matched(one, other), entries }
}

fn network_of(node_count: Size, edges: [(Int, Int)]) -> Network {
  Network.from_edges(node_count, edges) else panic("links join the site's deposits")
}

fn equal_costs(network: Network) -> List<u32> { List.filled(network.edge_count, u32(1)) }
