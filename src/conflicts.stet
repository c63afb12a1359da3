// Finds the fewest observations that contradict each other.
//
// The accepted records never conflict, and every line of a sheet is about the sheet's deposit. So
// any new contradiction passes through that deposit, and each search starts there.
import graph { Network, ShortestPaths }
import ./chains { are_matches, Chain, end_of, is_among, joins }
import ./network { Arrival, Edge, is_within }
import ./records { Deposit, Entry, SampleCode, Years }
import ./site { Dating, Link, Site }

pub type Kind =
  // The relationships make a loop.
  | order(Deposit)
  // A deposit is dated as older than one that it can't be older than, which may be itself.
  | ages(younger: Deposit, at_least: Years, older: Deposit, at_most: Years)
  // One sample has two results, or was taken from two deposits.
  | repeated_sample(SampleCode)
  // Two deposits are to be separated, but matches still join them.
  | still_matched(Deposit, Deposit)

// The entries are in the order of the loop, from younger deposits to older ones.
pub data Conflict { kind: Kind, entries: List<Entry> }

pub spec fn cites(conflict: Conflict, entries: [Entry]) -> Bool {
  every entry in conflict.entries { entries.has(entry) }
}

// Dates mean nothing until there's an order, so a loop of relationships comes before them.
pub fn through(site: Site, deposit: Deposit) -> Conflict? {
  start = try site.number_of(deposit)
  if shortest_loop(site, start) is some(links) {
    return Conflict { kind: :order(deposit), entries: links.map(link => site.entries[link.entry]) }
  }

  repeated_sample(site) else nearest_clashing_samples(site, start)
}

// A ring of matches is harmless, so each deposit has two nodes. The search crosses from the even
// nodes to the odd ones at its first link that isn't a match, and has to end at an odd one.
fn shortest_loop(site: Site, start: Size) -> List<Link>? {
  var edges = List<(Int, Int)>()
  for link in site.links {
    edges.push((2 * link.younger, 2 * link.older + if link.is_match { 0 } else { 1 }))
    edges.push((2 * link.younger + 1, 2 * link.older + 1))
  }

  doubled = network_of(2 * site.deposits.size, edges)
  path = try doubled.shortest_path(2 * start, 2 * start + 1, equal_costs(doubled))
  path.edges.map(edge => site.links[edge / 2])
}

fn repeated_sample(site: Site) -> Conflict? {
  var first_entries = Map<SampleCode, Size>()
  for dating in site.datings {
    if first_entries.get(dating.code) is some(first) {
      entries: List<Entry> = [site.entries[first], site.entries[dating.entry]]
      return Conflict { kind: :repeated_sample(dating.code), entries }
    }

    first_entries[dating.code] = dating.entry
  }

  none
}

// A sample, and how many links lie between it and the start of a search.
data Reached { dating: Dating, distance: Int }

// Two samples clash if the one above is wholly older than the one below. With the relationships
// between them they make a loop, which goes down through the layers and back up by the dates.
fn nearest_clashing_samples(site: Site, start: Size) -> Conflict? {
  upward = paths_from(site, start, site.links.map(link => (link.older, link.younger)))
  downward = paths_from(site, start, site.links.map(link => (link.younger, link.older)))

  // A sample below only matters if its maximum is lower than that of every nearer one.
  var lowers = List<Reached>()
  for lower in samples_on(site, downward) {
    if lowers.last() is some(nearer) and nearer.dating.range.oldest <= lower.dating.range.oldest {
      continue
    }

    lowers.push(lower)
  }

  pairs = samples_on(site, upward).filter_map(upper => {
    at = lowers.partition_point(lower => lower.dating.range.oldest >= upper.dating.range.youngest)
    (upper, try lowers.get(at))
  })

  (upper, lower) = try pairs.min_by(pair => pair.0.distance + pair.1.distance)

  links = links_to(upward, upper.dating).reversed() + links_to(downward, lower.dating)
  positions = [upper.dating.entry] + links.map(at => site.links[at].entry) + [lower.dating.entry]
  Conflict {
    kind: :ages(
      site.deposits[upper.dating.deposit],
      upper.dating.range.youngest,
      site.deposits[lower.dating.deposit],
      lower.dating.range.oldest,
    ),
    entries: positions.map(at => site.entries[at]),
  }
}

fn paths_from(site: Site, start: Size, edges: [(Int, Int)]) -> ShortestPaths {
  network = network_of(site.deposits.size, edges)

  // allow(slow-guard): the list that it checks has one item.
  network.shortest_paths([start], equal_costs(network))
}

// The samples that the paths reach, nearest first.
fn samples_on(site: Site, paths: ShortestPaths) -> List<Reached> {
  site.datings
    .filter_map(dating => Reached { dating, distance: try paths.cost(dating.deposit) })
    .sorted_by(reached => reached.distance)
}

fn links_to(paths: ShortestPaths, dating: Dating) -> List<u32> {
  (paths.path(dating.deposit) else panic("the sample was reached")).edges
}

// The shortest chain of matches that joins two different deposits.
pub fn matches_between(site: Site, one: Deposit, other: Deposit) -> Conflict? {
  claim if result is some(found) {
    found.kind == :still_matched(one, other)
      and cites(found, site.entries)
      and joins(found.entries, one, other)
  }

  // Whenever there's such a chain, one is found that's no longer.
  claim every chain: Chain {
    if one != other and is_among(chain.entries, site.entries) and joins(chain.entries, one, other) {
      result is some(found) and found.entries.size <= chain.entries.size
    }
  }

  prove every chain: Chain {
    if one != other and is_among(chain.entries, site.entries) and joins(chain.entries, one, other) {
      site.number(one) >= 0 and site.number(other) >= 0
    }
  } by {
    site.has_ends(chain.entries, one)
  }

  from = try site.number_of(one)
  to = try site.number_of(other)
  matches = site.links.filter(link => link.is_match)
  across = network.Network.of(site.deposits.size, matches.map(link => Edge {
    from: link.younger,
    to: link.older,
  }))

  reached = across.search(from)
  prove every link in matches { network.is_followed(reached, link.younger, link.older) }
  prove every chain: Chain {
    if is_among(chain.entries, site.entries) and joins(chain.entries, one, other) {
      is_within(reached, to, chain.entries.size)
    }
  } by {
    is_reached_downward(site, reached, one, chain.entries)
  }

  path = try network.path_to(across.edges, from, reached, to)
  trail = path.map(at => matches[at])
  prove site.is_trail(trail, from, to)
  Conflict { kind: :still_matched(one, other), entries: site.cite(trail) }
}

fn network_of(node_count: Size, edges: [(Int, Int)]) -> Network {
  Network.from_edges(node_count, edges) else panic("links join the site's deposits")
}

fn equal_costs(network: Network) -> List<u32> { List.filled(network.edge_count, u32(1)) }

// ## Proofs

// A search that followed the links, or the matches for a chain of those, is never behind the chain.
proof fn is_reached_downward(site: Site, found: [Arrival?], start: Deposit, chain: [Entry]) {
  require is_within(found, site.number(start), 0), is_among(chain, site.entries)
  require every link in site.links {
    if link.is_match or not are_matches(chain) {
      network.is_followed(found, link.younger, link.older)
    }
  }

  claim if end_of(chain, start) is some(end) { is_within(found, site.number(end), chain.size) }

  if chain.last() is some(last) and end_of(chain[..chain.size - 1], start) is some(before) {
    is_reached_downward(site, found, start, chain[..chain.size - 1])
    site.has_link(last.record, before)
  }
}
