// Finds the fewest observations that contradict each other.
//
// The accepted records never conflict, and every line of a sheet is about the sheet's deposit. So
// any new contradiction passes through that deposit, and each search starts there.
import graph { Network, ShortestPaths }
import ./chains { are_matches, Chain, end_of, is_among, is_loop, joins, uses_sheet }
import ./network { Arrival, Edge, is_within }
import ./records { Deposit, Entry, SampleCode, Years }
import ./site { Dating, Link, Site }

pub type Kind =
  // The relationships make a loop.
  | order(Deposit)
  // A deposit is dated as older than one that it can't be older than, which may be itself.
  | ages(younger: Deposit, at_least: Years, older: Deposit, at_most: Years)
  // One sample has two results, or was taken from two deposits.
  | repeated_sample(SampleCode)
  // Two deposits are to be separated, but matches still join them.
  | still_matched(Deposit, Deposit)

// The entries are in the order of the loop, from younger deposits to older ones.
pub data Conflict { kind: Kind, entries: List<Entry> }

pub spec fn cites(conflict: Conflict, entries: [Entry]) -> Bool {
  every entry in conflict.entries { entries.has(entry) }
}

// Dates mean nothing until there's an order, so a loop of relationships comes before them.
pub fn through(site: Site, deposit: Deposit) -> Conflict? {
  // **No loop is missed** that uses the deposit's sheet, and none is shorter than the one that's
  // shown.
  claim every chain: Chain {
    every from: Deposit {
      if is_among(chain.entries, site.entries)
          and is_loop(chain.entries, from)
          and uses_sheet(chain.entries, deposit) {
        result is some(found)
          and found.kind is :order(_)
          and found.entries.size <= chain.entries.size
      }
    }
  } by {
    spec begun_there = chains.turned(chain.entries, from, deposit)
    prove is_among(begun_there.entries, site.entries) and is_loop(begun_there.entries, deposit)
    site.has_ends(begun_there.entries, deposit)
  }

  start = try site.number_of(deposit)
  if shortest_loop(site, start) is some(entries) {
    return Conflict { kind: :order(deposit), entries }
  }

  repeated_sample(site) else nearest_clashing_samples(site, start)
}

fn shortest_loop(site: Site, start: Size) -> List<Entry>? {
  require start < site.deposits.size
  claim if result is some(found) {
    is_loop(found, site.deposits[start]) and every entry in found { site.entries.has(entry) }
  }

  claim every chain: Chain {
    if is_among(chain.entries, site.entries) and is_loop(chain.entries, site.deposits[start]) {
      result is some(found) and found.size <= chain.entries.size
    }
  }

  doubled = doubled_network(site)
  reached = doubled.search(2 * start)
  prove every at, link in site.links { is_followed_twice(reached, link) } by {
    prove network.is_followed(reached, doubled.edges[2 * at].from, doubled.edges[2 * at].to)
    prove network.is_followed(reached, doubled.edges[2 * at + 1].from, doubled.edges[2 * at + 1].to)
  }

  prove every chain: Chain {
    if is_among(chain.entries, site.entries) and is_loop(chain.entries, site.deposits[start]) {
      is_within(reached, 2 * start + 1, chain.entries.size)
    }
  } by {
    is_reached_doubled(site, reached, site.deposits[start], chain.entries)
  }

  path = try network.path_to(doubled.edges, 2 * start, reached, 2 * start + 1)
  trail = path.map(at => site.links[at / 2])
  prove every i, at in path {
    doubled.edges[at].from / 2 == trail[i].younger and doubled.edges[at].to / 2 == trail[i].older
  }

  prove site.is_trail(trail, start, start)
  proof crosses_over(site, doubled.edges, path, 2 * start, 2 * start + 1)
  prove any link in trail { not link.is_match }
  site.cite(trail)
}

// A ring of matches is harmless, so each deposit has two nodes. A search crosses from the even
// nodes to the odd ones at its first link that isn't a match, and a loop has to end at an odd one.
fn doubled_network(site: Site) -> network.Network {
  claim result.first.size == 2 * site.deposits.size and is_doubling(result.edges, site.links)

  edges = List.filled_by(2 * site.links.size, at => {
    link = site.links[at / 2]
    Edge {
      from: 2 * link.younger + at % 2,
      to: 2 * link.older + if link.is_match { at % 2 } else { 1 },
    }
  })

  network.Network.of(2 * site.deposits.size, edges)
}

fn repeated_sample(site: Site) -> Conflict? {
  var first_entries = Map<SampleCode, Size>()
  for dating in site.datings {
    if first_entries.get(dating.code) is some(first) {
      entries: List<Entry> = [site.entries[first], site.entries[dating.entry]]
      return Conflict { kind: :repeated_sample(dating.code), entries }
    }

    first_entries[dating.code] = dating.entry
  }

  none
}

// A sample, and how many links lie between it and the start of a search.
data Reached { dating: Dating, distance: Int }

// Two samples clash if the one above is wholly older than the one below. With the relationships
// between them they make a loop, which goes down through the layers and back up by the dates.
fn nearest_clashing_samples(site: Site, start: Size) -> Conflict? {
  upward = paths_from(site, start, site.links.map(link => (link.older, link.younger)))
  downward = paths_from(site, start, site.links.map(link => (link.younger, link.older)))

  // A sample below only matters if its maximum is lower than that of every nearer one.
  var lowers = List<Reached>()
  for lower in samples_on(site, downward) {
    if lowers.last() is some(nearer) and nearer.dating.range.oldest <= lower.dating.range.oldest {
      continue
    }

    lowers.push(lower)
  }

  pairs = samples_on(site, upward).filter_map(upper => {
    at = lowers.partition_point(lower => lower.dating.range.oldest >= upper.dating.range.youngest)
    (upper, try lowers.get(at))
  })

  (upper, lower) = try pairs.min_by(pair => pair.0.distance + pair.1.distance)

  links = links_to(upward, upper.dating).reversed() + links_to(downward, lower.dating)
  positions = [upper.dating.entry] + links.map(at => site.links[at].entry) + [lower.dating.entry]
  Conflict {
    kind: :ages(
      site.deposits[upper.dating.deposit],
      upper.dating.range.youngest,
      site.deposits[lower.dating.deposit],
      lower.dating.range.oldest,
    ),
    entries: positions.map(at => site.entries[at]),
  }
}

fn paths_from(site: Site, start: Size, edges: [(Int, Int)]) -> ShortestPaths {
  network = network_of(site.deposits.size, edges)

  // allow(slow-guard): the list that it checks has one item.
  network.shortest_paths([start], equal_costs(network))
}

// The samples that the paths reach, nearest first.
fn samples_on(site: Site, paths: ShortestPaths) -> List<Reached> {
  site.datings
    .filter_map(dating => Reached { dating, distance: try paths.cost(dating.deposit) })
    .sorted_by(reached => reached.distance)
}

fn links_to(paths: ShortestPaths, dating: Dating) -> List<u32> {
  (paths.path(dating.deposit) else panic("the sample was reached")).edges
}

// The shortest chain of matches that joins two different deposits.
pub fn matches_between(site: Site, one: Deposit, other: Deposit) -> Conflict? {
  claim if result is some(found) {
    found.kind == :still_matched(one, other)
      and cites(found, site.entries)
      and joins(found.entries, one, other)
  }

  // Whenever there's such a chain, one is found that's no longer.
  claim every chain: Chain {
    if one != other and is_among(chain.entries, site.entries) and joins(chain.entries, one, other) {
      result is some(found) and found.entries.size <= chain.entries.size
    }
  }

  prove every chain: Chain {
    if one != other and is_among(chain.entries, site.entries) and joins(chain.entries, one, other) {
      site.number(one) >= 0 and site.number(other) >= 0
    }
  } by {
    site.has_ends(chain.entries, one)
  }

  from = try site.number_of(one)
  to = try site.number_of(other)
  matches = site.links.filter(link => link.is_match)
  across = network.Network.of(site.deposits.size, matches.map(link => Edge {
    from: link.younger,
    to: link.older,
  }))

  reached = across.search(from)
  prove every link in matches { network.is_followed(reached, link.younger, link.older) }
  prove every chain: Chain {
    if is_among(chain.entries, site.entries) and joins(chain.entries, one, other) {
      is_within(reached, to, chain.entries.size)
    }
  } by {
    is_reached_downward(site, reached, one, chain.entries)
  }

  path = try network.path_to(across.edges, from, reached, to)
  trail = path.map(at => matches[at])
  prove site.is_trail(trail, from, to)
  Conflict { kind: :still_matched(one, other), entries: site.cite(trail) }
}

fn network_of(node_count: Size, edges: [(Int, Int)]) -> Network {
  Network.from_edges(node_count, edges) else panic("links join the site's deposits")
}

fn equal_costs(network: Network) -> List<u32> { List.filled(network.edge_count, u32(1)) }

// ## Proofs

// A search that followed the links, or the matches for a chain of those, is never behind the chain.
proof fn is_reached_downward(site: Site, found: [Arrival?], start: Deposit, chain: [Entry]) {
  require is_within(found, site.number(start), 0), is_among(chain, site.entries)
  require every link in site.links {
    if link.is_match or not are_matches(chain) {
      network.is_followed(found, link.younger, link.older)
    }
  }

  claim if end_of(chain, start) is some(end) { is_within(found, site.number(end), chain.size) }

  if chain.last() is some(last) and end_of(chain[..chain.size - 1], start) is some(before) {
    is_reached_downward(site, found, start, chain[..chain.size - 1])
    site.has_link(last.record, before)
  }
}

spec fn is_doubling(edges: [Edge], links: [Link]) -> Bool {
  edges.size == 2 * links.size and every at, edge in edges {
    edge.from == 2 * links[at / 2].younger + at % 2
      and edge.to == 2 * links[at / 2].older + if links[at / 2].is_match { at % 2 } else { 1 }
  }
}

spec fn is_followed_twice(found: [Arrival?], link: Link) -> Bool {
  network.is_followed(found, 2 * link.younger, 2 * link.older + if link.is_match { 0 } else { 1 })
    and network.is_followed(found, 2 * link.younger + 1, 2 * link.older + 1)
}

proof fn is_reached_doubled(site: Site, found: [Arrival?], start: Deposit, chain: [Entry]) {
  require is_within(found, 2 * site.number(start), 0), is_among(chain, site.entries)
  require every link in site.links { is_followed_twice(found, link) }
  claim if end_of(chain, start) is some(end) {
    is_within(found, 2 * site.number(end) + if are_matches(chain) { 0 } else { 1 }, chain.size)
  }

  if chain.last() is some(last) and end_of(chain[..chain.size - 1], start) is some(before) {
    is_reached_doubled(site, found, start, chain[..chain.size - 1])
    site.has_link(last.record, before)
    prove are_matches(chain)
      == (are_matches(chain[..chain.size - 1]) and chains.is_match(last.record))
  }
}

// Matches alone never lead from an even node to an odd one.
proof fn crosses_over(site: Site, edges: [Edge], path: [Size], from: Int, to: Int) {
  require is_doubling(edges, site.links), network.is_path(edges, path, from, to)
  claim from % 2 == to % 2 or any at in path { not site.links[at / 2].is_match }

  if path.last() is some(last) {
    crosses_over(site, edges, path[..path.size - 1], from, edges[last].from)
  }
}
