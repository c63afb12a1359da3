// Finds the fewest observations that contradict each other.
//
// The accepted records never conflict, and every line of a sheet is about the sheet's deposit. So
// any new contradiction passes through that deposit, and each search starts there.
import graph { Network }
import ./records { Deposit, Entry }
import ./site { Link, Site }

pub type Kind =
  | order(Deposit)  // The relationships make a loop.
  // Two deposits are to be separated, but matches still join them.
  | still_matched(Deposit, Deposit)

// The entries are in the order of the loop, from younger deposits to older ones.
pub data Conflict { kind: Kind, entries: List<Entry> }

pub fn through(site: Site, deposit: Deposit) -> Conflict? {
  start = try site.number_of(deposit)
  links = try shortest_loop(site, start)
  Conflict { kind: :order(deposit), entries: links.map(link => site.entries[link.entry]) }
}

// A ring of matches is harmless, so each deposit has two nodes. The search crosses from the even
// nodes to the odd ones at its first link that isn't a match, and has to end at an odd one.
fn shortest_loop(site: Site, start: Size) -> List<Link>? {
  var edges = List<(Int, Int)>()
  for link in site.links {
    edges.push((2 * link.younger, 2 * link.older + if link.is_match { 0 } else { 1 }))
    edges.push((2 * link.younger + 1, 2 * link.older + 1))
  }

  network = network_of(2 * site.deposits.size, edges)
  path = try network.shortest_path(2 * start, 2 * start + 1, equal_costs(network))
  path.edges.map(edge => site.links[edge / 2])
}

// The shortest chain of matches that joins two different deposits.
pub fn matches_between(site: Site, one: Deposit, other: Deposit) -> Conflict? {
  from = try site.number_of(one)
  to = try site.number_of(other)
  matches = site.links.filter(link => link.is_match)
  network = network_of(site.deposits.size, matches.map(link => (link.younger, link.older)))
  path = try network.shortest_path(from, to, equal_costs(network))
  entries = path.edges.map(edge => site.entries[matches[edge].entry])
  Conflict { kind: :still_matched(one, other), entries }
}

fn network_of(node_count: Size, edges: [(Int, Int)]) -> Network {
  Network.from_edges(node_count, edges) else panic("links join the site's deposits")
}

fn equal_costs(network: Network) -> List<u32> { List.filled(network.edge_count, u32(1)) }
