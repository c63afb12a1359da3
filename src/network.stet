// A directed graph, and its shortest paths. The graph library would do the same, but its functions
// claim nothing about their answers, so no proof could rest on them.

pub data Edge { from: Size, to: Size }

// The edges that leave a node are linked in their order, from `first[node]` on through `next`.
// `edges.size` marks the end.
pub type Network {
  pub readonly edges: List<Edge>,
  pub readonly first: List<Size>,
  pub readonly next: List<Size>,
}
  claim every edge in @edges { edge.from < @first.size and edge.to < @first.size }
  claim are_linked(@edges, @first, @next, 0)

// Whether the edges from `start` on are linked.
spec fn are_linked(edges: [Edge], first: [Size], next: [Size], start: Int) -> Bool {
  next.size == edges.size
    and (every node, at in first {
      at == edges.size or (start <= at < edges.size and edges[at].from == node)
    })
    and every at in start..edges.size {
      first[edges[at].from] <= at < next[at] <= edges.size
        and (next[at] == edges.size or edges[next[at]].from == edges[at].from)
        and every skipped in at + 1..next[at] { edges[skipped].from != edges[at].from }
    }
}

pub fn Network.of(node_count: Size, take edges: List<Edge>) -> Network {
  proved require every edge in edges { edge.from < node_count and edge.to < node_count }
  claim result.edges == old edges and result.first.size == node_count

  var first = List<Size>.filled(node_count, edges.size), next = List<Size>.filled(edges.size, 0)
  for at in reverse 0..edges.size {
    // Each edge goes in front of the later ones from its node.
    invariant first.size == node_count and are_linked(edges, first, next, at)

    next[at] = first[edges[at].from]
    first[edges[at].from] = at
  }

  Network { edges, first, next }
}

// A node is `distance` edges from the start, and unless it is the start, `edge` is the last of
// them.
pub data Arrival { distance: Size, edge: Size }

// No way to a node is shorter than the one that was found, and there's none to the other nodes.
pub spec fn are_shortest(edges: [Edge], start: Int, found: [Arrival?]) -> Bool {
  are_traced(edges, start, found) and every edge in edges { is_followed(found, edge.from, edge.to) }
}

pub spec fn is_within(found: [Arrival?], node: Int, distance: Int) -> Bool {
  0 <= node < found.size and found[node] is some(arrival) and arrival.distance <= distance
}

// Whether a search that reached one end of an edge went on to the other.
pub spec fn is_followed(found: [Arrival?], from: Int, to: Int) -> Bool {
  0 <= from < found.size
    and if found[from] is some(arrival) { is_within(found, to, arrival.distance + 1) }
}

// Each arrival but the start's came along an edge, from a node that's one nearer.
spec fn are_traced(edges: [Edge], start: Int, found: [Arrival?]) -> Bool {
  is_within(found, start, 0)
    and every node in 0..found.size { is_traced(edges, start, found, node) }
}

spec fn is_traced(edges: [Edge], start: Int, found: [Arrival?], node: Int) -> Bool {
  arrival = found[node] else return true
  if arrival.distance == 0 { return node == start }
  edge = edges.get(arrival.edge) else return false
  edge.to == node and is_at(found, edge.from, arrival.distance - 1)
}

spec fn is_at(found: [Arrival?], node: Int, distance: Int) -> Bool {
  0 <= node < found.size and found[node] is some(arrival) and arrival.distance == distance
}

// Searches breadth first. Of two ways that tie, it takes the one from the lower node.
pub fn Network.search(self, start: Size) -> List<Arrival?> {
  require start < @first.size
  claim result.size == @first.size and are_shortest(@edges, start, result)

  var found = List<Arrival?>.filled(@first.size, none)
  found[start] = Arrival { distance: 0, edge: 0 }
  var frontier: List<Size> = [start], distance: Size = 0
  while not frontier.is_empty() {
    decreases found.count(arrival => arrival is none) + frontier.size
    invariant distance + found.count(arrival => arrival is none) + min(frontier.size, 1)
      <= found.size
    invariant found.size == @first.size
      and is_searching(@edges, start, found, distance, frontier, 0, [])

    var further = List<Size>()
    spec unreached = found.count(arrival => arrival is none)
    for done, node in frontier {
      invariant found.size == @first.size
        and is_searching(@edges, start, found, distance, frontier, done, further)

      var at = @first[node]
      while at < @edges.size {
        decreases @edges.size - at
        invariant found.count(arrival => arrival is none) + further.size == unreached
        invariant found.size == @first.size
          and is_searching(@edges, start, found, distance, frontier, done, further)
        invariant at <= @edges.size and (at == @edges.size or @edges[at].from == node)
        invariant every earlier in 0..at {
          if @edges[earlier].from == node { is_followed(found, node, @edges[earlier].to) }
        }

        to = @edges[at].to
        if found[to] is none {
          found[to] = Arrival { distance: distance + 1, edge: at }
          further.push(to)
        }

        at = @next[at]
      }
    }

    further.sort()
    frontier = further
    distance += 1
  }

  found
}

// Every edge from a node that's been found has been followed, unless that node is still waiting.
spec fn is_searching(
  edges: [Edge],
  start: Int,
  found: [Arrival?],
  distance: Int,
  frontier: [Size],
  done: Int,
  further: [Size],
) -> Bool {
  are_traced(edges, start, found)
    and (every node in 0..found.size {
      found[node] is none or is_within(found, node, distance + 1)
    })
    and (every node in frontier { is_at(found, node, distance) })
    and (every node in further { is_at(found, node, distance + 1) })
    and every edge in edges {
      is_followed(found, edge.from, edge.to)
        or further.has(edge.from)
        or any at in done..frontier.size { frontier[at] == edge.from }
    }
}

// Whether these positions are those of edges that lead, end to end, from one node to the other.
pub spec fn is_path(edges: [Edge], path: [Size], from: Int, to: Int) -> Bool {
  (every at in path { at < edges.size })
    and (every i in 1..path.size { edges[path[i - 1]].to == edges[path[i]].from })
    and if path.size == 0 {
      from == to
    } else {
      edges[path[0]].from == from and edges[path[path.size - 1]].to == to
    }
}

// The positions of the edges by which a search reached the goal, in order.
pub fn path_to(edges: [Edge], start: Size, found: [Arrival?], goal: Size) -> List<Size>? {
  proved require are_shortest(edges, start, found), goal < found.size
  claim (result is none) == (found[goal] is none)
  claim if result is some(path) {
    is_path(edges, path, start, goal) and found[goal]?.distance == path.size
  }

  var path = List<Size>.filled((try found[goal]).distance, 0), node = goal
  for at in reverse 0..path.size {
    invariant is_at(found, node, at) and found[goal]?.distance == path.size
    invariant every i in at + 1..path.size { edges[path[i - 1]].to == edges[path[i]].from }
    invariant if at == path.size {
      node == goal
    } else {
      edges[path[at]].from == node and edges[path[path.size - 1]].to == goal
    }

    path[at] = (found[node] else panic("a path goes through nodes that were found")).edge
    node = edges[path[at]].from
  }

  path
}
