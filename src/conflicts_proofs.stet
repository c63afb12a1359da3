// The lemmas behind the claims of conflicts.stet.
part of conflicts

// A search that followed the matches is never behind a chain of them.
proof fn is_reached_across(site: Site, found: [Arrival?], start: Deposit, chain: [Entry]) {
  require is_within(found, site.number(start), 0), is_among(chain, site.entries), are_matches(chain)
  require every link in site.links {
    if link.is_match { network.is_followed(found, link.younger, link.older) }
  }

  claim if end_of(chain, start) is some(end) { is_within(found, site.number(end), chain.size) }

  if chain.last() is some(last) and end_of(chain[..chain.size - 1], start) is some(before) {
    is_reached_across(site, found, start, chain[..chain.size - 1])
    site.has_link(last.record, before)
  }
}

spec fn Search.is_from(self, site: Site, side: Side, start: Int) -> Bool {
  @found.size == 2 * site.deposits.size
    and is_doubling(@doubled.edges, side, site.links)
    and network.are_shortest(@doubled.edges, 2 * start, @found)
    and every link in site.links { is_followed_twice(@found, side, link) }
}

spec fn is_doubling(edges: [Edge], side: Side, links: [Link]) -> Bool {
  edges.size == 2 * links.size and every at, edge in edges {
    edge.from == 2 * side.target(links[at / 2]) + at % 2
      and edge.to
        == 2 * side.source(links[at / 2]) + if links[at / 2].is_match { at % 2 } else { 1 }
  }
}

spec fn node_of(deposit: Int, by_matches: Bool) -> Int {
  2 * deposit + if by_matches { 0 } else { 1 }
}

spec fn is_followed_twice(found: [Arrival?], side: Side, link: Link) -> Bool {
  network.is_followed(found, 2 * side.target(link), node_of(side.source(link), link.is_match))
    and network.is_followed(found, 2 * side.target(link) + 1, 2 * side.source(link) + 1)
}

proof fn is_reached_doubled(site: Site, found: [Arrival?], start: Deposit, chain: [Entry]) {
  require is_within(found, 2 * site.number(start), 0), is_among(chain, site.entries)
  require every link in site.links { is_followed_twice(found, :at_most, link) }
  claim if end_of(chain, start) is some(end) {
    is_within(found, node_of(site.number(end), are_matches(chain)), chain.size)
  }

  if chain.last() is some(last) and end_of(chain[..chain.size - 1], start) is some(before) {
    is_reached_doubled(site, found, start, chain[..chain.size - 1])
    site.has_link(last.record, before)
  }
}

// Matches alone never lead from an even node to an odd one.
proof fn crosses_over(site: Site, side: Side, edges: [Edge], path: [Size], from: Int, to: Int) {
  require is_doubling(edges, side, site.links), network.is_path(edges, path, from, to)
  claim from % 2 == to % 2 or any at in path { not site.links[at / 2].is_match }

  if path.last() is some(last) {
    crosses_over(site, side, edges, path[..path.size - 1], from, edges[last].from)
  }
}

spec fn clashes(upper: Reached, lower: Reached) -> Bool {
  upper.years > lower.years and (upper.is_whole or lower.is_whole)
}

spec fn has_clash_within(uppers: [Reached], lowers: [Reached], links: Int) -> Bool {
  any upper in uppers {
    any lower in lowers {
      clashes(upper, lower) and upper.distance + lower.distance <= links
    }
  }
}

spec fn is_nearest_first(samples: [Reached]) -> Bool {
  every j in 0..samples.size {
    every i in 0..j { samples[i].distance <= samples[j].distance }
  }
}

spec fn is_staircase(steps: [Reached]) -> Bool {
  is_nearest_first(steps) and every j in 0..steps.size {
    every i in 0..j { steps[i].years > steps[j].years }
  }
}

spec fn counts(lower: Reached, only_whole: Bool) -> Bool { lower.is_whole or not only_whole }

spec fn is_covered(lower: Reached, steps: [Reached]) -> Bool {
  any step in steps {
    step.distance <= lower.distance and step.years <= lower.years
  }
}

spec fn lists_samples(site: Site, side: Side, found: [Arrival?], samples: [Reached]) -> Bool {
  found.size == 2 * site.deposits.size
    and (every it in samples {
      site.datings.has(it.dating)
        and it.node / 2 == it.dating.deposit
        and reached_at(side, it.dating, it.node, found[it.node]) == it
    })
    and every dating in site.datings {
      is_listed(side, found, samples, dating, true)
        and is_listed(side, found, samples, dating, false)
    }
}

spec fn is_listed(
  side: Side,
  found: [Arrival?],
  samples: [Reached],
  dating: Dating,
  by_matches: Bool,
) -> Bool {
  node = Size.of(node_of(dating.deposit, by_matches)) else return false
  node < found.size
    and if reached_at(side, dating, node, found[node]) is some(it) { samples.has(it) }
}

proof fn is_reached_upward(
  site: Site,
  found: [Arrival?],
  from: Deposit,
  chain: [Entry],
  by_matches: Bool,
  distance: Int,
) {
  require is_among(chain, site.entries),
    end_of(chain, from) is some(end)
      and is_within(found, node_of(site.number(end), by_matches), distance)
  require every link in site.links { is_followed_twice(found, :at_least, link) }
  claim is_within(
    found,
    node_of(site.number(from), by_matches and are_matches(chain)),
    distance + chain.size,
  )

  if chain.last() is some(last) and end_of(chain[..chain.size - 1], from) is some(before) {
    site.has_link(last.record, before)
    is_across = by_matches and chains.is_match(last.record)
    is_reached_upward(site, found, from, chain[..chain.size - 1], is_across, distance + 1)
  }
}

// The way down between a clash's samples, cut where it passes a deposit that the clash mentions.
spec fn halves(chain: [Entry], deposit: Deposit) -> (Chain, Chain) {
  opaque

  require is_clash(chain), is_mentioned(chain, deposit)
  claim result.0.entries.size + result.1.entries.size == chain.size - 2
  claim (every entry in result.0.entries { chain.has(entry) })
    and every entry in result.1.entries { chain.has(entry) }
  claim end_of(result.0.entries, chain[0].record.deposit) == deposit
  claim end_of(result.1.entries, deposit) == chain[chain.size - 1].record.deposit

  top = chain[0].record.deposit
  between = chain[1..chain.size - 1]
  at = if top == deposit { 0 } else { chains.passing(between, top, deposit) }
  prove top == deposit
    or chain[chain.size - 1].record.deposit == deposit
    or is_mentioned(between, deposit)
  prove between[..at] + between[at..] == between
  proof chains.end_of_both(between[..at], between[at..], top)
  (Chain { entries: between[..at] }, Chain { entries: between[at..] })
}

proof fn clash_is_reached(
  site: Site,
  deposit: Deposit,
  above: [Arrival?],
  below: [Arrival?],
  uppers: [Reached],
  lowers: [Reached],
  chain: [Entry],
) {
  require is_among(chain, site.entries), is_clash(chain), is_mentioned(chain, deposit)
  require is_within(above, 2 * site.number(deposit), 0),
    is_within(below, 2 * site.number(deposit), 0)
  require every link in site.links {
    is_followed_twice(above, :at_least, link) and is_followed_twice(below, :at_most, link)
  }

  require lists_samples(site, :at_least, above, uppers),
    lists_samples(site, :at_most, below, lowers)
  claim has_clash_within(uppers, lowers, chain.size - 2)

  (first, second) = halves(chain, deposit)
  is_reached_upward(site, above, chain[0].record.deposit, first.entries, true, 0)
  is_reached_doubled(site, below, deposit, second.entries)
  site.has_dating(chain[0].record)
  site.has_dating(chain[chain.size - 1].record)
}

pub proof fn is_shortest_of_fewer(conflict: Conflict, fewer: [Entry], more: [Entry]) {
  require is_among(fewer, more)
  claim if is_shortest(conflict, more) { is_shortest(conflict, fewer) }
}

// A loop that mentions a deposit is as long as one that begins at that deposit.
proof fn loop_can_begin_at(site: Site, deposit: Deposit, chain: [Entry], from: Deposit) {
  require is_among(chain, site.entries), is_loop(chain, from), is_mentioned(chain, deposit)
  claim site.number(deposit) >= 0 and any other: Chain {
    is_among(other.entries, site.entries)
      and is_loop(other.entries, site.deposits[site.number(deposit)])
      and other.entries.size == chain.size
  }

  begun_there = chains.turned(chain, from, deposit)
  prove is_among(begun_there.entries, site.entries) and is_loop(begun_there.entries, deposit)
  site.has_ends(begun_there.entries, deposit)
}

pub proof fn is_a_fault(conflict: Conflict, entries: [Entry]) {
  require is_real(conflict), cites(conflict, entries)
  claim if conflict.kind is :still_matched(one, other) {
    chains.are_matched(entries, one, other)
  } else {
    not chains.agree(entries)
  }
}
