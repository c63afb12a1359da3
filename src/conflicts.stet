// Finds the fewest observations that contradict each other.
//
// The accepted records never conflict, and every new one mentions the sheet's deposit, or the new
// name in a renaming. So any new contradiction passes through that deposit, and each search starts
// there.
part conflicts_proofs

import ./ages { Side }
import ./chains { are_matches, Chain, end_of, is_among, is_clash, is_loop, joins, is_mentioned }
import ./network { Arrival, Edge, is_within, Network }
import ./records { Deposit, Entry, SampleCode, Years }
import ./site { Dating, Link, Site }

pub type Kind =
  // The relationships make a loop.
  | order(Deposit)
  // A deposit is dated as older than one that it can't be older than, which may be itself.
  | ages(younger: Deposit, at_least: Years, older: Deposit, at_most: Years)
  // One sample has two results, or was taken from two deposits.
  | repeated_sample(SampleCode)
  // Two deposits are to be separated, but matches still join them.
  | still_matched(Deposit, Deposit)

// The entries are in the order of the loop, from younger deposits to older ones.
pub data Conflict { kind: Kind, entries: List<Entry> }

// Whether the entries, in their order, show just what the conflict's kind says.
pub spec fn is_real(conflict: Conflict) -> Bool {
  shown = conflict.entries
  match conflict.kind {
    :order(deposit) => is_loop(shown, deposit)
    :ages(younger, at_least, older, at_most) => is_clash(shown)
      and shown[0].record.deposit == younger
      and shown[0].record.finding is :sample(upper)
      and upper.range.youngest == at_least
      and shown[shown.size - 1].record.deposit == older
      and shown[shown.size - 1].record.finding is :sample(lower)
      and lower.range.oldest == at_most
    :repeated_sample(code) => shown.size == 2
      and chains.share_a_code(shown[0].record, shown[1].record)
      and shown[0].record.finding is :sample(sample)
      and sample.code == code
    :still_matched(one, other) => joins(shown, one, other)
  }
}

// Whether these entries have no shorter conflict of this kind, and none of a kind that comes first.
pub spec fn is_shortest(conflict: Conflict, entries: [Entry]) -> Bool {
  size = conflict.entries.size
  match conflict.kind {
    :order(_) => every chain: Chain {
      every from: Deposit {
        if is_among(chain.entries, entries) and is_loop(chain.entries, from) {
          size <= chain.entries.size
        }
      }
    }
    :repeated_sample(_) => not chains.has_loop(entries)
    :ages(_, _, _, _) => not chains.has_loop(entries)
      and not chains.has_code_twice(entries)
      and every chain: Chain {
        if is_among(chain.entries, entries) and is_clash(chain.entries) {
          size <= chain.entries.size
        }
      }
    :still_matched(one, other) => every chain: Chain {
      if is_among(chain.entries, entries) and joins(chain.entries, one, other) {
        size <= chain.entries.size
      }
    }
  }
}

pub spec fn cites(conflict: Conflict, entries: [Entry]) -> Bool {
  every entry in conflict.entries { entries.has(entry) }
}

// Dates mean nothing until there's an order, so a loop of relationships comes before them.
pub fn through(site: Site, deposit: Deposit) -> Conflict? {
  claim terminates
  claim never panics

  // **Real.** What's shown is a contradiction, among the site's own entries.
  claim if result is some(found) {
    is_real(found) and cites(found, site.entries) and found.kind is not :still_matched(_, _)
  }

  // **No loop is missed** that mentions the deposit, and none is shorter than the one that's shown.
  claim every chain: Chain {
    every from: Deposit {
      if is_among(chain.entries, site.entries)
          and is_loop(chain.entries, from)
          and is_mentioned(chain.entries, deposit) {
        result is some(found)
          and found.kind is :order(_)
          and found.entries.size <= chain.entries.size
      }
    }
  } by {
    loop_can_begin_at(site, deposit, chain.entries, from)
  }

  // **Nor is a clash of dates,** though another kind of conflict may be shown first.
  claim every chain: Chain {
    if is_among(chain.entries, site.entries)
        and is_clash(chain.entries)
        and is_mentioned(chain.entries, deposit) {
      result is some(found)
        and (found.kind is not :ages(_, _, _, _) or found.entries.size <= chain.entries.size)
    }
  }

  // **Nor is a code that's used twice.**
  claim if site.number(deposit) >= 0 and chains.has_code_twice(site.entries) {
    result is some(found) and found.kind is :order(_) | :repeated_sample(_)
  }

  start = try site.number_of(deposit)
  below = search(site, :at_most, start)
  if shortest_loop(site, start, below) is some(entries) {
    return Conflict { kind: :order(deposit), entries }
  }

  repeated_sample(site)
    else nearest_clashing_samples(site, start, search(site, :at_least, start), below)
}

data Search { doubled: Network, found: List<Arrival?> }

// Searches toward the samples that limit a deposit on this side: up through the layers for a
// minimum, and down for a maximum.
fn search(site: Site, side: Side, start: Size) -> Search {
  require start < site.deposits.size
  claim result.is_from(site, side, start)

  doubled = doubled_network(site, side)
  found = doubled.search(2 * start)
  prove every at, link in site.links { is_followed_twice(found, side, link) } by {
    prove network.is_followed(found, doubled.edges[2 * at].from, doubled.edges[2 * at].to)
    prove network.is_followed(found, doubled.edges[2 * at + 1].from, doubled.edges[2 * at + 1].to)
  }

  Search { doubled, found }
}

// Matches alone make no loop, and no clash of two partial limits, so each deposit has two nodes. A
// search crosses from the even nodes to the odd ones at its first link that isn't a match.
fn doubled_network(site: Site, side: Side) -> Network {
  claim result.first.size == 2 * site.deposits.size and is_doubling(result.edges, side, site.links)

  edges = List.filled_by(2 * site.links.size, at => {
    link = site.links[at / 2]
    Edge {
      from: 2 * side.target(link) + at % 2,
      to: 2 * side.source(link) + if link.is_match { at % 2 } else { 1 },
    }
  })

  Network.of(2 * site.deposits.size, edges)
}

// The links by which the search reached a node, from the younger end to the older.
fn Search.trail(self, site: Site, side: Side, start: Size, node: Size) -> List<Link>? {
  proved require @is_from(site, side, start), node < @found.size
  claim result?.size == @found[node]?.distance
  claim if result is some(trail) {
    (every link in trail { site.links.has(link) })
      and (node % 2 == 0 or any link in trail { not link.is_match })
      and if side is :at_least {
        site.is_trail(trail, node / 2, start)
      } else {
        site.is_trail(trail, start, node / 2)
      }
  }

  path = try network.path_to(@doubled.edges, 2 * start, @found, node)
  trail = path.map(at => site.links[at / 2])
  prove every i, at in path {
    @doubled.edges[at].from / 2 == side.target(trail[i])
      and @doubled.edges[at].to / 2 == side.source(trail[i])
  }

  proof crosses_over(site, side, @doubled.edges, path, 2 * start, node)
  prove node % 2 == 0 or any link in trail { not link.is_match }
  if side is :at_least { trail.reversed() } else { trail }
}

fn shortest_loop(site: Site, start: Size, below: Search) -> List<Entry>? {
  proved require below.is_from(site, :at_most, start)
  claim if result is some(found) {
    is_loop(found, site.deposits[start]) and every entry in found { site.entries.has(entry) }
  }

  claim every chain: Chain {
    if is_among(chain.entries, site.entries) and is_loop(chain.entries, site.deposits[start]) {
      result is some(found) and found.size <= chain.entries.size
    }
  }

  prove every chain: Chain {
    if is_among(chain.entries, site.entries) and is_loop(chain.entries, site.deposits[start]) {
      is_within(below.found, 2 * start + 1, chain.entries.size)
    }
  } by {
    is_reached_doubled(site, below.found, site.deposits[start], chain.entries)
  }

  site.cite(try below.trail(site, :at_most, start, 2 * start + 1))
}

fn repeated_sample(site: Site) -> Conflict? {
  claim if result is some(found) {
    found.kind is :repeated_sample(_) and is_real(found) and cites(found, site.entries)
  }

  claim if result is none { not chains.has_code_twice(site.entries) }

  var firsts = Map<SampleCode, Dating>()
  for done, dating in site.datings {
    invariant every code, it in firsts { site.datings.has(it) and it.sample.code == code }
    invariant every earlier in site.datings[..done] {
      firsts.get(earlier.sample.code) is some(it)
        and site.entries[it.entry].record == site.entries[earlier.entry].record
    }

    first = firsts.get(dating.sample.code) else {
      firsts[dating.sample.code] = dating
      continue
    }

    entries: List<Entry> = [site.entries[first.entry], site.entries[dating.entry]]
    if entries[0].record != entries[1].record {
      return Conflict { kind: :repeated_sample(dating.sample.code), entries }
    }
  }

  none
}

// A sample, the limit that it gives, and how many links lie between it and the start of a search.
// `is_whole` is of the limit on that deposit, and not on the sample's own.
data Reached { dating: Dating, node: Size, years: Years, is_whole: Bool, distance: Size }

// Two samples clash if the one above gives a minimum that passes the maximum from the one below,
// unless both limits are partial. With the relationships between them they make a loop, which goes
// down through the layers and back up by the dates.
fn nearest_clashing_samples(site: Site, start: Size, above: Search, below: Search) -> Conflict? {
  proved require above.is_from(site, :at_least, start), below.is_from(site, :at_most, start)
  claim if result is some(found) {
    found.kind is :ages(_, _, _, _) and is_real(found) and cites(found, site.entries)
  }

  claim every chain: Chain {
    if is_among(chain.entries, site.entries)
        and is_clash(chain.entries)
        and is_mentioned(chain.entries, site.deposits[start]) {
      result is some(found) and found.entries.size <= chain.entries.size
    }
  }

  uppers = samples_on(site, :at_least, above.found)
  lowers = samples_on(site, :at_most, below.found)
  prove every chain: Chain {
    if is_among(chain.entries, site.entries)
        and is_clash(chain.entries)
        and is_mentioned(chain.entries, site.deposits[start]) {
      has_clash_within(uppers, lowers, chain.entries.size - 2)
    }
  } by {
    clash_is_reached(
      site,
      site.deposits[start],
      above.found,
      below.found,
      uppers,
      lowers,
      chain.entries,
    )
  }

  (upper, lower) = try nearest_pair(uppers, lowers)
  first_part = above.trail(site, :at_least, start, upper.node) else panic("it was reached")
  second_part = below.trail(site, :at_most, start, lower.node) else panic("it was reached")
  clash(site, upper.dating, first_part + second_part, lower.dating)
}

fn clash(site: Site, upper: Dating, trail: [Link], lower: Dating) -> Conflict {
  proved require site.datings.has(upper),
    site.datings.has(lower),
    chains.are_inverted(upper.sample, lower.sample, every link in trail { link.is_match })
  proved require site.is_trail(trail, upper.deposit, lower.deposit),
    every link in trail { site.links.has(link) }
  claim result.kind is :ages(_, _, _, _) and is_real(result) and cites(result, site.entries)
  claim result.entries.size == trail.size + 2

  between = site.cite(trail)
  spec middle = between
  entries = [site.entries[upper.entry]] + between + [site.entries[lower.entry]]
  prove entries[1..entries.size - 1] == middle
  Conflict {
    kind: :ages(
      site.deposits[upper.deposit],
      upper.sample.range.youngest,
      site.deposits[lower.deposit],
      lower.sample.range.oldest else panic("the lower sample of a clash gives a maximum"),
    ),
    entries,
  }
}

// The samples that a search reached and that give a limit on this side, nearest first.
fn samples_on(site: Site, side: Side, found: [Arrival?]) -> List<Reached> {
  require found.size == 2 * site.deposits.size
  claim is_nearest_first(result) and lists_samples(site, side, found, result)

  var samples = List<Reached>()
  for dating in site.datings {
    even = 2 * dating.deposit
    if reached_at(side, dating, even, found[even]) is some(it) { samples.push(it) }
    if reached_at(side, dating, even + 1, found[even + 1]) is some(it) { samples.push(it) }
  }

  samples.sort_by(reached => reached.distance)
  samples
}

// Past any link but a match, a partial limit holds of the whole deposit.
fn reached_at(side: Side, dating: Dating, node: Size, arrival: Arrival?) -> Reached? {
  distance = try arrival?.distance
  bound = try side.bound(dating.sample)
  Reached { dating, node, years: bound.years, is_whole: bound.is_whole or node % 2 == 1, distance }
}

// Of the pairs that clash, the one with the fewest links between them.
fn nearest_pair(uppers: [Reached], lowers: [Reached]) -> (Reached, Reached)? {
  proved require is_nearest_first(lowers)
  claim if result is some((upper, lower)) {
    uppers.has(upper) and lowers.has(lower) and clashes(upper, lower)
  }

  claim every one in uppers {
    every other in lowers {
      if clashes(one, other) {
        result is some((upper, lower))
          and upper.distance + lower.distance <= one.distance + other.distance
      }
    }
  }

  all_steps = ever_younger(lowers, only_whole: false)
  whole_steps = ever_younger(lowers, only_whole: true)
  var best: (Reached, Reached)? = none
  for upper in uppers {
    invariant if best is some((one, other)) {
      uppers.has(one) and lowers.has(other) and clashes(one, other)
    }

    steps = if upper.is_whole { all_steps[..] } else { whole_steps[..] }
    at = steps.partition_point(lower => lower.years >= upper.years)
    lower = steps.get(at) else continue
    if best is some(pair) and pair.0.distance + pair.1.distance <= upper.distance + lower.distance {
      continue
    }

    best = (upper, lower)
  }

  best
}

// A sample below only matters if its maximum is lower than that of every nearer one.
fn ever_younger(lowers: [Reached], only_whole: Bool) -> List<Reached> {
  proved require is_nearest_first(lowers)
  claim is_staircase(result)
    and every step in result { lowers.has(step) and counts(step, only_whole) }
  claim every lower in lowers {
    if counts(lower, only_whole) { is_covered(lower, result) }
  }

  var steps = List<Reached>()
  for done, lower in lowers {
    invariant is_staircase(steps)
      and every step in steps { lowers[..done].has(step) and counts(step, only_whole) }

    // Each sample so far has a step that's at least as near, and at least as young.
    invariant every earlier in lowers[..done] {
      if counts(earlier, only_whole) { is_covered(earlier, steps) }
    }

    if only_whole and not lower.is_whole { continue }
    if steps.last() is some(nearer) and nearer.years <= lower.years { continue }

    steps.push(lower)
  }

  steps
}

// The shortest chain of matches that joins two different deposits.
pub fn matches_between(site: Site, one: Deposit, other: Deposit) -> Conflict? {
  claim terminates
  claim never panics
  claim if result is some(found) {
    found.kind == :still_matched(one, other)
      and cites(found, site.entries)
      and joins(found.entries, one, other)
      and is_shortest(found, site.entries)
  }

  // Whenever there's such a chain, one is found that's no longer.
  claim every chain: Chain {
    if one != other and is_among(chain.entries, site.entries) and joins(chain.entries, one, other) {
      result is some(found) and found.entries.size <= chain.entries.size
    }
  }

  prove every chain: Chain {
    if one != other and is_among(chain.entries, site.entries) and joins(chain.entries, one, other) {
      site.number(one) >= 0 and site.number(other) >= 0
    }
  } by {
    site.has_ends(chain.entries, one)
  }

  from = try site.number_of(one)
  to = try site.number_of(other)
  matches = site.links.filter(link => link.is_match)
  across =
    Network.of(site.deposits.size, matches.map(link => Edge { from: link.younger, to: link.older }))

  reached = across.search(from)
  prove every link in matches { network.is_followed(reached, link.younger, link.older) }
  prove every chain: Chain {
    if is_among(chain.entries, site.entries) and joins(chain.entries, one, other) {
      is_within(reached, to, chain.entries.size)
    }
  } by {
    is_reached_across(site, reached, one, chain.entries)
  }

  path = try network.path_to(across.edges, from, reached, to)
  trail = path.map(at => matches[at])
  prove site.is_trail(trail, from, to)
  Conflict { kind: :still_matched(one, other), entries: site.cite(trail) }
}
