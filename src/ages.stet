// Carries laboratory ages through the layers.
import ./chains { Chain, end_of, is_among }
import ./records { Deposit, Entry, Sample, Years }
import ./site { Link, Site }

// A minimum age is carried down to older deposits, and a maximum age up to younger ones.
pub type Side = at_least | at_most

// The tightest limit on one side of a deposit's age. It comes from the sample at `dating`, which is
// `distance` links away, and it arrived by `link`. That's none for the deposit's own sample.
pub data Limit { years: Years, dating: Size, link: Size?, distance: Size }

pub fn Side.source(self, link: Link) -> Size {
  if self is :at_least { link.younger } else { link.older }
}

pub fn Side.target(self, link: Link) -> Size {
  if self is :at_least { link.older } else { link.younger }
}

// What a sample says of its own deposit. A minimum holds of the whole deposit if it limits the end,
// and a maximum does if it limits the start. Otherwise it's partial, and limits just the other age.
pub data Bound { years: Years, is_whole: Bool }

// Returns none if the sample gives no limit on this side.
pub fn Side.bound(self, sample: Sample) -> Bound? {
  match (self, sample.kind) {
    (:at_least, :plain | :intrusive) => Bound { years: sample.range.youngest, is_whole: true }
    (:at_least, :spot) => Bound { years: sample.range.youngest, is_whole: false }
    (:at_most, :plain) => Bound { years: try sample.range.oldest, is_whole: true }
    (:at_most, :spot | :reworked) => Bound { years: try sample.range.oldest, is_whole: false }
    (:at_least, :reworked) | (:at_most, :intrusive) => none
  }
}

// On either side, a tighter limit has less slack.
fn Side.slack(self, years: Years) -> Int {
  if self is :at_least { -years } else { years }
}

// Each limit is a sample's own, or came along one link from a deposit that's nearer to that sample.
// So following the links back always ends at the sample that's named.
pub spec fn are_explained(site: Site, side: Side, found: [Limit?]) -> Bool {
  found.size == site.deposits.size
    and every deposit in 0..found.size { is_explained(site, side, found, deposit) }
}

spec fn is_explained(site: Site, side: Side, found: [Limit?], deposit: Int) -> Bool {
  limit = found[deposit] else return true
  dating = site.datings.get(limit.dating) else return false
  if side.bound(dating.sample)?.years != limit.years { return false }
  at = limit.link else return dating.deposit == deposit
  link = site.links.get(at) else return false
  side.target(link) == deposit
    and found[side.source(link)] is some(nearer)
    and nearer.dating == limit.dating
    and nearer.years == limit.years
    and nearer.distance < limit.distance
}

// No sample or link gives a tighter limit than the one that was found.
pub spec fn are_tightest(site: Site, side: Side, found: [Limit?]) -> Bool {
  found.size == site.deposits.size
    and (every dating in site.datings {
      if side.bound(dating.sample)?.years is some(years) {
        is_within(side, found[dating.deposit], years)
      }
    })
    and every link in site.links { is_carried(side, found, link) }
}

spec fn is_carried(side: Side, found: [Limit?], link: Link) -> Bool {
  limit = found[side.source(link)] else return true
  is_within(side, found[side.target(link)], limit.years)
}

// Whether there's a limit, and it's at least as tight as `years`.
spec fn is_within(side: Side, limit: Limit?, years: Int) -> Bool {
  limit is some(it) and if side is :at_least { it.years >= years } else { it.years <= years }
}

pub spec fn admits(side: Side, limit: Limit?, age: Int) -> Bool {
  it = limit else return true
  if side is :at_least { age >= it.years } else { age <= it.years }
}

// Returns each deposit's limit, or none where no sample limits it.
//
// The tightest samples go first, so the first limit to reach a deposit is final. Samples that tie
// spread together, so each deposit is explained by the nearest of them.
pub fn limits(site: Site, side: Side) -> List<Limit?> {
  // **Explained.** Every limit leads back through recorded relationships to a sample.
  claim are_explained(site, side, result)

  // **Carried through.** A sample limits every deposit that it can reach.
  claim are_tightest(site, side, result)

  leaving = links_leaving(site, side)
  tightest_first = List
    .filled_by(site.datings.size, at => Size(at))
    .filter_map(at => (at, try side.bound(site.datings[at].sample)?.years))
    .sorted_by(((_, years)) => side.slack(years))
  var found = List<Limit?>.filled(site.deposits.size, none), frontier = List<Size>()
  var spreading: Years = if side is :at_least { records.max_years } else { 0 }
  for turn, (at, years) in tightest_first {
    invariant are_explained(site, side, found)
    invariant is_spreading(site, side, found, frontier, 0, spreading)
    invariant every later in turn..tightest_first.size {
      side.slack(spreading) <= side.slack(tightest_first[later].1)
    }

    invariant every done in 0..turn {
      is_within(side, found[site.datings[tightest_first[done].0].deposit], tightest_first[done].1)
    }

    dating = site.datings[at]
    if spreading != years {
      spread(site, side, leaving, spreading, edit found, edit frontier)
    }

    spreading = years
    if found[dating.deposit] is none {
      found[dating.deposit] = Limit { years, dating: at, link: none, distance: 0 }
      frontier.push(dating.deposit)
    }
  }

  spread(site, side, leaving, spreading, edit found, edit frontier)
  found
}

// For each deposit, the positions of the links that carry its limit onward.
fn links_leaving(site: Site, side: Side) -> List<List<Size>> {
  claim is_index(site, side, result)

  var leaving = List.filled(site.deposits.size, List<Size>())
  for at, link in site.links { leaving[side.source(link)].push(at) }

  leaving
}

// Carries the frontier's limits, breadth first, to all the deposits they reach that have none yet.
fn spread(
  site: Site,
  side: Side,
  leaving: [List<Size>],
  years: Years,
  edit found: List<Limit?>,
  edit frontier: List<Size>,
) {
  proved require is_index(site, side, leaving), are_explained(site, side, found)
  proved require is_spreading(site, side, found, frontier, 0, years)
  claim are_explained(site, side, found), keeps(old found, found)
  claim frontier.size == 0 and is_spreading(site, side, found, frontier, 0, years)

  var done = 0
  while done < frontier.size {
    decreases found.count(limit => limit is none) + frontier.size - done

    // Only the rest of the frontier has a limit that's still to be passed on.
    invariant is_spreading(site, side, found, frontier, done, years)

    deposit = frontier[done]
    limit = found[deposit] else panic("the frontier's deposits have limits")
    spec total = found.count(it => it is none) + frontier.size
    for turn, at in leaving[deposit] {
      invariant found.count(it => it is none) + frontier.size == total
      invariant are_explained(site, side, found), keeps(old found, found)
      invariant is_spreading(site, side, found, frontier, done, years)
      invariant done < frontier.size and frontier[done] == deposit and found[deposit] == limit
      invariant every earlier in 0..turn {
        found[side.target(site.links[leaving[deposit][earlier]])] is not none
      }

      target = side.target(site.links[at])
      if found[target] is none {
        found[target] = Limit {
          years,
          dating: limit.dating,
          link: at,
          distance: limit.distance + 1,
        }

        frontier.push(target)
      }
    }

    done += 1
  }

  frontier.clear()
}

// ## Proofs

spec fn is_index(site: Site, side: Side, leaving: [List<Size>]) -> Bool {
  leaving.size == site.deposits.size
    and (every at, link in site.links { leaving[side.source(link)].has(at) })
    and every deposit, onward in leaving {
      every at in onward {
        at < site.links.size and side.source(site.links[at]) == deposit
      }
    }
}

// No limit so far is looser than `years`, which is that of the frontier. Every deposit has passed
// its limit on, apart from those of the frontier from `done` on.
spec fn is_spreading(
  site: Site,
  side: Side,
  found: [Limit?],
  frontier: [Size],
  done: Int,
  years: Int,
) -> Bool {
  found.size == site.deposits.size
    and 0 <= done <= frontier.size
    and (every limit in found { limit is none or is_within(side, limit, years) })
    and (every deposit in frontier {
      deposit < found.size and found[deposit] is some(it) and it.years == years
    })
    and every link in site.links {
      is_carried(side, found, link)
        or any at in done..frontier.size { frontier[at] == side.source(link) }
    }
}

// A limit is never replaced.
spec fn keeps(before: [Limit?], after: [Limit?]) -> Bool {
  before.size == after.size
    and every deposit, limit in before { limit is none or after[deposit] == limit }
}

pub proof fn limit_is_sound(site: Site, side: Side, found: [Limit?], ages: [Int], deposit: Int) {
  require are_explained(site, side, found), site.allows(ages), 0 <= deposit < found.size
  claim admits(side, found[deposit], ages[deposit])
  decreases found[deposit]?.distance else 0

  if found[deposit] is some(limit) and limit.link is some(at) {
    limit_is_sound(site, side, found, ages, side.source(site.links[at]))
  }
}

// Relationships lead between a deposit and the sample that limits it.
proof fn limit_is_linked(site: Site, side: Side, found: [Limit?], deposit: Int) {
  require are_explained(site, side, found), 0 <= deposit < found.size
  claim if found[deposit] is some(limit) {
    if side is :at_least {
      is_no_older(site, site.datings[limit.dating].deposit, deposit)
    } else {
      is_no_older(site, deposit, site.datings[limit.dating].deposit)
    }
  }

  decreases found[deposit]?.distance else 0

  site.leads_to_itself(deposit)
  if found[deposit] is some(limit) and limit.link is some(at) {
    link = site.links[at]
    sampled = site.datings[limit.dating].deposit
    limit_is_linked(site, side, found, side.source(link))
    site.leads_along(link)
    site.leads_on(
      sampled,
      link.younger,
      link.older,
      site.leads(sampled, link.younger, true),
      link.is_match,
    )
    site.leads_on(
      link.younger,
      link.older,
      sampled,
      link.is_match,
      site.leads(link.older, sampled, true),
    )
  }
}

spec fn is_no_older(site: Site, one: Int, other: Int) -> Bool {
  site.leads(one, other, true) or site.leads(one, other, false)
}

// A minimum can only pass a maximum if the two samples behind them clash.
pub proof fn crossed_limits_clash(
  site: Site,
  minimums: [Limit?],
  maximums: [Limit?],
  deposit: Int,
) {
  require are_explained(site, :at_least, minimums), are_explained(site, :at_most, maximums)
  require 0 <= deposit < site.deposits.size
  claim if minimums[deposit] is some(low)
      and maximums[deposit] is some(high)
      and low.years > high.years {
    chains.has_clash(site.entries)
  }

  if minimums[deposit] is some(low) and maximums[deposit] is some(high) and low.years > high.years {
    upper = site.datings[low.dating]
    lower = site.datings[high.dating]
    limit_is_linked(site, :at_least, minimums, deposit)
    limit_is_linked(site, :at_most, maximums, deposit)
    first = site.leads(upper.deposit, deposit, true)
    second = site.leads(deposit, lower.deposit, true)
    site.leads_on(upper.deposit, deposit, lower.deposit, first, second)
    chains.samples_clash(
      site.entries,
      site.entries[upper.entry],
      site.entries[lower.entry],
      first and second,
    )
  }
}

// No two samples clash if there are ages that fit them all.
pub proof fn ages_rule_out_clash(site: Site, ages: [Int]) {
  require site.allows(ages)
  claim not chains.has_clash(site.entries)

  prove every chain: Chain {
    if is_among(chain.entries, site.entries) and chain.entries.size >= 2 {
      not chains.is_clash(chain.entries)
    }
  } by {
    last = chain.entries.size - 1
    site.has_dating(chain.entries[last].record)
    ages_rise_along(site, ages, chain.entries[1..last], chain.entries[0].record.deposit)
  }
}

pub proof fn matches_share_ages(site: Site, ages: [Int], one: Int, other: Int) {
  require site.allows(ages)
  claim if site.leads(one, other, true) and site.leads(other, one, true) {
    ages[one] == ages[other]
  }

  prove every chain: Chain {
    every from in 0..ages.size {
      if is_among(chain.entries, site.entries)
          and end_of(chain.entries, site.deposits[from]) is some(to) {
        site.number(to) >= 0 and ages[from] <= ages[site.number(to)]
      }
    }
  } by {
    ages_rise_along(site, ages, chain.entries, site.deposits[from])
  }
}

proof fn ages_rise_along(site: Site, ages: [Int], chain: [Entry], from: Deposit) {
  require site.allows(ages), is_among(chain, site.entries)
  claim if site.number(from) >= 0 and end_of(chain, from) is some(to) {
    site.number(to) >= 0 and ages[site.number(from)] <= ages[site.number(to)]
  }

  if chain.last() is some(last) and end_of(chain[..chain.size - 1], from) is some(before) {
    ages_rise_along(site, ages, chain[..chain.size - 1], from)
    site.has_link(last.record, before)
  }
}
