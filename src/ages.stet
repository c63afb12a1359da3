// Carries laboratory ages through the layers.
import ./chains { are_matches, Chain, end_of, is_among }
import ./records { Deposit, Entry, Sample, Span, Years }
import ./site { Dating, Link, Site }

// A minimum age is carried down to older deposits, and a maximum age up to younger ones.
pub type Side = at_least | at_most

// A deposit's two ages.
pub type Age = start | end

// A limit comes from the sample at `dating`, which is `distance` links away. It arrived by `link`,
// which is none for the deposit's own sample. `was_whole` is of the limit at that link's other end.
pub data Limit { years: Years, dating: Size, link: Size?, was_whole: Bool, distance: Size }

// The limits on one side of a deposit. A whole one holds of both its ages. A partial one is a
// minimum for just its start, or a maximum for just its end.
pub data Limits { whole: Limit? = none, partial: Limit? = none }

pub fn Side.opposite(self) -> Side {
  if self is :at_least { :at_most } else { :at_least }
}

pub fn Side.source(self, link: Link) -> Size {
  if self is :at_least { link.younger } else { link.older }
}

pub fn Side.target(self, link: Link) -> Size {
  if self is :at_least { link.older } else { link.younger }
}

// The limit that a sample puts on its own deposit.
pub data Bound { years: Years, is_whole: Bool }

// Returns none if the sample gives no limit on this side.
pub fn Side.bound(self, sample: Sample) -> Bound? {
  match (self, sample.kind) {
    (:at_least, :plain | :intrusive) => Bound { years: sample.range.youngest, is_whole: true }
    (:at_least, :spot) => Bound { years: sample.range.youngest, is_whole: false }
    (:at_most, :plain) => Bound { years: try sample.range.oldest, is_whole: true }
    (:at_most, :spot | :reworked) => Bound { years: try sample.range.oldest, is_whole: false }
    (:at_least, :reworked) | (:at_most, :intrusive) => none
  }
}

// On either side, a tighter limit has less slack.
pub fn Side.slack(self, years: Years) -> Int {
  if self is :at_least { -years } else { years }
}

pub fn Limits.get(self, is_whole: Bool) -> Limit? {
  if is_whole { @whole } else { @partial }
}

fn Limits.set(edit self, is_whole: Bool, limit: Limit) {
  if is_whole { @whole = limit } else { @partial = limit }
}

// A partial limit counts only if it's tighter than the whole one, or ties from a nearer sample.
pub fn Limits.counted(self, side: Side, is_whole: Bool) -> Limit? {
  if is_whole { return @whole }
  partial = try @partial
  whole = @whole else return partial
  is_better =
    (side.slack(partial.years), partial.distance) < (side.slack(whole.years), whole.distance)
  if is_better { partial } else { none }
}

// The tightest limit on one of the two ages.
pub fn Limits.on(self, side: Side, age: Age) -> Limit? {
  match (side, age) {
    (:at_least, :end) | (:at_most, :start) => @whole
    (:at_least, :start) | (:at_most, :end) => @counted(side, is_whole: false) else @whole
  }
}

// The youngest start and end that these minimums allow, or the oldest that these maximums do.
pub fn Limits.extreme(self, side: Side) -> Span {
  unlimited = if side is :at_least { 0 } else { records.max_years }
  Span {
    start: @on(side, :start)?.years else unlimited,
    end: @on(side, :end)?.years else unlimited,
  }
}

// Each limit is a sample's own, or came along one link from a limit that counts and is nearer to
// that sample. So following the links back always ends at the sample that's named.
pub spec fn are_explained(site: Site, side: Side, found: [Limits]) -> Bool {
  found.size == site.deposits.size and every deposit in 0..found.size {
    is_explained(site, side, found, deposit, true)
      and is_explained(site, side, found, deposit, false)
  }
}

spec fn is_explained(
  site: Site,
  side: Side,
  found: [Limits],
  deposit: Int,
  is_whole: Bool,
) -> Bool {
  limit = found[deposit].get(is_whole) else return true
  dating = site.datings.get(limit.dating) else return false
  bound = side.bound(dating.sample) else return false
  if limit.years != bound.years { return false }
  at = limit.link else return dating.deposit == deposit and is_whole == bound.is_whole
  link = site.links.get(at) else return false
  side.target(link) == deposit
    and is_whole == (limit.was_whole or not link.is_match)
    and found[side.source(link)].counted(side, limit.was_whole) is some(nearer)
    and nearer.dating == limit.dating
    and nearer.years == limit.years
    and nearer.distance < limit.distance
}

// No sample or link gives a tighter limit than the one that was found.
pub spec fn are_tightest(site: Site, side: Side, found: [Limits]) -> Bool {
  found.size == site.deposits.size
    and (every dating in site.datings {
      if side.bound(dating.sample) is some(bound) {
        is_within(side, found[dating.deposit].get(bound.is_whole), bound.years)
      }
    })
    and every link in site.links {
      is_carried(side, found, link, true) and is_carried(side, found, link, false)
    }
}

spec fn is_carried(side: Side, found: [Limits], link: Link, is_whole: Bool) -> Bool {
  limit = found[side.source(link)].counted(side, is_whole) else return true
  is_within(side, found[side.target(link)].get(is_whole or not link.is_match), limit.years)
}

// Whether there's a limit, and it's at least as tight as `years`.
pub spec fn is_within(side: Side, limit: Limit?, years: Int) -> Bool {
  limit is some(it) and if side is :at_least { it.years >= years } else { it.years <= years }
}

pub spec fn admits(side: Side, limit: Limit?, age: Int) -> Bool {
  it = limit else return true
  if side is :at_least { age >= it.years } else { age <= it.years }
}

// Where a limit is kept.
data Slot { deposit: Size, is_whole: Bool }

// Returns each deposit's limits.
//
// The tightest samples go first, so the first limit to reach a slot is final. Samples that tie
// spread together, so each limit is explained by the nearest of them.
pub fn limits(site: Site, side: Side) -> List<Limits> {
  // **Explained.** Every limit leads back through recorded relationships to a sample.
  claim are_explained(site, side, result)

  // **Carried through.** A sample limits every deposit that it can reach.
  claim are_tightest(site, side, result)

  leaving = links_leaving(site, side)
  tightest_first = List
    .filled_by(site.datings.size, at => Size(at))
    .filter_map(at => (at, try side.bound(site.datings[at].sample)))
    .sorted_by(((_, bound)) => side.slack(bound.years))
  var found = List.filled(site.deposits.size, Limits {}), frontier = List<Slot>()
  var spreading: Years = if side is :at_least { records.max_years } else { 0 }
  for turn, (at, bound) in tightest_first {
    invariant are_explained(site, side, found)
    invariant is_spreading(site, side, found, frontier, 0, [], spreading, 0)
    invariant are_no_further(side, found, spreading, 0)
    invariant every later in turn..tightest_first.size {
      side.slack(spreading) <= side.slack(tightest_first[later].1.years)
    }

    invariant every done in 0..turn {
      is_within(
        side,
        found[site.datings[tightest_first[done].0].deposit].get(tightest_first[done].1.is_whole),
        tightest_first[done].1.years,
      )
    }

    Bound { years, is_whole } = bound
    deposit = site.datings[at].deposit
    if spreading != years {
      spread(site, side, leaving, spreading, edit found, edit frontier)
    }

    spreading = years
    if found[deposit].get(is_whole) is none {
      own = Limit { years, dating: at, link: none, was_whole: is_whole, distance: 0 }
      found[deposit].set(is_whole, own)
      frontier.push(Slot { deposit, is_whole })
    }
  }

  spread(site, side, leaving, spreading, edit found, edit frontier)
  found
}

// For each deposit, the positions of the links that carry its limit onward.
fn links_leaving(site: Site, side: Side) -> List<List<Size>> {
  claim is_index(site, side, result)

  var leaving = List.filled(site.deposits.size, List<Size>())
  for at, link in site.links { leaving[side.source(link)].push(at) }

  leaving
}

// Carries the frontier's limits, breadth first, to all the slots they reach that have none yet.
fn spread(
  site: Site,
  side: Side,
  leaving: [List<Size>],
  years: Years,
  edit found: List<Limits>,
  edit frontier: List<Slot>,
) {
  proved require is_index(site, side, leaving), are_explained(site, side, found)
  proved require is_spreading(site, side, found, frontier, 0, [], years, 0)
  claim are_explained(site, side, found), keeps(old found, found)
  claim frontier.size == 0 and has_spread(site, side, found, years)

  var distance: Size = 0, further = List<Slot>()
  while not frontier.is_empty() {
    decreases vacancies(found) + frontier.size
    invariant are_explained(site, side, found), keeps(old found, found)
    invariant further.size == 0
      and is_spreading(site, side, found, frontier, 0, further, years, distance)

    spec total = vacancies(found)
    for done, Slot { deposit, is_whole: was_whole } in frontier {
      invariant vacancies(found) + further.size == total
      invariant are_explained(site, side, found), keeps(old found, found)
      invariant is_spreading(site, side, found, frontier, done, further, years, distance)

      // A limit that doesn't count is never explained, so no other may be explained by way of it.
      limit = found[deposit].counted(side, was_whole) else continue
      for turn, at in leaving[deposit] {
        invariant vacancies(found) + further.size == total
        invariant are_explained(site, side, found), keeps(old found, found)
        invariant is_spreading(site, side, found, frontier, done, further, years, distance)
        invariant found[deposit].counted(side, was_whole) == limit
        invariant every earlier in 0..turn {
          is_carried(side, found, site.links[leaving[deposit][earlier]], was_whole)
        }

        // All of a deposit is no older than any part of one that it lies above or cuts.
        is_whole = was_whole or not site.links[at].is_match
        target = side.target(site.links[at])
        if found[target].get(is_whole) is none {
          carried = Limit {
            years,
            dating: limit.dating,
            link: at,
            was_whole,
            distance: distance + 1,
          }

          found[target].set(is_whole, carried)
          further.push(Slot { deposit: target, is_whole })
        }
      }
    }

    swap(edit frontier, edit further)
    further.clear()
    distance += 1
  }
}

// ## Proofs

spec fn is_index(site: Site, side: Side, leaving: [List<Size>]) -> Bool {
  leaving.size == site.deposits.size
    and (every at, link in site.links { leaving[side.source(link)].has(at) })
    and every deposit, onward in leaving {
      every at in onward {
        at < site.links.size and side.source(site.links[at]) == deposit
      }
    }
}

spec fn vacancies(found: [Limits]) -> Int {
  found.count(it => it.whole is none) + found.count(it => it.partial is none)
}

// The frontier's limits are of `years`, at this distance. Every limit has been passed on, apart
// from those of the frontier from `done` on, and those that are one link further.
spec fn is_spreading(
  site: Site,
  side: Side,
  found: [Limits],
  frontier: [Slot],
  done: Int,
  further: [Slot],
  years: Int,
  distance: Int,
) -> Bool {
  found.size == site.deposits.size
    and 0 <= done <= frontier.size
    and are_no_further(side, found, years, distance + 1)
    and (every slot in frontier { is_at(found, slot, years, distance) })
    and (every slot in further { is_at(found, slot, years, distance + 1) })
    and every link in site.links {
      (is_carried(side, found, link, true)
          or is_waiting(side.source(link), true, frontier, done, further))
        and (is_carried(side, found, link, false)
          or is_waiting(side.source(link), false, frontier, done, further))
    }
}

spec fn is_waiting(
  deposit: Size,
  is_whole: Bool,
  frontier: [Slot],
  done: Int,
  further: [Slot],
) -> Bool {
  slot = Slot { deposit, is_whole }
  further.has(slot) or any at in done..frontier.size { frontier[at] == slot }
}

spec fn is_at(found: [Limits], slot: Slot, years: Int, distance: Int) -> Bool {
  slot.deposit < found.size
    and found[slot.deposit].get(slot.is_whole) is some(it)
    and it.years == years
    and it.distance == distance
}

// Each limit so far is tighter than `years`, or ties from within this distance.
spec fn are_no_further(side: Side, found: [Limits], years: Int, distance: Int) -> Bool {
  every it in found {
    is_no_further(side, it.whole, years, distance)
      and is_no_further(side, it.partial, years, distance)
  }
}

spec fn is_no_further(side: Side, limit: Limit?, years: Int, distance: Int) -> Bool {
  it = limit else return true
  is_within(side, limit, years) and (it.years != years or it.distance <= distance)
}

// No limit so far is looser than `years`, and all have been passed on.
spec fn has_spread(site: Site, side: Side, found: [Limits], years: Int) -> Bool {
  found.size == site.deposits.size
    and (every it in found {
      (it.whole is none or is_within(side, it.whole, years))
        and (it.partial is none or is_within(side, it.partial, years))
    })
    and every link in site.links {
      is_carried(side, found, link, true) and is_carried(side, found, link, false)
    }
}

// A limit is never replaced.
spec fn keeps(before: [Limits], after: [Limits]) -> Bool {
  before.size == after.size and every deposit, it in before {
    (it.whole is none or after[deposit].whole == it.whole)
      and (it.partial is none or after[deposit].partial == it.partial)
  }
}

pub proof fn limit_is_sound(
  site: Site,
  side: Side,
  found: [Limits],
  spans: [Span],
  deposit: Int,
  is_whole: Bool,
) {
  require are_explained(site, side, found), site.allows(spans), 0 <= deposit < found.size
  claim admits(
    side,
    found[deposit].get(is_whole),
    if is_whole == (side is :at_least) { spans[deposit].end } else { spans[deposit].start },
  )
  decreases found[deposit].get(is_whole)?.distance else 0

  if found[deposit].get(is_whole) is some(limit) and limit.link is some(at) {
    limit_is_sound(site, side, found, spans, side.source(site.links[at]), limit.was_whole)
  }
}

// Whatever limits a deposit still does once the records have another name in them.
pub proof fn limit_outlasts_renaming(
  before: Site,
  after: Site,
  from: Deposit,
  to: Deposit,
  side: Side,
  was: [Limits],
  now: [Limits],
  deposit: Int,
  is_whole: Bool,
) {
  require chains.has_renamed(before.entries, after.entries, from, to)
  require are_explained(before, side, was), are_tightest(after, side, now), 0 <= deposit < was.size
  claim if was[deposit].get(is_whole) is some(limit) {
    now.get(after.number(chains.new_name(before.deposits[deposit], from, to))) is some(it)
      and (is_within(side, it.whole, limit.years)
        or (not is_whole and is_within(side, it.partial, limit.years)))
  }

  decreases was[deposit].get(is_whole)?.distance else 0

  if was[deposit].get(is_whole) is some(limit) {
    if limit.link is some(at) {
      link = before.links[at]
      source = side.source(link)
      limit_outlasts_renaming(before, after, from, to, side, was, now, source, limit.was_whole)
      record = chains.renamed(before.entries[link.entry].record, from, to)
      younger = chains.new_name(before.deposits[link.younger], from, to)
      prove chains.step(record, younger) == chains.new_name(before.deposits[link.older], from, to)
      after.has_link(record, younger)
    } else {
      record = before.entries[before.datings[limit.dating].entry].record
      after.has_dating(chains.renamed(record, from, to))
    }
  }
}

// Relationships lead between a deposit and the sample that limits it. They make a partial limit
// whole just if they aren't all matches.
proof fn limit_is_linked(site: Site, side: Side, found: [Limits], deposit: Int, is_whole: Bool) {
  require are_explained(site, side, found), 0 <= deposit < found.size
  claim if found[deposit].get(is_whole) is some(limit) {
    is_linked(site, side, site.datings[limit.dating], deposit, is_whole)
  }

  decreases found[deposit].get(is_whole)?.distance else 0

  site.leads_to_itself(deposit)
  if found[deposit].get(is_whole) is some(limit) and limit.link is some(at) {
    link = site.links[at]
    sampled = site.datings[limit.dating].deposit
    limit_is_linked(site, side, found, side.source(link), limit.was_whole)
    site.leads_along(link)
    site.leads_on(
      sampled,
      link.younger,
      link.older,
      not site.leads(sampled, link.younger, false),
      link.is_match,
    )
    site.leads_on(
      link.younger,
      link.older,
      sampled,
      link.is_match,
      not site.leads(link.older, sampled, false),
    )
  }
}

spec fn is_linked(site: Site, side: Side, dating: Dating, deposit: Int, is_whole: Bool) -> Bool {
  upper = if side is :at_least { dating.deposit } else { deposit }
  lower = if side is :at_least { deposit } else { dating.deposit }
  site.leads(upper, lower, false)
    or (site.leads(upper, lower, true) and side.bound(dating.sample)?.is_whole == is_whole)
}

// A minimum can only pass a maximum if both are partial, or the two samples behind them clash.
proof fn crossed_limits_clash(
  site: Site,
  minimums: [Limits],
  maximums: [Limits],
  deposit: Int,
  is_low_whole: Bool,
  is_high_whole: Bool,
) {
  require are_explained(site, :at_least, minimums), are_explained(site, :at_most, maximums)
  require 0 <= deposit < site.deposits.size, is_low_whole or is_high_whole
  claim if minimums[deposit].get(is_low_whole) is some(low)
      and maximums[deposit].get(is_high_whole) is some(high)
      and low.years > high.years {
    chains.has_clash(site.entries)
  }

  if minimums[deposit].get(is_low_whole) is some(low)
      and maximums[deposit].get(is_high_whole) is some(high)
      and low.years > high.years {
    upper = site.datings[low.dating]
    lower = site.datings[high.dating]
    limit_is_linked(site, :at_least, minimums, deposit, is_low_whole)
    limit_is_linked(site, :at_most, maximums, deposit, is_high_whole)
    first = not site.leads(upper.deposit, deposit, false)
    second = not site.leads(deposit, lower.deposit, false)
    site.leads_on(upper.deposit, deposit, lower.deposit, first, second)
    chains.samples_clash(
      site.entries,
      site.entries[upper.entry],
      site.entries[lower.entry],
      first and second,
    )
  }
}

pub proof fn crossed_extremes_clash(
  site: Site,
  minimums: [Limits],
  maximums: [Limits],
  deposit: Int,
) {
  require are_explained(site, :at_least, minimums), are_explained(site, :at_most, maximums)
  require 0 <= deposit < site.deposits.size
  claim chains.has_clash(site.entries)
    or is_no_older(minimums[deposit].extreme(:at_least), maximums[deposit].extreme(:at_most))

  crossed_limits_clash(site, minimums, maximums, deposit, true, true)
  crossed_limits_clash(site, minimums, maximums, deposit, true, false)
  crossed_limits_clash(site, minimums, maximums, deposit, false, true)
}

pub spec fn is_no_older(one: Span, other: Span) -> Bool {
  one.start <= other.start and one.end <= other.end
}

pub spec fn extremes(side: Side, found: [Limits]) -> [Span] { found.map(it => it.extreme(side)) }

// No two samples clash if there are starts and ends that fit them all.
pub proof fn ages_rule_out_clash(site: Site, spans: [Span]) {
  require site.allows(spans)
  claim not chains.has_clash(site.entries)

  prove every chain: Chain {
    if is_among(chain.entries, site.entries) and chain.entries.size >= 2 {
      not chains.is_clash(chain.entries)
    }
  } by {
    last = chain.entries.size - 1
    site.has_dating(chain.entries[0].record)
    site.has_dating(chain.entries[last].record)
    ages_rise_along(site, spans, chain.entries[1..last], chain.entries[0].record.deposit)
  }
}

pub proof fn matches_share_ages(site: Site, spans: [Span], one: Int, other: Int) {
  require site.allows(spans)
  claim if site.leads(one, other, true) { spans[one] == spans[other] }

  prove every chain: Chain {
    every from in 0..spans.size {
      if is_among(chain.entries, site.entries)
          and are_matches(chain.entries)
          and end_of(chain.entries, site.deposits[from]) is some(to) {
        site.number(to) >= 0 and spans[from] == spans[site.number(to)]
      }
    }
  } by {
    ages_rise_along(site, spans, chain.entries, site.deposits[from])
  }
}

proof fn ages_rise_along(site: Site, spans: [Span], chain: [Entry], from: Deposit) {
  require site.allows(spans), is_among(chain, site.entries)
  claim if site.number(from) >= 0 and end_of(chain, from) is some(to) {
    site.number(to) >= 0
      and if are_matches(chain) {
        spans[site.number(from)] == spans[site.number(to)]
      } else {
        spans[site.number(from)].start <= spans[site.number(to)].end
      }
  }

  if chain.last() is some(last) and end_of(chain[..chain.size - 1], from) is some(before) {
    ages_rise_along(site, spans, chain[..chain.size - 1], from)
    site.has_link(last.record, before)
  }
}
