// All that follows from the records. It's worked out afresh each time, and never saved.
import ./ages { Age, Limit, Limits, Side }
import ./chains
import ./order
import ./records { Deposit, Entry, Span, Years }
import ./site { Link, Site }
import ./walk

pub type Sequence {
  pub readonly site: Site,
  pub readonly oldest_first: List<Size>,
  // Each deposit's place in that order, from 1. Matched deposits share one.
  pub readonly places: List<Int>,
  minimums: List<Limits>,
  maximums: List<Limits>,
}
  // **Never older than itself,** by its relationships or by its dates.
  claim not chains.is_contradictory(@site.entries)
  claim ages.are_explained(@site, :at_least, @minimums)
    and ages.are_tightest(@site, :at_least, @minimums)
  claim ages.are_explained(@site, :at_most, @maximums)
    and ages.are_tightest(@site, :at_most, @maximums)
  // **No limit could be tighter.** The records allow every start and end to be at its minimum, and
  // also at its maximum.
  claim @site.allows(ages.extremes(:at_least, @minimums))
    and @site.allows(ages.extremes(:at_most, @maximums))
  // **In order.** A deposit is listed after all that it lies above or cuts.
  claim every i in 0..@oldest_first.size {
    every j in i..@oldest_first.size {
      not any link in @site.links {
        not link.is_match and link.younger == @oldest_first[i] and link.older == @oldest_first[j]
      }
    }
  }
  // The deposit whose start has the greater minimum comes first, counting none as 0.
  claim every i in 1..@oldest_first.size {
    least_start(@minimums, @oldest_first[i - 1]) >= least_start(@minimums, @oldest_first[i])
  }
  claim @oldest_first.size == @site.deposits.size
    and every deposit in 0..@site.deposits.size { @oldest_first.has(deposit) }
  // **One number for one deposit.** Two share a place just when matches join them.
  claim @places.size == @site.deposits.size and every one in 0..@places.size {
    every other in 0..@places.size {
      (@places[one] == @places[other]) == @site.leads(one, other, true)
    }
  }
  claim counts_up(@oldest_first, @places)

// Returns none if the records contradict each other.
pub fn Sequence.of(take site: Site) -> Sequence? {
  claim if result is some(sequence) { identical(sequence.site, old site) }

  claim terminates

  // **Just when they agree.** Records have a sequence unless they hold a loop or a clash of dates.
  claim (result is none) == chains.is_contradictory(old site.entries)

  // **No true result is turned back.** Dates stop it only if no starts and ends fit them.
  claim every spans: [Span] {
    if (old site).allows(spans) { result is not none or chains.has_loop(old site.entries) }
  } by {
    ages.ages_rule_out_clash(old site, spans)
  }

  ranks = try order.ranks(site)
  minimums = ages.limits(site, :at_least)
  maximums = ages.limits(site, :at_most)
  for deposit in 0..site.deposits.size {
    proof ages.crossed_extremes_clash(site, minimums, maximums, deposit)
    low = minimums[deposit].extreme(:at_least)
    high = maximums[deposit].extreme(:at_most)
    if low.start > high.start or low.end > high.end { return none }
  }

  proof ages.ages_rule_out_clash(site, ages.extremes(:at_least, minimums))

  // No limit falls on the way down through the layers, so sorting by them keeps to the
  // relationships. It also orders unrelated deposits whose dates tell them apart.
  keys = List.filled_by(site.deposits.size, at => sort_key(minimums[at], maximums[at], ranks[at]))
  prove every link in site.links { link.is_match or keys[link.older] < keys[link.younger] }
  oldest_first =
    List.filled_by(site.deposits.size, deposit => Size(deposit)).sorted_by(deposit => keys[deposit])
  proof order.ranks_agree_with_records(site, ranks)

  // Matched deposits have the same sort key, so nothing comes between them.
  proof ties_have_same_ages(site, ranks, ages.extremes(:at_least, minimums))
  proof ties_have_same_ages(site, ranks, ages.extremes(:at_most, maximums))
  prove keeps_ties_together(oldest_first, ranks)
  Sequence { site, places: places_in(oldest_first, ranks), oldest_first, minimums, maximums }
}

fn sort_key(minimums: Limits, maximums: Limits, rank: u32) -> (Int, Int, Int, Int, u32) {
  low = minimums.extreme(:at_least)
  high = maximums.extreme(:at_most)
  (-low.start, -high.start, -low.end, -high.end, rank)
}

pub fn Sequence.limit(self, deposit: Size, side: Side, age: Age) -> Limit? {
  claim result == @limits(side)[deposit].on(side, age)

  // **No false limit.** A limit never rules out a start or an end that the records allow.
  claim every spans: [Span] {
    if @site.allows(spans) {
      ages.admits(
        side,
        result,
        if age is :start { spans[deposit].start } else { spans[deposit].end },
      )
    }
  } by {
    ages.limit_is_sound(@site, side, @limits(side), spans, deposit, true)
    ages.limit_is_sound(@site, side, @limits(side), spans, deposit, false)
  }

  @limits_of(deposit, side).on(side, age)
}

fn Sequence.limits_of(self, deposit: Size, side: Side) -> Limits {
  if side is :at_least { @minimums[deposit] } else { @maximums[deposit] }
}

// Why a deposit has a limit. The relationships go from the deposit toward the sample, as far as the
// deposit `reached`. If they were cut short, the rest are among that one's reasons.
pub data Reasons {
  years: Years,
  relationships: List<Entry>,
  reached: Size,
  is_cut_short: Bool,
  sample: Entry,
}

// Returns none if the deposit has no such limit, or it's a partial one that doesn't count.
pub fn Sequence.reasons(
  self,
  deposit: Size,
  side: Side,
  is_whole: Bool,
  max_links: Size,
) -> Reasons? {
  require deposit < @site.deposits.size

  // **Explained in order.** The reasons are records that lead, one after another, from the deposit
  // to a sample that gives just this limit.
  claim result?.years == @limits(side)[deposit].counted(side, is_whole)?.years
  claim if result is some(found) { @explains(found, deposit, side, is_whole) }
  claim if result is some(found) and found.is_cut_short { found.relationships.size == max_links }

  limit = try @limits_of(deposit, side).counted(side, is_whole)
  var trail = List<Link>(), reached = deposit, rest = limit
  while trail.size < max_links and rest.link is some(at) {
    invariant trail.size <= max_links and @traces(trail, side, deposit, reached)
    invariant @limits(side)[reached].counted(side, true) == rest
      or @limits(side)[reached].counted(side, false) == rest
    invariant rest.dating == limit.dating and rest.distance + trail.size <= limit.distance

    trail.push(@site.links[at])
    reached = side.source(@site.links[at])
    rest = @limits_of(reached, side).get(rest.was_whole) else panic("the limit came from there")
  }

  relationships = @site.cite(trail)
  proof @site.trail_is_chain(trail.reversed(), relationships.reversed(), reached, deposit)
  prove if side is :at_least {
    @site.is_trail(trail.reversed(), reached, deposit)
  } else {
    @site.is_trail(trail, deposit, reached)
  }

  Reasons {
    years: limit.years,
    relationships,
    reached,
    is_cut_short: rest.link is not none,
    sample: @site.entries[@site.datings[limit.dating].entry],
  }
}

spec fn Sequence.explains(
  self,
  reasons: Reasons,
  deposit: Int,
  side: Side,
  is_whole: Bool,
) -> Bool {
  :sample(sample) = reasons.sample.record.finding else return false
  own = @site.deposits.get(deposit) else return false
  reached = @site.deposits.get(reasons.reached) else return false
  limit = @limits(side)[deposit].get(is_whole) else return false
  there = @limits(side)[reasons.reached]
  @site.entries.has(reasons.sample)
    and reasons.sample == @site.entries[@site.datings[limit.dating].entry]
    and (every entry in reasons.relationships { @site.entries.has(entry) })
    and (match side {
      :at_least => reasons.years == sample.range.youngest
        and chains.end_of(reasons.relationships.reversed(), reached) == own
      :at_most => sample.range.oldest == reasons.years
        and chains.end_of(reasons.relationships, own) == reached
    })
    and if reasons.is_cut_short {
      goes_on(limit, reasons.relationships.size, there.counted(side, true))
        or goes_on(limit, reasons.relationships.size, there.counted(side, false))
    } else {
      reasons.sample.record.deposit == reached
    }
}

// Whether `rest` has relationships of its own, which lead to the same sample from this much nearer.
spec fn goes_on(limit: Limit, links: Int, rest: Limit?) -> Bool {
  rest is some(it)
    and it.link is not none
    and it.dating == limit.dating
    and it.distance + links <= limit.distance
}

spec fn Sequence.limits(self, side: Side) -> [Limits] {
  if side is :at_least { @minimums } else { @maximums }
}

fn places_in(oldest_first: [Size], ranks: [u32]) -> List<Int> {
  proved require keeps_ties_together(oldest_first, ranks), oldest_first.all_distinct(it => it)
  proved require every deposit in 0..ranks.size { oldest_first.has(deposit) }
  claim result.size == ranks.size and counts_up(oldest_first, result)
  claim every one in 0..ranks.size {
    every other in 0..ranks.size {
      (result[one] == result[other]) == (ranks[one] == ranks[other])
    }
  }

  var places = List.filled(ranks.size, 0), place = 0
  for at, deposit in oldest_first {
    invariant places.size == ranks.size and counts_up(oldest_first[..at], places)
    invariant place == if at == 0 { 0 } else { places[oldest_first[at - 1]] }
    invariant every i in 0..at { places[oldest_first[i]] <= place }
    invariant every j in 0..at {
      every i in 0..j {
        (places[oldest_first[i]] == places[oldest_first[j]])
          == (ranks[oldest_first[i]] == ranks[oldest_first[j]])
      }
    }

    if at == 0 or ranks[deposit] != ranks[oldest_first[at - 1]] { place += 1 }
    places[deposit] = place
  }

  places
}

// ## Proofs

// A renaming to an unused name can be undone, and neither that nor its undoing loosens a limit.
pub proof fn Sequence.keeps_limits(
  self,
  after: Sequence,
  from: Deposit,
  to: Deposit,
  deposit: Size,
  side: Side,
  age: Age,
) {
  require chains.are_renamed(@site.entries, after.site.entries, from, to)
  require not chains.is_mentioned(@site.entries, to), deposit < @site.deposits.size
  claim after.site.number_of(chains.new_name(@site.deposits[deposit], from, to)) is some(now)
    and after.limit(now, side, age)?.years == @limit(deposit, side, age)?.years

  name = chains.new_name(@site.deposits[deposit], from, to)
  after.site.has_its_deposits()
  @is_no_tighter(after, from, to, deposit, side, age)

  // Since the new name was unused, renaming it back gives the records as they were.
  prove chains.has_renamed(after.site.entries, @site.entries, to, from)
  after.is_no_tighter(self, to, from, after.site.number(name), side, age)
}

proof fn Sequence.is_no_tighter(
  self,
  after: Sequence,
  from: Deposit,
  to: Deposit,
  deposit: Int,
  side: Side,
  age: Age,
) {
  require chains.has_renamed(@site.entries, after.site.entries, from, to)
  require 0 <= deposit < @site.deposits.size
  claim if @limits(side)[deposit].on(side, age) is some(limit) {
    after.limits(side).get(after.site.number(chains.new_name(@site.deposits[deposit], from, to)))
        is some(it)
      and ages.is_within(side, it.on(side, age), limit.years)
  }

  ages.limit_outlasts_renaming(
    @site,
    after.site,
    from,
    to,
    side,
    @limits(side),
    after.limits(side),
    deposit,
    true,
  )
  ages.limit_outlasts_renaming(
    @site,
    after.site,
    from,
    to,
    side,
    @limits(side),
    after.limits(side),
    deposit,
    false,
  )
}

spec fn least_start(minimums: [Limits], deposit: Int) -> Int {
  limits = minimums.get(deposit) else return 0
  limits.on(:at_least, :start)?.years else 0
}

// The places start at 1, and each is the same as the one before it or the next number.
spec fn counts_up(oldest_first: [Size], places: [Int]) -> Bool {
  (every deposit in oldest_first { deposit < places.size })
    and (oldest_first.size == 0 or places[oldest_first[0]] == 1)
    and every i in 1..oldest_first.size {
      0 <= places[oldest_first[i]] - places[oldest_first[i - 1]] <= 1
    }
}

spec fn keeps_ties_together(oldest_first: [Size], ranks: [u32]) -> Bool {
  (every deposit in oldest_first { deposit < ranks.size }) and every j in 1..oldest_first.size {
    every i in 0..j {
      if ranks[oldest_first[i]] == ranks[oldest_first[j]] {
        ranks[oldest_first[j - 1]] == ranks[oldest_first[j]]
      }
    }
  }
}

proof fn ties_have_same_ages(site: Site, ranks: [u32], spans: [Span]) {
  require ranks.size == site.deposits.size, walk.ties_are_matches(site, ranks), site.allows(spans)
  claim every one in 0..ranks.size {
    every other in 0..ranks.size {
      if ranks[one] == ranks[other] { spans[one] == spans[other] }
    }
  } by {
    ages.matches_share_ages(site, spans, one, other)
  }
}

// Whether the links lead from one deposit to the other, against the way that limits are carried.
spec fn Sequence.traces(self, trail: [Link], side: Side, from: Int, to: Int) -> Bool {
  0 <= to < @site.deposits.size
    and (every link in trail { @site.links.has(link) })
    and (every i in 1..trail.size { side.source(trail[i - 1]) == side.target(trail[i]) })
    and if trail.size == 0 {
      from == to
    } else {
      side.target(trail[0]) == from and side.source(trail[trail.size - 1]) == to
    }
}
