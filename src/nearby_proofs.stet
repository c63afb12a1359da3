// What the claims of nearby.stet mean, and the lemmas behind them.
part of nearby

spec fn Cave.entries(self) -> [Entry] { @state.accepted() + @added }

// `chains.leads`, the way that this side's limits are carried.
spec fn flows(entries: [Entry], side: Side, from: Deposit, to: Deposit, by_matches: Bool) -> Bool {
  opaque
  if side is :at_least {
    leads(entries, from, to, by_matches)
  } else {
    leads(entries, to, from, by_matches)
  }
}

// `chains.step`, likewise.
spec fn passes(entry: Entry, side: Side, from: Deposit, to: Deposit) -> Bool {
  if side is :at_least { step(entry.record, from) == to } else { step(entry.record, to) == from }
}

// And `chains.are_inverted`.
spec fn are_inverted(side: Side, sample: Sample, other: Sample, by_matches: Bool) -> Bool {
  if side is :at_least {
    chains.are_inverted(sample, other, by_matches)
  } else {
    chains.are_inverted(other, sample, by_matches)
  }
}

spec fn has_sample(entries: [Entry], deposit: Deposit, sample: Sample) -> Bool {
  any entry in entries {
    entry.record.deposit == deposit and entry.record.finding == :sample(sample)
  }
}

spec fn meets_no_clash(entries: [Entry], side: Side, sample: Sample, from: Place) -> Bool {
  every entry in entries {
    every by_matches: Bool {
      if entry.record.finding is :sample(other)
          and flows(entries, side, from.deposit, entry.record.deposit, by_matches) {
        not are_inverted(side, sample, other, from.by_matches and by_matches)
      }
    }
  }
}

spec fn has_no_clash_at(
  entries: [Entry],
  side: Side,
  sample: Sample,
  from: Place,
  at: Place,
) -> Bool {
  every entry in entries {
    if entry.record.deposit == at.deposit and entry.record.finding is :sample(other) {
      not are_inverted(side, sample, other, from.by_matches and at.by_matches)
    }
  }
}

// Some sample gives a limit that's at least as tight, to all that's beyond the deposit.
spec fn is_limited(entries: [Entry], deposit: Deposit, side: Side, years: Years) -> Bool {
  any entry in entries {
    entry.record.finding is :sample(sample)
      and side.bound(sample) is some(bound)
      and side.slack(bound.years) <= side.slack(years)
      and any by_matches: Bool {
        flows(entries, side, entry.record.deposit, deposit, by_matches)
      }
  }
}

spec fn is_onward(entries: [Entry], side: Side, from: Place, to: Place) -> Bool {
  any entry in entries {
    passes(entry, side, from.deposit, to.deposit)
      and to.by_matches == (from.by_matches and chains.is_match(entry.record))
  }
}

spec fn Search.goes_on_from(self, entries: [Entry], side: Side, from: Place) -> Bool {
  every entry in entries {
    every to: Deposit {
      if passes(entry, side, from.deposit, to)
          and (chains.is_match(entry.record) or not @stops.has(from.deposit)) {
        @places.has(Place {
          deposit: to,
          by_matches: from.by_matches and chains.is_match(entry.record),
        })
      }
    }
  }
}

// The place was reached, or it's beyond a stop.
spec fn Search.covers(
  self,
  entries: [Entry],
  side: Side,
  deposit: Deposit,
  by_matches: Bool,
) -> Bool {
  @places.has(Place { deposit, by_matches })
    or any stop in @stops { flows(entries, side, stop, deposit, false) }
}

spec fn Search.covers_all(self, entries: [Entry], side: Side, from: Deposit) -> Bool {
  every to: Deposit {
    every by_matches: Bool {
      if flows(entries, side, from, to, by_matches) { @covers(entries, side, to, by_matches) }
    }
  }
}

proof fn flows_to_itself(entries: [Entry], side: Side, deposit: Deposit) {
  claim flows(entries, side, deposit, deposit, true)

  chains.leads_by(entries, Chain { entries: [] }, deposit)
}

proof fn flows_along(entries: [Entry], side: Side, entry: Entry, from: Deposit, to: Deposit) {
  require records.is_recorded(entries, entry.record), passes(entry, side, from, to)
  claim flows(entries, side, from, to, chains.is_match(entry.record))

  chains.leads_by(entries, Chain { entries: [entry] }, if side is :at_least { from } else { to })
}

proof fn flows_on(
  entries: [Entry],
  side: Side,
  from: Deposit,
  middle: Deposit,
  to: Deposit,
  first: Bool,
  second: Bool,
) {
  claim if flows(entries, side, from, middle, first) and flows(entries, side, middle, to, second) {
    flows(entries, side, from, to, first and second)
  }

  if flows(entries, side, from, middle, first) and flows(entries, side, middle, to, second) {
    if side is :at_least {
      chains.leads_on(entries, from, middle, to, first, second)
    } else {
      chains.leads_on(entries, to, middle, from, second, first)
    }
  }
}

proof fn flows_onward(entries: [Entry], side: Side, from: Deposit, here: Place) {
  require flows(entries, side, from, here.deposit, here.by_matches)
  claim every to: Place {
    if is_onward(entries, side, here, to) { flows(entries, side, from, to.deposit, to.by_matches) }
  }

  prove every entry in entries {
    every to: Deposit {
      if passes(entry, side, here.deposit, to) {
        flows(entries, side, from, to, here.by_matches and chains.is_match(entry.record))
      }
    }
  } by {
    flows_along(entries, side, entry, here.deposit, to)
    flows_on(entries, side, from, here.deposit, to, here.by_matches, chains.is_match(entry.record))
  }
}

proof fn Search.misses_nothing(self, entries: [Entry], side: Side, from: Deposit) {
  require @places.has(Place { deposit: from, by_matches: true })
  require every place in @places { @goes_on_from(entries, side, place) }
  claim @covers_all(entries, side, from)

  prove every chain: Chain {
    every top: Deposit {
      if is_among(chain.entries, entries) and end_of(chain.entries, top) is some(bottom) {
        @covers_chain(entries, side, top, bottom, true, are_matches(chain.entries))
      }
    }
  } by {
    @follows(entries, side, chain.entries, top, true)
  }
}

// If it covers the end of a chain that limits come from, it covers the other.
spec fn Search.covers_chain(
  self,
  entries: [Entry],
  side: Side,
  top: Deposit,
  bottom: Deposit,
  first: Bool,
  second: Bool,
) -> Bool {
  if side is :at_least {
    not @covers(entries, side, top, first) or @covers(entries, side, bottom, first and second)
  } else {
    not @covers(entries, side, bottom, first) or @covers(entries, side, top, first and second)
  }
}

proof fn Search.follows(
  self,
  entries: [Entry],
  side: Side,
  chain: [Entry],
  top: Deposit,
  by_matches: Bool,
) {
  require is_among(chain, entries), every place in @places { @goes_on_from(entries, side, place) }
  claim if end_of(chain, top) is some(bottom) {
    @covers_chain(entries, side, top, bottom, by_matches, are_matches(chain))
  }

  if chain.last() is some(last)
      and end_of(chain[..chain.size - 1], top) is some(before)
      and end_of(chain, top) is some(bottom) {
    rest = chain[..chain.size - 1]
    if side is :at_least {
      @follows(entries, side, rest, top, by_matches)
      @follows_one(entries, side, last, before, bottom, by_matches and are_matches(rest))
    } else {
      @follows_one(entries, side, last, bottom, before, by_matches)
      @follows(entries, side, rest, top, by_matches and chains.is_match(last.record))
    }
  }
}

proof fn Search.follows_one(
  self,
  entries: [Entry],
  side: Side,
  entry: Entry,
  from: Deposit,
  to: Deposit,
  by_matches: Bool,
) {
  require records.is_recorded(entries, entry.record), passes(entry, side, from, to)
  require every place in @places { @goes_on_from(entries, side, place) }
  claim if @covers(entries, side, from, by_matches) {
    @covers(entries, side, to, by_matches and chains.is_match(entry.record))
  }

  flows_along(entries, side, entry, from, to)
  prove every stop in @stops {
    if flows(entries, side, stop, from, false) { flows(entries, side, stop, to, false) }
  } by {
    flows_on(entries, side, stop, from, to, false, chains.is_match(entry.record))
  }
}

// Two samples of records that agree aren't inverted.
proof fn agreeing_samples(
  entries: [Entry],
  side: Side,
  one: Entry,
  other: Entry,
  by_matches: Bool,
) {
  require entries.has(one), entries.has(other)
  claim if flows(entries, side, one.record.deposit, other.record.deposit, by_matches)
      and one.record.finding is :sample(first)
      and other.record.finding is :sample(second)
      and are_inverted(side, first, second, by_matches) {
    not agree(entries)
  } by {
    if side is :at_least {
      chains.samples_clash(entries, one, other, by_matches)
    } else {
      chains.samples_clash(entries, other, one, by_matches)
    }
  }
}

proof fn nothing_clashes_beyond(entries: [Entry], side: Side, sample: Sample, stops: Set<Deposit>) {
  require side.bound(sample) is some(bound)
    and every stop in stops { is_limited(entries, stop, side, bound.years) }
  claim every stop in stops {
    every entry in entries {
      if agree(entries)
          and entry.record.finding is :sample(other)
          and flows(entries, side, stop, entry.record.deposit, false) {
        not are_inverted(side, sample, other, false)
      }
    }
  } by {
    prove every tighter in entries {
      every by_matches: Bool {
        if entry.record.finding is :sample(other)
            and tighter.record.finding is :sample(it)
            and flows(entries, side, tighter.record.deposit, stop, by_matches) {
          not are_inverted(side, it, other, false)
        }
      }
    } by {
      flows_on(entries, side, tighter.record.deposit, stop, entry.record.deposit, by_matches, false)
      agreeing_samples(entries, side, tighter, entry, false)
    }
  }
}

proof fn Search.finds_every_clash(self, entries: [Entry], side: Side, sample: Sample, from: Place) {
  require @covers_all(entries, side, from.deposit)
  require every place in @places { has_no_clash_at(entries, side, sample, from, place) }
  require side.bound(sample) is some(bound)
    and every stop in @stops { is_limited(entries, stop, side, bound.years) }
  claim if agree(entries) { meets_no_clash(entries, side, sample, from) }

  nothing_clashes_beyond(entries, side, sample, @stops)
}

proof fn sample_agrees(entries: [Entry], added: Entry, sample: Sample) {
  require added.record.finding == :sample(sample)

  spec own = Place { deposit: added.record.deposit, by_matches: true }
  claim if meets_no_clash(entries, :at_least, sample, own)
      and meets_no_clash(entries, :at_most, sample, own)
      and not chains.has_clash(entries) {
    not chains.has_clash(entries + [added])
  }

  chains.only_relationships_lead(entries, added)
  prove every chain: Chain {
    if is_among(chain.entries, entries + [added]) and chains.is_clash(chain.entries) {
      chains.has_clash(entries)
        or not meets_no_clash(entries, :at_least, sample, own)
        or not meets_no_clash(entries, :at_most, sample, own)
    }
  } by {
    upper = chain.entries[0].record
    lower = chain.entries[chain.entries.size - 1].record
    between = Chain { entries: chain.entries[1..chain.entries.size - 1] }
    prove is_among(between.entries, entries + [added])
    chains.leads_by(entries, between, upper.deposit)
    prove flows(entries, :at_least, upper.deposit, lower.deposit, are_matches(between.entries))
    prove flows(entries, :at_most, lower.deposit, upper.deposit, are_matches(between.entries))
  }
}
