// What the claims of nearby.stet mean, and the lemmas behind them.
part of nearby

spec fn Cave.entries(self) -> [Entry] { @state.accepted() + @added }

// `chains.leads`, the way that this side's limits are carried.
spec fn flows(entries: [Entry], side: Side, from: Deposit, to: Deposit, by_matches: Bool) -> Bool {
  opaque
  if side is :at_least {
    leads(entries, from, to, by_matches)
  } else {
    leads(entries, to, from, by_matches)
  }
}

// `chains.step`, likewise.
spec fn passes(entry: Entry, side: Side, from: Deposit, to: Deposit) -> Bool {
  if side is :at_least { step(entry.record, from) == to } else { step(entry.record, to) == from }
}

// And `chains.are_inverted`.
spec fn are_inverted(side: Side, sample: Sample, other: Sample, by_matches: Bool) -> Bool {
  if side is :at_least {
    chains.are_inverted(sample, other, by_matches)
  } else {
    chains.are_inverted(other, sample, by_matches)
  }
}

spec fn has_sample(entries: [Entry], deposit: Deposit, sample: Sample) -> Bool {
  any entry in entries {
    entry.record.deposit == deposit and entry.record.finding == :sample(sample)
  }
}

spec fn meets_no_clash(entries: [Entry], side: Side, sample: Sample, from: Place) -> Bool {
  every entry in entries {
    every by_matches: Bool {
      if entry.record.finding is :sample(other)
          and flows(entries, side, from.deposit, entry.record.deposit, by_matches) {
        not are_inverted(side, sample, other, from.by_matches and by_matches)
      }
    }
  }
}

spec fn has_no_clash_at(
  entries: [Entry],
  side: Side,
  sample: Sample,
  from: Place,
  at: Place,
) -> Bool {
  every entry in entries {
    if entry.record.deposit == at.deposit and entry.record.finding is :sample(other) {
      not are_inverted(side, sample, other, from.by_matches and at.by_matches)
    }
  }
}

// Some sample gives a limit that's at least as tight, to all that's beyond the deposit.
spec fn is_limited(entries: [Entry], deposit: Deposit, side: Side, years: Years) -> Bool {
  any entry in entries {
    entry.record.finding is :sample(sample)
      and side.bound(sample) is some(bound)
      and side.slack(bound.years) <= side.slack(years)
      and any by_matches: Bool {
        flows(entries, side, entry.record.deposit, deposit, by_matches)
      }
  }
}

// The link would close no loop, and would bring no sample beyond it into a clash.
spec fn is_safe_link(
  entries: [Entry],
  side: Side,
  near: Deposit,
  far: Deposit,
  is_match: Bool,
) -> Bool {
  every place: Place {
    if flows(entries, side, far, place.deposit, place.by_matches) {
      is_safe_at(entries, side, near, is_match, place)
    }
  }
}

spec fn is_safe_at(entries: [Entry], side: Side, near: Deposit, is_match: Bool, at: Place) -> Bool {
  back = Place { deposit: near, by_matches: is_match and at.by_matches }
  (at.deposit != near or back.by_matches) and every entry in entries {
    if entry.record.deposit == at.deposit and entry.record.finding is :sample(sample) {
      meets_no_clash(entries, side.opposite(), sample, back)
    }
  }
}

spec fn is_onward(entries: [Entry], side: Side, from: Place, to: Place) -> Bool {
  any entry in entries {
    passes(entry, side, from.deposit, to.deposit)
      and to.by_matches == (from.by_matches and chains.is_match(entry.record))
  }
}

spec fn Search.goes_on_from(self, entries: [Entry], side: Side, from: Place) -> Bool {
  every entry in entries {
    every to: Deposit {
      if passes(entry, side, from.deposit, to)
          and (chains.is_match(entry.record) or not @stops.has(from.deposit)) {
        @places.has(Place {
          deposit: to,
          by_matches: from.by_matches and chains.is_match(entry.record),
        })
      }
    }
  }
}

// The place was reached, or it's beyond a stop.
spec fn Search.covers(
  self,
  entries: [Entry],
  side: Side,
  deposit: Deposit,
  by_matches: Bool,
) -> Bool {
  @places.has(Place { deposit, by_matches })
    or any stop in @stops { flows(entries, side, stop, deposit, false) }
}

spec fn Search.covers_all(self, entries: [Entry], side: Side, from: Deposit) -> Bool {
  every to: Deposit {
    every by_matches: Bool {
      if flows(entries, side, from, to, by_matches) { @covers(entries, side, to, by_matches) }
    }
  }
}

proof fn flows_to_itself(entries: [Entry], side: Side, deposit: Deposit) {
  claim flows(entries, side, deposit, deposit, true)

  chains.leads_by(entries, Chain { entries: [] }, deposit)
}

proof fn flows_along(entries: [Entry], side: Side, entry: Entry, from: Deposit, to: Deposit) {
  require records.is_recorded(entries, entry.record), passes(entry, side, from, to)
  claim flows(entries, side, from, to, chains.is_match(entry.record))

  chains.leads_by(entries, Chain { entries: [entry] }, if side is :at_least { from } else { to })
}

proof fn flows_on(
  entries: [Entry],
  side: Side,
  from: Deposit,
  middle: Deposit,
  to: Deposit,
  first: Bool,
  second: Bool,
) {
  claim if flows(entries, side, from, middle, first) and flows(entries, side, middle, to, second) {
    flows(entries, side, from, to, first and second)
  }

  if flows(entries, side, from, middle, first) and flows(entries, side, middle, to, second) {
    if side is :at_least {
      chains.leads_on(entries, from, middle, to, first, second)
    } else {
      chains.leads_on(entries, to, middle, from, second, first)
    }
  }
}

proof fn flows_onward(entries: [Entry], side: Side, from: Deposit, here: Place) {
  require flows(entries, side, from, here.deposit, here.by_matches)
  claim every to: Place {
    if is_onward(entries, side, here, to) { flows(entries, side, from, to.deposit, to.by_matches) }
  }

  prove every entry in entries {
    every to: Deposit {
      if passes(entry, side, here.deposit, to) {
        flows(entries, side, from, to, here.by_matches and chains.is_match(entry.record))
      }
    }
  } by {
    flows_along(entries, side, entry, here.deposit, to)
    flows_on(entries, side, from, here.deposit, to, here.by_matches, chains.is_match(entry.record))
  }
}

proof fn Search.misses_nothing(self, entries: [Entry], side: Side, from: Deposit) {
  require @places.has(Place { deposit: from, by_matches: true })
  require every place in @places { @goes_on_from(entries, side, place) }
  claim @covers_all(entries, side, from)

  prove every chain: Chain {
    every top: Deposit {
      if is_among(chain.entries, entries) and end_of(chain.entries, top) is some(bottom) {
        @covers_chain(entries, side, top, bottom, true, are_matches(chain.entries))
      }
    }
  } by {
    @follows(entries, side, chain.entries, top, true)
  }
}

// If it covers the end of a chain that limits come from, it covers the other.
spec fn Search.covers_chain(
  self,
  entries: [Entry],
  side: Side,
  top: Deposit,
  bottom: Deposit,
  first: Bool,
  second: Bool,
) -> Bool {
  if side is :at_least {
    not @covers(entries, side, top, first) or @covers(entries, side, bottom, first and second)
  } else {
    not @covers(entries, side, bottom, first) or @covers(entries, side, top, first and second)
  }
}

proof fn Search.follows(
  self,
  entries: [Entry],
  side: Side,
  chain: [Entry],
  top: Deposit,
  by_matches: Bool,
) {
  require is_among(chain, entries), every place in @places { @goes_on_from(entries, side, place) }
  claim if end_of(chain, top) is some(bottom) {
    @covers_chain(entries, side, top, bottom, by_matches, are_matches(chain))
  }

  if chain.last() is some(last)
      and end_of(chain[..chain.size - 1], top) is some(before)
      and end_of(chain, top) is some(bottom) {
    rest = chain[..chain.size - 1]
    if side is :at_least {
      @follows(entries, side, rest, top, by_matches)
      @follows_one(entries, side, last, before, bottom, by_matches and are_matches(rest))
    } else {
      @follows_one(entries, side, last, bottom, before, by_matches)
      @follows(entries, side, rest, top, by_matches and chains.is_match(last.record))
    }
  }
}

proof fn Search.follows_one(
  self,
  entries: [Entry],
  side: Side,
  entry: Entry,
  from: Deposit,
  to: Deposit,
  by_matches: Bool,
) {
  require records.is_recorded(entries, entry.record), passes(entry, side, from, to)
  require every place in @places { @goes_on_from(entries, side, place) }
  claim if @covers(entries, side, from, by_matches) {
    @covers(entries, side, to, by_matches and chains.is_match(entry.record))
  }

  flows_along(entries, side, entry, from, to)
  prove every stop in @stops {
    if flows(entries, side, stop, from, false) { flows(entries, side, stop, to, false) }
  } by {
    flows_on(entries, side, stop, from, to, false, chains.is_match(entry.record))
  }
}

// Two samples of records that agree aren't inverted.
proof fn agreeing_samples(
  entries: [Entry],
  side: Side,
  one: Entry,
  other: Entry,
  by_matches: Bool,
) {
  require entries.has(one), entries.has(other)
  claim if flows(entries, side, one.record.deposit, other.record.deposit, by_matches)
      and one.record.finding is :sample(first)
      and other.record.finding is :sample(second)
      and are_inverted(side, first, second, by_matches) {
    not agree(entries)
  } by {
    // The upper sample goes first.
    if side is :at_least {
      chains.samples_clash(entries, one, other, by_matches)
    } else {
      chains.samples_clash(entries, other, one, by_matches)
    }
  }
}

proof fn nothing_clashes_beyond(entries: [Entry], side: Side, sample: Sample, stops: Set<Deposit>) {
  require side.bound(sample) is some(bound)
    and every stop in stops { is_limited(entries, stop, side, bound.years) }
  claim every stop in stops {
    every entry in entries {
      if agree(entries)
          and entry.record.finding is :sample(other)
          and flows(entries, side, stop, entry.record.deposit, false) {
        not are_inverted(side, sample, other, false)
      }
    }
  } by {
    prove every tighter in entries {
      every by_matches: Bool {
        if entry.record.finding is :sample(other)
            and tighter.record.finding is :sample(it)
            and flows(entries, side, tighter.record.deposit, stop, by_matches) {
          not are_inverted(side, it, other, false)
        }
      }
    } by {
      flows_on(entries, side, tighter.record.deposit, stop, entry.record.deposit, by_matches, false)
      agreeing_samples(entries, side, tighter, entry, false)
    }
  }
}

proof fn Search.finds_every_clash(self, entries: [Entry], side: Side, sample: Sample, from: Place) {
  require @covers_all(entries, side, from.deposit)
  require every place in @places { has_no_clash_at(entries, side, sample, from, place) }
  require side.bound(sample) is some(bound)
    and every stop in @stops { is_limited(entries, stop, side, bound.years) }
  claim if agree(entries) { meets_no_clash(entries, side, sample, from) }

  nothing_clashes_beyond(entries, side, sample, @stops)
}

proof fn sample_agrees(entries: [Entry], added: Entry, sample: Sample) {
  require added.record.finding == :sample(sample)

  spec own = Place { deposit: added.record.deposit, by_matches: true }
  claim if meets_no_clash(entries, :at_least, sample, own)
      and meets_no_clash(entries, :at_most, sample, own)
      and not chains.has_clash(entries) {
    not chains.has_clash(entries + [added])
  }

  chains.only_relationships_lead(entries, added)
}

proof fn Search.finds_every_risk(
  self,
  entries: [Entry],
  side: Side,
  near: Deposit,
  far: Deposit,
  is_match: Bool,
) {
  require @covers_all(entries, side, far)
  require every place in @places {
    not agree(entries) or is_safe_at(entries, side, near, is_match, place)
  }

  require every stop in @stops {
    flows(entries, side, near, stop, true) or flows(entries, side, near, stop, false)
  }

  claim if agree(entries) { is_safe_link(entries, side, near, far, is_match) }

  prove every stop in @stops {
    every place: Place {
      if agree(entries) and flows(entries, side, stop, place.deposit, false) {
        is_safe_at(entries, side, near, is_match, place)
      }
    }
  } by {
    flows_on(
      entries,
      side,
      near,
      stop,
      place.deposit,
      flows(entries, side, near, stop, true),
      false,
    )
    is_safe_if_known(entries, side, near, is_match, place)
  }
}

// A link changes nothing for a deposit that's beyond `near` already.
proof fn is_safe_if_known(entries: [Entry], side: Side, near: Deposit, is_match: Bool, at: Place) {
  require agree(entries), flows(entries, side, near, at.deposit, false)
  claim is_safe_at(entries, side, near, is_match, at)

  prove every beyond in entries {
    every behind in entries {
      every by_matches: Bool {
        if beyond.record.deposit == at.deposit
            and beyond.record.finding is :sample(one)
            and behind.record.finding is :sample(other)
            and flows(entries, side.opposite(), near, behind.record.deposit, by_matches) {
          not are_inverted(side.opposite(), one, other, false)
        }
      }
    }
  } by {
    flows_on(entries, side, behind.record.deposit, near, at.deposit, by_matches, false)
    agreeing_samples(entries, side, behind, beyond, false)
  }
}

proof fn link_is_safe_both_ways(
  entries: [Entry],
  younger: Deposit,
  older: Deposit,
  is_match: Bool,
) {
  claim if is_safe_link(entries, :at_most, older, younger, is_match) {
    is_safe_link(entries, :at_least, younger, older, is_match)
  }

  if is_safe_link(entries, :at_most, older, younger, is_match) {
    prove every by_matches: Bool {
      if flows(entries, :at_least, older, younger, by_matches) { is_match and by_matches }
    }

    prove every upper in entries {
      every by_matches: Bool {
        if flows(entries, :at_most, younger, upper.record.deposit, by_matches) {
          is_safe_at(entries, :at_most, older, is_match, Place {
            deposit: upper.record.deposit,
            by_matches,
          })
        }
      }
    }
  }
}

// One deposit would lead to the other by way of a new link.
spec fn leads_across(
  entries: [Entry],
  from: Deposit,
  younger: Deposit,
  older: Deposit,
  to: Deposit,
  is_match: Bool,
  by_matches: Bool,
) -> Bool {
  any first: Bool {
    any second: Bool {
      flows(entries, :at_least, from, younger, first)
        and flows(entries, :at_least, older, to, second)
        and by_matches == (first and is_match and second)
    }
  }
}

// Whether it leads there without the new relationship, or by taking it just once.
spec fn leads_with(
  entries: [Entry],
  added: Record,
  other: Deposit,
  from: Deposit,
  to: Deposit,
  by_matches: Bool,
) -> Bool {
  is_match = chains.is_match(added)
  flows(entries, :at_least, from, to, by_matches)
    or leads_across(entries, from, added.deposit, other, to, is_match, by_matches)
    or (is_match and leads_across(entries, from, other, added.deposit, to, true, by_matches))
}

spec fn closes_no_loop(entries: [Entry], added: Record, other: Deposit) -> Bool {
  not chains.has_loop(entries)
    and not flows(entries, :at_least, other, added.deposit, false)
    and if chains.is_match(added) {
      not flows(entries, :at_least, added.deposit, other, false)
    } else {
      not flows(entries, :at_least, other, added.deposit, true)
    }
}

proof fn takes_it_once(
  entries: [Entry],
  added: Entry,
  other: Deposit,
  chain: [Entry],
  from: Deposit,
) {
  require added.record.points_to(other), closes_no_loop(entries, added.record, other)
  require is_among(chain, entries + [added])
  claim if end_of(chain, from) is some(to) {
    leads_with(entries, added.record, other, from, to, are_matches(chain))
  }

  if chain.last() is some(last)
      and end_of(chain[..chain.size - 1], from) is some(before)
      and end_of(chain, from) is some(to) {
    rest = chain[..chain.size - 1]
    takes_it_once(entries, added, other, rest, from)
    if last.record == added.record {
      goes_on_by_new(entries, added, other, from, before, to, are_matches(rest))
    } else {
      flows_along(entries, :at_least, last, before, to)
      goes_on_by_old(
        entries,
        added.record,
        other,
        from,
        before,
        to,
        are_matches(rest),
        chains.is_match(last.record),
      )
    }
  }
}

proof fn goes_on_by_new(
  entries: [Entry],
  added: Entry,
  other: Deposit,
  from: Deposit,
  before: Deposit,
  to: Deposit,
  by_matches: Bool,
) {
  require added.record.points_to(other), closes_no_loop(entries, added.record, other)
  require leads_with(entries, added.record, other, from, before, by_matches),
    step(added.record, before) == to
  claim leads_with(
    entries,
    added.record,
    other,
    from,
    to,
    by_matches and chains.is_match(added.record),
  )

  flows_to_itself(entries, :at_least, to)
  prove not flows(entries, :at_least, before, before, false)
}

proof fn goes_on_by_old(
  entries: [Entry],
  added: Record,
  other: Deposit,
  from: Deposit,
  before: Deposit,
  to: Deposit,
  first: Bool,
  second: Bool,
) {
  require leads_with(entries, added, other, from, before, first),
    flows(entries, :at_least, before, to, second)
  claim leads_with(entries, added, other, from, to, first and second)

  prove every start: Deposit {
    every by_matches: Bool {
      if flows(entries, :at_least, start, before, by_matches) {
        flows(entries, :at_least, start, to, by_matches and second)
      }
    }
  } by {
    flows_on(entries, :at_least, start, before, to, by_matches, second)
  }
}

// No loop or clash goes across a safe link.
proof fn nothing_crosses(
  entries: [Entry],
  younger: Deposit,
  older: Deposit,
  is_match: Bool,
  top: Record,
  bottom: Record,
  by_matches: Bool,
) {
  require is_safe_link(entries, :at_least, younger, older, is_match)
  require records.is_recorded(entries, top), records.is_recorded(entries, bottom)
  claim if leads_across(entries, top.deposit, younger, older, bottom.deposit, is_match, by_matches)
      and top.finding is :sample(upper)
      and bottom.finding is :sample(lower) {
    not chains.are_inverted(upper, lower, by_matches)
  }
}

proof fn no_loop_crosses(entries: [Entry], younger: Deposit, older: Deposit, is_match: Bool) {
  require is_safe_link(entries, :at_least, younger, older, is_match)
  claim every by_matches: Bool {
    if flows(entries, :at_least, older, younger, by_matches) { is_match and by_matches }
  }

  claim every from: Deposit {
    not leads_across(entries, from, younger, older, from, is_match, false)
  } by {
    prove every first: Bool {
      every second: Bool {
        if flows(entries, :at_least, from, younger, first)
            and flows(entries, :at_least, older, from, second) {
          first and is_match and second
        }
      }
    } by {
      flows_on(entries, :at_least, older, from, younger, second, first)
    }
  }
}

proof fn relationship_agrees(entries: [Entry], added: Entry, other: Deposit) {
  require added.record.points_to(other)

  spec own = added.record.deposit
  spec is_match = chains.is_match(added.record)
  spec is_safe = agree(entries)
    and is_safe_link(entries, :at_least, own, other, is_match)
    and (not is_match or is_safe_link(entries, :at_least, other, own, true))
  claim if is_safe { agree(entries + [added]) }

  if is_safe {
    no_loop_crosses(entries, own, other, is_match)
    if is_match { no_loop_crosses(entries, other, own, true) }

    // A new loop would have to cross the link, and so would a new clash.
    prove every chain: Chain {
      every from: Deposit {
        if is_among(chain.entries, entries + [added]) { not chains.is_loop(chain.entries, from) }
      }
    } by {
      takes_it_once(entries, added, other, chain.entries, from)
    }

    prove every chain: Chain {
      if is_among(chain.entries, entries + [added]) and chains.is_clash(chain.entries) { false }
    } by {
      top = chain.entries[0].record
      bottom = chain.entries[chain.entries.size - 1].record
      between = chain.entries[1..chain.entries.size - 1]
      takes_it_once(entries, added, other, between, top.deposit)
      nothing_crosses(entries, own, other, is_match, top, bottom, are_matches(between))
      if is_match {
        nothing_crosses(entries, other, own, true, top, bottom, are_matches(between))
      }

      prove every upper in entries {
        every lower in entries {
          if upper.record == top and lower.record == bottom {
            not flows(entries, :at_least, top.deposit, bottom.deposit, are_matches(between))
          }
        }
      } by {
        agreeing_samples(entries, :at_least, upper, lower, are_matches(between))
      }
    }
  }
}
