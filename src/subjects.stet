// The four kinds of change, and how they differ: what each withdraws, which conflicts it may meet,
// and which dropped records it can keep.
import ./chains { agree, are_matched, is_among, mentions }
import ./conflicts { Conflict }
import ./records { Deposit, Entry, is_recorded }
import ./site { Site }
import ./state { State }

pub type Subject =
  | sheet(Deposit)
  | separation(Deposit, Deposit)
  | withdrawal(Int)
  | renaming(from: Deposit, to: Deposit)

// A renaming has no resolution mode, where a DROP could cost a record that never named the deposit.
pub fn Subject.has_resolution(self) -> Bool { self is not :renaming(_, _) }

pub fn Subject.withdraws(self, entry: Entry) -> Bool {
  match self {
    :sheet(_) => false
    :separation(one, other) => entry.record.is_match_of(one, other)
    :withdrawal(number) => entry.label == :filed(number)
    :renaming(from, _) => entry.record.mentions(from)
  }
}

// What's wrong with the site that this change would leave.
pub fn Subject.conflict_in(self, site: Site) -> Conflict? {
  claim if result is none and self is :separation(one, other) {
    one == other or not are_matched(site.entries, one, other)
  }

  claim if result is some(found) {
    conflicts.is_real(found) and conflicts.cites(found, site.entries) and @may_meet(found.kind)
  }

  claim if @is_the_only_risk(site.entries) {
    if result is some(found) {
      conflicts.is_shortest(found, site.entries)
    } else {
      agree(site.entries)
    }
  }

  match self {
    :sheet(deposit) | :renaming(_, deposit) => contradiction_through(site, deposit)
    :separation(one, other) => conflicts.matches_between(site, one, other)
    :withdrawal(_) => none  // Fewer records can't make a contradiction.
  }
}

// If the records that don't mention the deposit agree, this misses no contradiction.
fn contradiction_through(site: Site, deposit: Deposit) -> Conflict? {
  claim if result is some(found) {
    conflicts.is_real(found)
      and conflicts.cites(found, site.entries)
      and found.kind is not :still_matched(_, _)
  }

  claim if chains.agree_apart_from(site.entries, deposit) {
    if result is some(found) {
      conflicts.is_shortest(found, site.entries)
    } else {
      agree(site.entries)
    }
  }

  proof chains.faults_mention(site.entries, deposit)
  proof site.has_number(deposit)
  conflicts.through(site, deposit)
}

// Puts each record back in turn, unless this change rules it out. Returns those that went back.
pub fn Subject.put_back(self, edit site: Site, set_aside: [Entry]) -> List<Entry> {
  claim site.entries == old site.entries + result
  claim every entry in result { set_aside.has(entry) and not @names(entry) }
  claim every entry in set_aside { result.has(entry) or @rules_out(entry, site.entries) }
  claim if @allows(old site.entries) { @allows(site.entries) }

  var kept = List<Entry>()
  for entry in set_aside {
    proof @rules_out_among_more(site.entries, site.entries + [entry])
    if not @withdraws(entry) and @try_to_put_back(edit site, entry) { kept.push(entry) }
  }

  kept
}

// Returns false, and leaves the site as it was, if the record would bring a conflict back.
fn Subject.try_to_put_back(self, edit site: Site, entry: Entry) -> Bool {
  claim site.entries == if result { old site.entries + [entry] } else { old site.entries }
  claim result or @rules_out(entry, site.entries)
  claim if @allows(old site.entries) { @allows(site.entries) }

  spec before = site.entries
  proof site.has_its_deposits()
  deposit_count = site.deposits.size
  site.add(entry)

  proof chains.fewer_agree(
    site.entries.filter(it => not mentions(it.record, entry.record.deposit)),
    before,
  )
  conflict = match self {
    // The rest agree, so any contradiction passes through this record's own deposit.
    :sheet(_) | :renaming(_, _) => contradiction_through(site, entry.record.deposit)
    :separation(_, _) | :withdrawal(_) => @conflict_in(site)
  }

  found = conflict else return true
  proof conflicts.is_a_fault(found, site.entries)
  site.take_back(deposit_count)
  false
}

// The withdrawn records that a separation tells of, given those that will stand after it.
pub fn Subject.not_restored(self, state: State, standing: [Entry]) -> List<Entry> {
  claim every entry: Entry {
    result.has(entry) == (state.has_withdrawn(entry) and @has_lost(entry, standing))
  }

  :separation(one, other) = self else return []
  recorded = Set.of(standing.map(entry => entry.record))
  state.withdrawn().filter(entry => {
    (entry.record.mentions(one) or entry.record.mentions(other))
      and not entry.record.is_match_of(one, other)
      and not recorded.has(entry.record)
  })
}

// ## What the claims mean

// The command itself asks for the record to be withdrawn.
pub spec fn Subject.names(self, entry: Entry) -> Bool {
  match self {
    :sheet(_) => false
    :withdrawal(number) => entry.label == :filed(number)
    :renaming(from, _) => mentions(entry.record, from)
    :separation(one, other) => entry.record.finding is :relationship(:matches, target)
      and ((entry.record.deposit == one and target == other)
        or (entry.record.deposit == other and target == one))
  }
}

// The command names the record, or putting it back among these entries would make a contradiction
// or rejoin the separated deposits.
pub spec fn Subject.rules_out(self, entry: Entry, entries: [Entry]) -> Bool {
  opaque
  @names(entry) or match self {
    :sheet(_) | :renaming(_, _) => not agree(entries + [entry])
    :withdrawal(_) => false
    :separation(one, other) => are_matched(entries + [entry], one, other)
  }
}

// The record is about a separated deposit, isn't their own match, and no longer counts.
pub spec fn Subject.has_lost(self, entry: Entry, standing: [Entry]) -> Bool {
  self is :separation(one, other)
    and (mentions(entry.record, one) or mentions(entry.record, other))
    and not @names(entry)
    and not is_recorded(standing, entry.record)
}

pub spec fn Subject.may_meet(self, kind: conflicts.Kind) -> Bool {
  match self {
    :sheet(_) | :renaming(_, _) => kind is not :still_matched(_, _)
    :separation(one, other) => kind == :still_matched(one, other)
    :withdrawal(_) => false
  }
}

// ## Proofs

// Whether the entries agree, but for those that mention the sheet's deposit or the new name.
pub spec fn Subject.is_the_only_risk(self, entries: [Entry]) -> Bool {
  if self is :sheet(deposit) | :renaming(_, deposit) {
    chains.agree_apart_from(entries, deposit)
  } else {
    agree(entries)
  }
}

// Whether the entries are free of the conflicts that this kind of change may meet.
spec fn Subject.allows(self, entries: [Entry]) -> Bool {
  match self {
    :sheet(_) | :renaming(_, _) => agree(entries)
    :separation(one, other) => one == other or not are_matched(entries, one, other)
    :withdrawal(_) => true
  }
}

pub proof fn Subject.rules_out_among_more(self, fewer: [Entry], more: [Entry]) {
  require is_among(fewer, more)
  claim every entry: Entry {
    if @rules_out(entry, fewer) { @rules_out(entry, more) }
  }
}
