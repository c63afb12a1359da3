// Hands a draft in. It's checked against the records that stand, and then either meets a conflict
// or is carried out whole.
part changes_proofs

import ./chains { agree, are_matched, is_among, mentions }
import ./conflicts { Conflict }
import ./drafts { Draft }
import ./nearby
import ./records { Deposit, Entry, is_recorded, Label, Record }
import ./refusal { Refusal }
import ./site { Site }
import ./state { max_records, State }
import ./subjects { Subject }

// `kept` has the accepted records that were dropped needlessly, and `unchanged` has those that a
// line only repeated. `not_restored` has those that two separated deposits had lost already.
pub data Receipt {
  filed: List<Entry>,
  withdrawn: List<Entry>,
  kept: List<Entry>,
  unchanged: List<Entry>,
  not_restored: List<Entry>,
}

pub type Outcome = accepted(Receipt) | conflict(Conflict)

// Applies the draft, unless it contradicts the accepted records or itself. A line that repeats an
// accepted record adds nothing, so it's safe to submit a draft again after a lost reply.
pub fn submit(edit state: State, draft: Draft) -> Outcome {
  spec asked = Change.of(draft, old state)

  // **All or nothing.** A draft that meets a conflict files nothing and withdraws nothing.
  claim if succeeds and result is :conflict(_) { identical(state, old state) }

  // **Just what was asked for,** and the receipt tells of all of it.
  claim if succeeds and result is :accepted(receipt) {
    does_as_asked(old state, state, asked, receipt)
  }

  // **No needless loss.** A dropped record is withdrawn only if it couldn't be put back.
  claim if succeeds and result is :accepted(receipt) {
    every entry in receipt.withdrawn { draft.subject.rules_out(entry, state.accepted()) }
  }

  claim state.keeps_records(old state)

  // **Separated.** No chain of matches that stand joins the two deposits any more.
  claim if succeeds and result is :accepted(_) and draft.subject is :separation(one, other) {
    one == other or not are_matched(state.accepted(), one, other)
  }

  // **No loss goes untold,** and none is made up.
  claim if succeeds and result is :accepted(receipt) and draft.subject is :separation(_, _) {
    every entry: Entry {
      receipt.not_restored.has(entry)
        == ((old state).has_withdrawn(entry) and draft.subject.has_lost(entry, state.accepted()))
    }
  }

  // **Renamed.** No record that stands mentions the old name, and no other was touched.
  claim if succeeds and result is :accepted(_) and draft.subject is :renaming(from, to) {
    (from == to or not chains.is_mentioned(state.accepted(), from))
      and every entry in (old state).accepted() {
        state.stands(entry) or mentions(entry.record, from)
      }
  }

  // What stands is all that stood, with the new name, and nothing else.
  claim if succeeds and result is :accepted(_) and draft.subject is :renaming(from, to) {
    chains.are_renamed((old state).accepted(), state.accepted(), from, to)
  }

  claim if succeeds and result is :accepted(receipt) and draft.subject is :renaming(_, _) {
    every entry in receipt.filed { not entry.record.is_match_in_one_trench() }
  }

  // **A real conflict,** among the lines and the records that would still stand.
  claim if succeeds and result is :conflict(found) {
    conflicts.is_real(found)
      and conflicts.cites(found, asked.proposal(old state))
      and draft.subject.may_meet(found.kind)
  }

  // **The shortest,** and none is missed. state.stet proves that the accepted records always agree.
  claim if succeeds and agree((old state).accepted()) {
    match result {
      :conflict(found) => conflicts.is_shortest(found, asked.proposal(old state))
      :accepted(_) => agree(state.accepted())
    }
  }

  // **What REVIEW shows** is the conflict that this meets.
  claim if succeeds {
    conflict_now(old state, draft) == if result is :conflict(found) { some(found) } else { none }
  }

  // **Refused only for cause.**
  claim if fails { asked.may_be_refused(old state) }

  change = Change.of(draft, state)
  change.check(state)
  settlement = match change.try_out(state) {
    :conflict(found) => return :conflict(found)
    :only_adds => Settlement {}
    :fits(site, set_aside) => change.settle(state, site, set_aside)
  }

  receipt = change.accept(edit state, settlement)
  proof change.leaves_standing(old state, state, receipt)
  proof change.leaves_renamed(old state, state, receipt)
  :accepted(receipt)
}

// The conflict that submitting the draft would meet.
pub fn conflict_now(state: State, draft: Draft) -> Conflict? {
  spec asked = Change.of(draft, state)
  claim if result is some(found) {
    conflicts.is_real(found)
      and conflicts.cites(found, asked.proposal(state))
      and draft.subject.may_meet(found.kind)
  }

  // **Gone only if it is.** Otherwise it's the shortest.
  claim if agree(state.accepted()) {
    if result is some(found) {
      conflicts.is_shortest(found, asked.proposal(state))
    } else {
      agree(asked.proposal(state))
    }
  }

  claim if result is none and draft.subject is :separation(one, other) {
    one == other or not are_matched(asked.proposal(state), one, other)
  }

  if Change.of(draft, state).try_out(state) is :conflict(found) { found } else { none }
}

// A draft as it bears on the records that stand now. Others may file or withdraw some while a draft
// is open, so this is worked out each time that it's handed in.
pub type Change {
  pub readonly subject: Subject,
  lines: List<Entry>,     // a sheet's own, or the records that a renaming files again
  dropped: Set<Label>,    // the accepted records that were dropped from a conflict
  repeated: List<Entry>,  // the standing records that a line repeats
}
  // A sheet's lines are all about its deposit, and a renaming's all mention the new name. No other
  // change has any.
  claim every line in @lines {
    @subject == :sheet(line.record.deposit)
      or (@subject is :renaming(_, to) and mentions(line.record, to))
  }

pub fn Change.of(draft: Draft, state: State) -> Change {
  // **Just what the draft asks for.**
  claim result.subject == draft.subject
  claim every entry: Entry {
    result.asks_to_withdraw(entry) == draft.asks_to_withdraw(entry)
  }

  claim if draft.subject is :renaming(_, _) {
    result.has_renamed_lines(state) and result.dropped.is_empty()
  } else {
    result.lines == draft.lines
  }

  claim result.knows_repeats(state)

  if draft.subject is :renaming(from, to) { return Change.renaming(state, from, to) }
  Change {
    subject: draft.subject,
    lines: draft.lines,
    dropped: Set.of(draft.withdrawals.map(entry => entry.label)),
    repeated: draft.lines.flat_map(line => state.with_record(line.record)),
  }
}

// It may have half a cave of lines, so its repeats are found in one pass, and not by the index.
fn Change.renaming(state: State, from: Deposit, to: Deposit) -> Change {
  claim result.subject == :renaming(from, to) and result.dropped.is_empty()
  claim result.has_renamed_lines(state)
  claim result.knows_repeats(state)

  standing = state.standing()
  lines = renamed_lines(standing, from, to)
  prove every entry: Entry { standing.has(entry) == state.accepted().has(entry) }
  written = Set.of(lines.map(line => line.record))
  repeated = standing.filter(entry => written.has(entry.record))
  Change { subject: :renaming(from, to), lines, dropped: Set(), repeated }
}

fn renamed_lines(standing: [Entry], from: Deposit, to: Deposit) -> List<Entry> {
  claim every line in result {
    any entry in standing {
      mentions(entry.record, from) and chains.renamed(entry.record, from, to) == line.record
    }
  }

  claim every entry in standing {
    if mentions(entry.record, from) { is_recorded(result, chains.renamed(entry.record, from, to)) }
  }

  standing.filter(entry => entry.record.mentions(from)).map(entry => Entry {
    label: :renamed(entry.label.number()),
    record: entry.record.renamed(from, to),
  })
}

// Fails if there's nothing to withdraw or rename, or the new name can't be used.
fn Change.check(self, state: State) {
  claim if fails { @may_be_refused(state) }
  claim if succeeds and @subject is :renaming(_, _) {
    every line in @lines { not line.record.is_match_in_one_trench() }
  }

  match @subject {
    :sheet(_) => {}
    :separation(_, _) => {}  // `settle` finds out whether there's anything to separate.
    :withdrawal(number) => if not state.filed.has(number) { fail Refusal.no_such_record(number) }
    :renaming(from, _) => {
      if @lines.is_empty() { fail Refusal.not_in_sequence(from) }
      if @lines.any(line => line.record.is_match_in_one_trench()) {
        fail Refusal.match_in_one_trench
      }

      // Unlike a sheet, a renaming hears of a full cave before any conflict.
      state.check_room(@new_lines(@repeated).size)
    }
  }
}

type Trial =
  | conflict(Conflict)
  // The records near it show that it contradicts nothing, and it withdraws none.
  | only_adds
  // The whole cave shows that. `site` is what would stand, and `set_aside` is what wouldn't.
  | fits(site: Site, set_aside: List<Entry>)

// Finds what would come of the change if it withdrew all that it asks to.
fn Change.try_out(self, state: State) -> Trial {
  proved require @knows_repeats(state)
  claim if result is :conflict(found) {
    conflicts.is_real(found)
      and conflicts.cites(found, @proposal(state))
      and @subject.may_meet(found.kind)
  }

  claim if agree(state.accepted()) {
    if result is :conflict(found) {
      conflicts.is_shortest(found, @proposal(state))
    } else {
      agree(@proposal(state))
    }
  }

  claim if result is not :conflict(_) and @subject is :separation(one, other) {
    one == other or not are_matched(@proposal(state), one, other)
  }

  claim if result is :only_adds { @only_adds() }
  claim if result is :fits(site, set_aside) { @is_tried_on(state, site.entries, set_aside) }

  if @surely_agrees(state) { return :only_adds }
  (set_aside, proposed) = @plan(state)
  site = Site.of(proposed)
  proof @leaves_others_agreeing(state, site.entries)
  proof chains.is_among_more(@proposal(state), site.entries)
  found = @subject.conflict_in(site) else return :fits(site, set_aside)

  // The site lacks only the lines that repeat a record, and those can't make a conflict shorter.
  proof conflicts.is_shortest_of_fewer(found, @proposal(state), site.entries)
  :conflict(found)
}

// Whether the records near it show that it contradicts nothing, as they do for most sheets.
fn Change.surely_agrees(self, state: State) -> Bool {
  proved require @knows_repeats(state)
  claim if result { @only_adds() }
  claim if result and agree(state.accepted()) { agree(@proposal(state)) }

  if @subject is not :sheet(_) or not @dropped.is_empty() { return false }
  added = @new_lines(@repeated)
  proof chains.fewer_agree(@proposal(state), state.accepted() + added)
  nearby.surely_agree(state, added)
}

// Returns the records that it asks to withdraw, and all that would stand if it were accepted.
fn Change.plan(self, state: State) -> (List<Entry>, List<Entry>) {
  proved require @knows_repeats(state)
  claim @is_tried_on(state, result.1, result.0)

  (set_aside, others) = divide(state.standing(), entry => @sets_aside(entry))
  unchanged = @repeated.filter(entry => not @sets_aside(entry))
  prove every entry in unchanged { others.has(entry) }
  proposed = others + @new_lines(unchanged)
  prove every line in @lines { is_recorded(proposed, line.record) }
  (set_aside, proposed)
}

// What becomes of the accepted records. The receipt has the same fields.
data Settlement {
  withdrawn: List<Entry> = [],
  kept: List<Entry> = [],
  not_restored: List<Entry> = [],
}

// Keeps what it can of the records that were set aside. The rest have to be withdrawn.
fn Change.settle(self, state: State, take site: Site, set_aside: [Entry]) -> Settlement {
  proved require @is_tried_on(state, site.entries, set_aside)
  proved require if @subject is :separation(one, other) {
    one == other or not are_matched(@proposal(state), one, other)
  }

  claim if fails { @is_missing(state) }
  claim if succeeds { @accounts_for(state, result) }
  claim if succeeds and agree(state.accepted()) and agree(@proposal(state)) {
    agree(@proposal(state) + result.kept)
  }

  claim if succeeds {
    @is_justified(state, result.withdrawn, result.not_restored, @proposal(state) + result.kept)
  }

  proof chains.fewer_agree(site.entries, @proposal(state))
  proof chains.is_among_more(site.entries, @proposal(state))
  kept = @subject.put_back(edit site, set_aside)
  proof if @subject is :separation(_, _) | :withdrawal(_) {
    chains.fewer_agree(site.entries, state.accepted())
  }

  withdrawn = set_aside.filter(entry => not kept.has(entry))

  // Separated deposits are apart by now, so if nothing has to go, they weren't matched.
  if @subject is :separation(one, other) and withdrawn.is_empty() {
    proof chains.is_among_more(state.accepted(), site.entries)
    fail Refusal.not_matched(one, other)
  }

  not_restored = @subject.not_restored(state, site.entries)
  proof @stays_justified(state, withdrawn, not_restored, site.entries, @proposal(state) + kept)
  Settlement { withdrawn, kept, not_restored }
}

// Withdraws the records that weren't kept, and files the lines that repeat none that will stand.
fn Change.accept(self, edit state: State, take settlement: Settlement) -> Receipt {
  proved require @knows_repeats(state), @accounts_for(state, settlement)
  claim state.keeps_records(old state)
  claim if fails { old state.filed.size() + @lines.size > max_records }
  claim if succeeds {
    result.withdrawn == old settlement.withdrawn
      and result.kept == old settlement.kept
      and result.not_restored == old settlement.not_restored
  }

  claim if succeeds { withdraws_as_asked(old state, state, self, result) }
  claim if succeeds { files_as_asked(old state, state, self, result) }

  Settlement { withdrawn, kept, not_restored } = take settlement
  unchanged = @repeated
    .filter(entry => not @sets_aside(entry) or kept.has(entry))
    .sorted_by(entry => entry.label.number())
  prove every entry: Entry {
    unchanged.has(entry)
      == (state.stands(entry) and not withdrawn.has(entry) and is_recorded(@lines, entry.record))
  }

  filed = carry_out(edit state, withdrawn, @new_lines(unchanged))
  prove every line in @lines {
    is_recorded(filed, line.record) != is_recorded(unchanged, line.record)
  }

  Receipt { filed, withdrawn, kept, unchanged, not_restored }
}

// Returns the added lines under their new numbers.
fn carry_out(edit state: State, withdrawn: [Entry], added: [Entry]) -> List<Entry> {
  proved require every entry in withdrawn { state.stands(entry) }
  claim state.keeps_records(old state)
  claim fails == (old state.filed.size() + added.size > max_records)
  claim if succeeds {
    every entry: Entry {
      state.stands(entry)
        == if (old state).stands(entry) { not withdrawn.has(entry) } else { result.has(entry) }
    }
  }

  claim if succeeds {
    every entry in result { not (old state).stands(entry) }
  }

  claim if succeeds {
    every record: Record { is_recorded(result, record) == is_recorded(added, record) }
  }

  state.withdraw(withdrawn.map(entry => entry.label))
  state.file(added.map(line => line.record))
}

fn Change.sets_aside(self, entry: Entry) -> Bool {
  claim result == @asks_to_withdraw(entry)

  @dropped.has(entry.label) or @subject.withdraws(entry)
}

// The lines that repeat none of these records.
fn Change.new_lines(self, accepted: [Entry]) -> List<Entry> {
  claim result.size <= @lines.size
  claim every line: Entry {
    result.has(line) == (@lines.has(line) and not is_recorded(accepted, line.record))
  }

  recorded = Set.of(accepted.map(entry => entry.record))
  @lines.filter(line => not recorded.has(line.record))
}

// Returns the entries that pass the test, and then the rest.
fn divide(take entries: List<Entry>, test: fn(Entry) -> Bool) -> (List<Entry>, List<Entry>) {
  claim result.0 == (old entries).filter(entry => test(entry))
  claim result.1 == (old entries).filter(entry => not test(entry))

  var passed = List<Entry>(), rest = List<Entry>()
  for entry in take entries {
    if test(entry) { passed.push(entry) } else { rest.push(entry) }
  }

  (passed, rest)
}
