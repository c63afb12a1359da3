// A change that's being prepared on one connection. Nobody else sees it until it's accepted whole.
import ./chains { agree, are_matched, is_among, mentions }
import ./conflicts { Conflict }
import ./nearby
import ./records { Deposit, Entry, Finding, is_recorded, Label, Record }
import ./refusal { Refusal }
import ./site { Site }
import ./state { max_records, State }
import ./subjects { Subject }

pub type Draft {
  pub readonly subject: Subject,
  pub readonly lines: List<Entry> = [],
  pub readonly withdrawals: List<Entry> = [],  // accepted records that were dropped from a conflict
  lines_written: Int = 0,  // This counts dropped lines too, so that a label is never used twice.
}
  // A sheet's lines are all about its deposit. No other draft has any.
  claim every line in @lines { @subject == :sheet(line.record.deposit) }
  claim if @subject is :renaming(_, _) { @withdrawals.is_empty() }

// `kept` has the accepted records that were dropped needlessly, and `unchanged` has those that a
// line only repeated. `not_restored` has those that two separated deposits had lost already.
pub data Receipt {
  filed: List<Entry>,
  withdrawn: List<Entry>,
  kept: List<Entry>,
  unchanged: List<Entry>,
  not_restored: List<Entry>,
}

pub type Outcome = accepted(Receipt) | conflict(Conflict)

pub fn Draft.new(take subject: Subject) -> Draft { Draft { subject } }

pub fn Draft.deposit(self) -> Deposit {
  :sheet(deposit) = @subject else panic("only a sheet has a deposit")
  deposit
}

// Adds a line to a sheet, and returns it. If the sheet has that line already, it's left as it is.
pub fn Draft.write(edit self, take finding: Finding) -> Entry {
  :sheet(deposit) = @subject else panic("only a sheet is written on")
  record = Record { deposit, finding }
  if record.is_match_in_one_trench() { fail Refusal.match_in_one_trench }
  if @lines.first_where(line => line.record == record) is some(line) { return line }
  if @lines.size >= records.max_lines { fail Refusal.sheet_is_full(records.max_lines) }
  @lines_written += 1
  line = Entry { label: :line(@lines_written), record }
  @lines.push(line)
  line
}

pub fn Draft.drop(edit self, label: Label) -> Entry {
  at = @lines.find_where(line => line.label == label) else fail Refusal.not_on_sheet(label)
  @lines.remove(at)
}

// Gives up one entry of a conflict, which is either a line or an accepted record.
pub fn Draft.give_up(edit self, take entry: Entry) {
  require @subject.has_resolution()

  match entry.label {
    :line(_) | :renamed(_) => _ = @drop(entry.label)
    :filed(_) => @withdrawals.push(entry)
  }
}

// A draft as it bears on the records that stand now. Others may file or withdraw some while a draft
// is open, so this is worked out each time that it's handed in.
pub type Change {
  pub readonly subject: Subject,
  lines: List<Entry>,     // a sheet's own, or the records that a renaming files again
  dropped: Set<Label>,    // the accepted records that were dropped from a conflict
  repeated: List<Entry>,  // the standing records that a line repeats
}
  // A sheet's lines are all about its deposit, and a renaming's all mention the new name. No other
  // change has any.
  claim every line in @lines {
    @subject == :sheet(line.record.deposit)
      or (@subject is :renaming(_, to) and mentions(line.record, to))
  }

pub fn Change.of(draft: Draft, state: State) -> Change {
  // **Just what the draft asks for.**
  claim result.subject == draft.subject
  claim every entry: Entry {
    result.asks_to_withdraw(entry) == draft.asks_to_withdraw(entry)
  }

  claim if draft.subject is :renaming(_, _) {
    result.has_renamed_lines(state) and result.dropped.is_empty()
  } else {
    result.lines == draft.lines
  }

  claim result.knows_repeats(state)

  if draft.subject is :renaming(from, to) { return Change.renaming(state, from, to) }
  Change {
    subject: draft.subject,
    lines: draft.lines,
    dropped: Set.of(draft.withdrawals.map(entry => entry.label)),
    repeated: draft.lines.flat_map(line => state.with_record(line.record)),
  }
}

// It may have half a cave of lines, so its repeats are found in one pass, and not by the index.
fn Change.renaming(state: State, from: Deposit, to: Deposit) -> Change {
  claim result.subject == :renaming(from, to) and result.dropped.is_empty()
  claim result.has_renamed_lines(state)
  claim result.knows_repeats(state)

  standing = state.standing()
  lines = standing.filter(entry => entry.record.mentions(from)).map(entry => Entry {
    label: :renamed(entry.label.number()),
    record: entry.record.renamed(from, to),
  })

  written = Set.of(lines.map(line => line.record))
  repeated = standing.filter(entry => written.has(entry.record))
  Change { subject: :renaming(from, to), lines, dropped: Set(), repeated }
}

// Applies the draft, unless it contradicts the accepted records or itself. A line that repeats an
// accepted record adds nothing, so it's safe to submit a draft again after a lost reply.
pub fn submit(edit state: State, draft: Draft) -> Outcome {
  spec asked = Change.of(draft, old state)

  // **All or nothing.** A draft that meets a conflict files nothing and withdraws nothing.
  claim if succeeds and result is :conflict(_) { identical(state, old state) }

  // **Just what was asked for,** and the receipt tells of all of it.
  claim if succeeds and result is :accepted(receipt) {
    withdraws_as_asked(old state, state, asked, receipt)
      and files_as_asked(old state, state, asked, receipt)
  }

  // **No needless loss.** A dropped record is withdrawn only if it couldn't be put back.
  claim if succeeds and result is :accepted(receipt) {
    every entry in receipt.withdrawn { draft.subject.rules_out(entry, state.accepted()) }
  }

  claim state.keeps_records(old state)

  // **Separated.** No chain of matches that stand joins the two deposits any more.
  claim if succeeds and result is :accepted(_) and draft.subject is :separation(one, other) {
    one == other or not are_matched(state.accepted(), one, other)
  }

  // **No loss goes untold,** and none is made up.
  claim if succeeds and result is :accepted(receipt) and draft.subject is :separation(_, _) {
    every entry: Entry {
      receipt.not_restored.has(entry)
        == ((old state).has_withdrawn(entry) and draft.subject.has_lost(entry, state.accepted()))
    }
  }

  // **Renamed.** No record that stands mentions the old name, and no other was touched.
  claim if succeeds and result is :accepted(_) and draft.subject is :renaming(from, to) {
    (from == to or not chains.is_mentioned(state.accepted(), from))
      and every entry in (old state).accepted() {
        state.stands(entry) or mentions(entry.record, from)
      }
  }

  // What stands is all that stood, with the new name, and nothing else.
  claim if succeeds and result is :accepted(_) and draft.subject is :renaming(from, to) {
    chains.are_renamed((old state).accepted(), state.accepted(), from, to)
  }

  claim if succeeds and result is :accepted(receipt) and draft.subject is :renaming(_, _) {
    every entry in receipt.filed { not entry.record.is_match_in_one_trench() }
  }

  // **A real conflict,** among the lines and the records that would still stand.
  claim if succeeds and result is :conflict(found) {
    conflicts.is_real(found)
      and conflicts.cites(found, asked.proposal(old state))
      and draft.subject.may_meet(found.kind)
  }

  // **The shortest,** and none is missed. state.stet proves that the accepted records always agree.
  claim if succeeds and agree((old state).accepted()) {
    match result {
      :conflict(found) => conflicts.is_shortest(found, asked.proposal(old state))
      :accepted(_) => agree(state.accepted())
    }
  }

  // **What REVIEW shows** is the conflict that this meets.
  claim if succeeds {
    conflict_now(old state, draft) == if result is :conflict(found) { some(found) } else { none }
  }

  // **Refused only for cause.**
  claim if fails { asked.may_be_refused(old state) }

  change = Change.of(draft, state)
  change.check(state)
  losses = match change.try_out(state) {
    :conflict(found) => return :conflict(found)
    :only_adds => Losses {}
    :fits(site, set_aside) => change.losses(state, site, set_aside)
  }

  receipt = change.accept(edit state, losses)
  proof change.leaves_standing(old state, state, receipt)
  proof change.leaves_renamed(old state, state, receipt)
  :accepted(receipt)
}

// The conflict that submitting the draft would meet.
pub fn conflict_now(state: State, draft: Draft) -> Conflict? {
  spec asked = Change.of(draft, state)
  claim if result is some(found) {
    conflicts.is_real(found)
      and conflicts.cites(found, asked.proposal(state))
      and draft.subject.may_meet(found.kind)
  }

  // **Gone only if it is.** Otherwise it's the shortest.
  claim if agree(state.accepted()) {
    if result is some(found) {
      conflicts.is_shortest(found, asked.proposal(state))
    } else {
      agree(asked.proposal(state))
    }
  }

  claim if result is none and draft.subject is :separation(one, other) {
    one == other or not are_matched(asked.proposal(state), one, other)
  }

  if Change.of(draft, state).try_out(state) is :conflict(found) { found } else { none }
}

type Trial =
  | conflict(Conflict)
  // The records near it show that it contradicts nothing, and it withdraws none.
  | only_adds
  // The whole cave shows that. `site` is what would stand, and `set_aside` is what wouldn't.
  | fits(site: Site, set_aside: List<Entry>)

// Finds what would come of the change if it withdrew all that it asks to.
fn Change.try_out(self, state: State) -> Trial {
  proved require @knows_repeats(state)
  claim if result is :conflict(found) {
    conflicts.is_real(found)
      and conflicts.cites(found, @proposal(state))
      and @subject.may_meet(found.kind)
  }

  claim if agree(state.accepted()) {
    if result is :conflict(found) {
      conflicts.is_shortest(found, @proposal(state))
    } else {
      agree(@proposal(state))
    }
  }

  claim if result is not :conflict(_) and @subject is :separation(one, other) {
    one == other or not are_matched(@proposal(state), one, other)
  }

  claim if result is :only_adds { @only_adds() }
  claim if result is :fits(site, set_aside) { @is_tried_on(state, site.entries, set_aside) }

  if @surely_agrees(state) { return :only_adds }
  (set_aside, others) = divide(state.standing(), entry => @sets_aside(entry))
  site = Site.of(others + @new_lines(@repeated.filter(entry => not @sets_aside(entry))))
  prove @is_tried_on(state, site.entries, set_aside)
  proof @leaves_others_agreeing(state, site.entries)
  proof chains.is_among_more(@proposal(state), site.entries)
  found = @subject.conflict_in(site) else return :fits(site, set_aside)
  proof conflicts.is_shortest_of_fewer(found, @proposal(state), site.entries)
  :conflict(found)
}

// Whether the records near it show that it contradicts nothing, as they do for most sheets.
fn Change.surely_agrees(self, state: State) -> Bool {
  proved require @knows_repeats(state)
  claim if result { @only_adds() }
  claim if result and agree(state.accepted()) { agree(@proposal(state)) }

  if @subject is not :sheet(_) or not @dropped.is_empty() { return false }
  added = @new_lines(@repeated)
  prove every line in @lines {
    added.has(line) or is_recorded(state.accepted(), line.record)
  }

  proof chains.fewer_agree(@proposal(state), state.accepted() + added)
  nearby.surely_agree(state, added)
}

// What a change costs the accepted records. Its fields are those of the receipt.
data Losses { withdrawn: List<Entry> = [], kept: List<Entry> = [], not_restored: List<Entry> = [] }

// Keeps what it can of the records that were set aside. The rest have to be withdrawn.
fn Change.losses(self, state: State, take site: Site, set_aside: [Entry]) -> Losses {
  proved require @is_tried_on(state, site.entries, set_aside)
  proved require if @subject is :separation(one, other) {
    one == other or not are_matched(@proposal(state), one, other)
  }

  claim @accounts_for(state, result)
  claim if agree(state.accepted()) and agree(@proposal(state)) {
    agree(@proposal(state) + result.kept)
  }

  claim @is_justified(state, result.withdrawn, result.not_restored, @proposal(state) + result.kept)

  proof chains.fewer_agree(site.entries, @proposal(state))
  proof chains.is_among_more(site.entries, @proposal(state))
  kept = @subject.put_back(edit site, set_aside)
  proof if @subject is :separation(_, _) | :withdrawal(_) {
    chains.fewer_agree(site.entries, state.accepted())
  }

  withdrawn = set_aside.filter(entry => not kept.has(entry))
  not_restored = @subject.not_restored(state, site.entries)
  proof @stays_justified(state, withdrawn, not_restored, site.entries, @proposal(state) + kept)
  Losses { withdrawn, kept, not_restored }
}

// Withdraws the records that weren't kept, and files the lines that repeat none that will stand.
fn Change.accept(self, edit state: State, take losses: Losses) -> Receipt {
  proved require @knows_repeats(state), @accounts_for(state, losses)
  claim state.keeps_records(old state)
  claim if fails { old state.filed.size() + @lines.size > max_records }
  claim if succeeds {
    result.withdrawn == old losses.withdrawn
      and result.kept == old losses.kept
      and result.not_restored == old losses.not_restored
  }

  claim if succeeds { withdraws_as_asked(old state, state, self, result) }
  claim if succeeds { files_as_asked(old state, state, self, result) }

  Losses { withdrawn, kept, not_restored } = take losses
  unchanged = @repeated
    .filter(entry => not @sets_aside(entry) or kept.has(entry))
    .sorted_by(entry => entry.label.number())
  prove every entry: Entry {
    unchanged.has(entry)
      == (state.stands(entry) and not withdrawn.has(entry) and is_recorded(@lines, entry.record))
  }

  filed = carry_out(edit state, withdrawn, @new_lines(unchanged))
  prove every line in @lines {
    is_recorded(filed, line.record) != is_recorded(unchanged, line.record)
  }

  Receipt { filed, withdrawn, kept, unchanged, not_restored }
}

// Fails if there's nothing to separate, withdraw or rename, or the new name can't be used.
fn Change.check(self, state: State) {
  claim if fails { @may_be_refused(state) }
  claim if succeeds and @subject is :renaming(_, _) {
    every line in @lines { not line.record.is_match_in_one_trench() }
  }

  match @subject {
    :sheet(_) => {}
    :separation(one, other) => {
      standing = state.standing()
      proof chains.is_among_more(state.accepted(), standing)
      if conflicts.matches_between(Site.of(standing), one, other) is none {
        fail Refusal.not_matched(one, other)
      }
    }
    :withdrawal(number) => if not state.filed.has(number) { fail Refusal.no_such_record(number) }
    :renaming(from, _) => {
      if @lines.is_empty() { fail Refusal.not_in_sequence(from) }
      if @lines.any(line => line.record.is_match_in_one_trench()) {
        fail Refusal.match_in_one_trench
      }

      // Unlike a sheet, a renaming hears of a full cave before any conflict.
      state.check_room(@new_lines(@repeated).size)
    }
  }
}

// Returns the added lines under their new numbers.
fn carry_out(edit state: State, withdrawn: [Entry], added: [Entry]) -> List<Entry> {
  proved require every entry in withdrawn { state.stands(entry) }
  claim state.keeps_records(old state)
  claim fails == (old state.filed.size() + added.size > max_records)
  claim if succeeds {
    every entry: Entry {
      state.stands(entry)
        == if (old state).stands(entry) { not withdrawn.has(entry) } else { result.has(entry) }
    }
  }

  claim if succeeds {
    every entry in result { not (old state).stands(entry) }
  }

  claim if succeeds {
    every record: Record { is_recorded(result, record) == is_recorded(added, record) }
  }

  state.withdraw(withdrawn.map(entry => entry.label))
  state.file(added.map(line => line.record))
}

fn Change.sets_aside(self, entry: Entry) -> Bool {
  claim result == @asks_to_withdraw(entry)

  @dropped.has(entry.label) or @subject.withdraws(entry)
}

// The lines that repeat none of these records.
fn Change.new_lines(self, accepted: [Entry]) -> List<Entry> {
  claim result.size <= @lines.size
  claim every line: Entry {
    result.has(line) == (@lines.has(line) and not is_recorded(accepted, line.record))
  }

  recorded = Set.of(accepted.map(entry => entry.record))
  @lines.filter(line => not recorded.has(line.record))
}

// Returns the entries that pass the test, and then the rest.
fn divide(take entries: List<Entry>, test: fn(Entry) -> Bool) -> (List<Entry>, List<Entry>) {
  claim result.0 == (old entries).filter(entry => test(entry))
  claim result.1 == (old entries).filter(entry => not test(entry))

  var passed = List<Entry>(), rest = List<Entry>()
  for entry in take entries {
    if test(entry) { passed.push(entry) } else { rest.push(entry) }
  }

  (passed, rest)
}

// ## What the claims mean

// The record was dropped from a conflict, or named in WITHDRAW, or is a match of the two deposits
// that were named in SEPARATE, or mentions the deposit that's renamed.
pub spec fn Draft.asks_to_withdraw(self, entry: Entry) -> Bool {
  opaque
  (any dropped in @withdrawals { dropped.label == entry.label }) or @subject.names(entry)
}

// The same, of the change that a draft comes to.
spec fn Change.asks_to_withdraw(self, entry: Entry) -> Bool {
  opaque
  @dropped.has(entry.label) or @subject.names(entry)
}

spec fn Change.knows_repeats(self, state: State) -> Bool {
  every entry: Entry {
    @repeated.has(entry) == (state.stands(entry) and is_recorded(@lines, entry.record))
  }
}

// Each record that the change asks to withdraw is either withdrawn or kept, and only a dropped one
// may be kept. No other is touched.
pub spec fn withdraws_as_asked(
  before: State,
  after: State,
  change: Change,
  receipt: Receipt,
) -> Bool {
  every entry: Entry {
    receipt.withdrawn.has(entry) == (before.stands(entry) and not after.stands(entry))
      and receipt.kept.has(entry)
        == (before.stands(entry) and after.stands(entry) and change.asks_to_withdraw(entry))
      and (if receipt.withdrawn.has(entry) { change.asks_to_withdraw(entry) })
      and (if receipt.kept.has(entry) { not change.subject.names(entry) })
  }
}

// Each line stands afterward, as a new record unless one said the same already. Nothing else is
// new.
pub spec fn files_as_asked(before: State, after: State, change: Change, receipt: Receipt) -> Bool {
  (every entry: Entry {
    receipt.filed.has(entry) == (after.stands(entry) and not before.stands(entry))
  })
    and (every entry in receipt.filed { is_recorded(change.lines, entry.record) })
    and (every entry: Entry {
      receipt.unchanged.has(entry)
        == (before.stands(entry)
          and after.stands(entry)
          and is_recorded(change.lines, entry.record))
    })
    and every line in change.lines {
      is_recorded(receipt.filed, line.record) != is_recorded(receipt.unchanged, line.record)
    }
}

// A renaming's lines are just the standing records that mention the old name, with the new one.
spec fn Change.has_renamed_lines(self, state: State) -> Bool {
  :renaming(from, to) = @subject else return true
  every record: Record {
    is_recorded(@lines, record) == any entry in state.accepted() {
      mentions(entry.record, from) and chains.renamed(entry.record, from, to) == record
    }
  }
}

spec fn Change.may_be_refused(self, state: State) -> Bool {
  @is_missing(state)
    or state.filed.size() + @lines.size > max_records
    or (@subject is :renaming(_, _) and any line in @lines { line.record.is_match_in_one_trench() })
}

spec fn Change.is_missing(self, state: State) -> Bool {
  match @subject {
    :sheet(_) => false
    :separation(one, other) => one == other or not are_matched(state.accepted(), one, other)
    :withdrawal(number) => state.filed.row(number) is none
    :renaming(_, _) => @lines.is_empty()
  }
}

// All that would stand if the change were accepted as it is.
spec fn Change.proposal(self, state: State) -> [Entry] {
  opaque

  claim every entry: Entry {
    result.has(entry)
      == (@lines.has(entry) or (state.stands(entry) and not @asks_to_withdraw(entry)))
  }

  state.accepted().filter(entry => not @asks_to_withdraw(entry)) + @lines
}

// ## Proofs

proof fn Change.leaves_others_agreeing(self, state: State, proposed: [Entry]) {
  require every entry in proposed { state.stands(entry) or @lines.has(entry) }
  claim if agree(state.accepted()) { @subject.is_the_only_risk(proposed) }

  if @subject is :sheet(deposit) | :renaming(_, deposit) {
    chains.fewer_agree(
      proposed.filter(entry => not mentions(entry.record, deposit)),
      state.accepted(),
    )
  } else {
    // Any other change only takes records away.
    chains.fewer_agree(proposed, state.accepted())
  }
}

spec fn Change.only_adds(self) -> Bool {
  @subject is :sheet(_) and every entry: Entry { not @asks_to_withdraw(entry) }
}

// `proposed` is the proposal, but for lines that repeat a record in it.
spec fn Change.is_tried_on(self, state: State, proposed: [Entry], set_aside: [Entry]) -> Bool {
  is_among(@proposal(state), proposed)
    and (every entry in proposed { @proposal(state).has(entry) })
    and every entry: Entry {
      set_aside.has(entry) == (state.stands(entry) and @asks_to_withdraw(entry))
    }
}

// Each record that it asks to withdraw is either withdrawn or kept, and only a dropped one is kept.
spec fn Change.accounts_for(self, state: State, losses: Losses) -> Bool {
  (every entry: Entry {
    losses.withdrawn.has(entry)
      == (state.stands(entry) and @asks_to_withdraw(entry) and not losses.kept.has(entry))
  })
    and every entry in losses.kept {
      state.stands(entry) and @asks_to_withdraw(entry) and not @subject.names(entry)
    }
}

// With `standing` left, no withdrawn record could go back, any separated deposits are apart, and
// `not_restored` is what they had lost.
spec fn Change.is_justified(
  self,
  before: State,
  withdrawn: [Entry],
  not_restored: [Entry],
  standing: [Entry],
) -> Bool {
  (every entry in withdrawn { @subject.rules_out(entry, standing) })
    and (if @subject is :separation(one, other) {
      one == other or not are_matched(standing, one, other)
    })
    and every entry: Entry {
      not_restored.has(entry)
        == (before.has_withdrawn(entry) and @subject.has_lost(entry, standing))
    }
}

// Nothing depends on the labels of what stands, or on its order.
proof fn Change.stays_justified(
  self,
  before: State,
  withdrawn: [Entry],
  not_restored: [Entry],
  standing: [Entry],
  same: [Entry],
) {
  require is_among(standing, same), is_among(same, standing)
  claim if @is_justified(before, withdrawn, not_restored, standing) {
    @is_justified(before, withdrawn, not_restored, same)
  }

  claim if agree(standing) { agree(same) }

  chains.fewer_agree(same, standing)
  chains.is_among_more(same, standing)
  @subject.rules_out_among_more(standing, same)
}

proof fn Change.leaves_standing(self, before: State, after: State, receipt: Receipt) {
  require withdraws_as_asked(before, after, self, receipt),
    files_as_asked(before, after, self, receipt)

  spec planned = @proposal(before) + receipt.kept
  claim if agree(planned) { agree(after.accepted()) }
  claim if @is_justified(before, receipt.withdrawn, receipt.not_restored, planned) {
    @is_justified(before, receipt.withdrawn, receipt.not_restored, after.accepted())
  }

  prove is_among(receipt.filed, after.accepted()) and is_among(receipt.unchanged, after.accepted())
  @stays_justified(before, receipt.withdrawn, receipt.not_restored, planned, after.accepted())
}

proof fn Change.leaves_renamed(self, before: State, after: State, receipt: Receipt) {
  require withdraws_as_asked(before, after, self, receipt),
    files_as_asked(before, after, self, receipt)
  require @has_renamed_lines(before)
  claim if @subject is :renaming(from, to) {
    chains.are_renamed(before.accepted(), after.accepted(), from, to)
  }

  if @subject is :renaming(from, to) {
    prove is_among(receipt.filed, after.accepted())
      and is_among(receipt.unchanged, after.accepted())
  }
}
