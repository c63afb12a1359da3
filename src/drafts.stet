// A change that's being prepared on one connection. Nobody else sees it until it's accepted whole.
import ./conflicts { Conflict }
import ./records { Deposit, Entry, Finding, Label, Record }
import ./refusal { Refusal }
import ./site { Site }
import ./state { State }

pub const max_lines = 200

pub type Subject = sheet(Deposit) | separation(Deposit, Deposit) | withdrawal(Int)

pub type Draft {
  pub readonly subject: Subject,
  pub readonly lines: List<Entry> = [],
  pub readonly withdrawals: List<Entry> = [],  // accepted records that were dropped from a conflict
  lines_written: Int = 0,  // This counts dropped lines too, so that a label is never used twice.
}

// `unchanged` has the accepted records that a line only repeated.
pub data Receipt {
  filed: List<Entry> = [],
  withdrawn: List<Entry> = [],
  unchanged: List<Entry> = [],
}

pub type Outcome = accepted(Receipt) | conflict(Conflict)

pub fn Draft.new(take subject: Subject) -> Draft { Draft { subject } }

// Adds a line to a sheet, and returns it. If the sheet has that line already, it's left as it is.
pub fn Draft.write(edit self, take finding: Finding) -> Entry {
  :sheet(deposit) = @subject else panic("only a sheet is written on")
  if finding is :relationship(:matches, other)
      and records.trench(other) == records.trench(deposit) {
    fail Refusal.match_in_one_trench
  }

  record = Record { deposit, finding }
  if @lines.first_where(line => line.record == record) is some(line) { return line }
  if @lines.size >= max_lines { fail Refusal.sheet_is_full(max_lines) }
  @lines_written += 1
  line = Entry { label: :line(@lines_written), record }
  @lines.push(line)
  line
}

pub fn Draft.drop(edit self, label: Label) -> Entry {
  at = @lines.find_where(line => line.label == label) else fail Refusal.not_on_sheet(label)
  @lines.remove(at)
}

// Gives up one entry of a conflict, which is either a line or an accepted record.
pub fn Draft.give_up(edit self, take entry: Entry) {
  match entry.label {
    :line(_) => _ = @drop(entry.label)
    :filed(_) => @withdrawals.push(entry)
  }
}

// Applies the draft, unless it contradicts the accepted records or itself. A line that repeats an
// accepted record adds nothing, so it's safe to submit a draft again after a lost reply.
pub fn submit(edit state: State, draft: Draft) -> Outcome {
  // **All or nothing.** A draft that meets a conflict files nothing and withdraws nothing.
  claim if succeeds and result is :conflict(_) { identical(state, old state) }

  standing = state.standing()
  match draft.subject {
    :sheet(_) => {}
    :separation(one, other) => if conflicts.matches_between(Site.of(standing), one, other) is none {
      fail Refusal.not_matched(one, other)
    }
    :withdrawal(number) => if not state.filed.has(number) { fail Refusal.no_such_record(number) }
  }

  given_up = Set.of(draft.withdrawals.map(entry => entry.label))
  (withdrawn, kept) =
    divide(standing, entry => given_up.has(entry.label) or draft.subject.withdraws(entry))
  written = Set.of(draft.lines.map(line => line.record))
  unchanged = kept.filter(entry => written.has(entry.record))
  added = draft.lines.filter(line => not unchanged.any(entry => entry.record == line.record))
  if draft.subject.conflict_in(Site.of(kept + added)) is some(found) { return :conflict(found) }

  for entry in withdrawn { state.withdraw(entry.label) }
  :accepted(Receipt { filed: state.file(added.map(line => line.record)), withdrawn, unchanged })
}

fn Subject.withdraws(self, entry: Entry) -> Bool {
  match self {
    :sheet(_) => false
    :separation(one, other) => entry.record.is_match_of(one, other)
    :withdrawal(number) => entry.label == :filed(number)
  }
}

// What's wrong with the site that this change would leave.
fn Subject.conflict_in(self, site: Site) -> Conflict? {
  match self {
    :sheet(deposit) => conflicts.through(site, deposit)
    :separation(one, other) => conflicts.matches_between(site, one, other)
    :withdrawal(_) => none  // Fewer records can't make a contradiction.
  }
}

// Returns the entries that pass the test, and then the rest.
fn divide(take entries: List<Entry>, test: fn(Entry) -> Bool) -> (List<Entry>, List<Entry>) {
  var passed = List<Entry>(), rest = List<Entry>()
  for entry in take entries {
    if test(entry) { passed.push(entry) } else { rest.push(entry) }
  }

  (passed, rest)
}
