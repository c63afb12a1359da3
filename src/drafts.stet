// A change that's being prepared on one connection. Nobody else sees it until it's accepted whole,
// which is the job of changes.stet.
import ./records { Deposit, Entry, Finding, Label, max_lines, Record }
import ./refusal { Refusal }
import ./subjects { Subject }

pub type Draft {
  pub readonly subject: Subject,
  pub readonly lines: List<Entry> = [],
  pub readonly withdrawals: List<Entry> = [],  // accepted records that were dropped from a conflict
  lines_written: Int = 0,  // This counts dropped lines too, so that a label is never used twice.
}
  // A sheet's lines are all about its deposit. No other draft has any.
  claim every line in @lines { @subject == :sheet(line.record.deposit) }
  claim if @subject is :renaming(_, _) { @withdrawals.is_empty() }

pub fn Draft.new(take subject: Subject) -> Draft { Draft { subject } }

pub fn Draft.deposit(self) -> Deposit {
  :sheet(deposit) = @subject else panic("only a sheet has a deposit")
  deposit
}

// Adds a line to a sheet, and returns it. If the sheet has that line already, it's left as it is.
pub fn Draft.write(edit self, take finding: Finding) -> Entry {
  :sheet(deposit) = @subject else panic("only a sheet is written on")
  record = Record { deposit, finding }
  if record.is_match_in_one_trench() { fail Refusal.match_in_one_trench }
  if @lines.first_where(line => line.record == record) is some(line) { return line }
  if @lines.size >= max_lines { fail Refusal.sheet_is_full(max_lines) }
  @lines_written += 1
  line = Entry { label: :line(@lines_written), record }
  @lines.push(line)
  line
}

pub fn Draft.drop(edit self, label: Label) -> Entry {
  at = @lines.find_where(line => line.label == label) else fail Refusal.not_on_sheet(label)
  @lines.remove(at)
}

// Gives up one entry of a conflict, which is either a line or an accepted record.
pub fn Draft.give_up(edit self, take entry: Entry) {
  require @subject.has_resolution()

  match entry.label {
    :line(_) | :renamed(_) => _ = @drop(entry.label)
    :filed(_) => @withdrawals.push(entry)
  }
}

// The record was dropped from a conflict, or named in WITHDRAW, or is a match of the two deposits
// that were named in SEPARATE, or mentions the deposit that's renamed.
pub spec fn Draft.asks_to_withdraw(self, entry: Entry) -> Bool {
  opaque
  (any dropped in @withdrawals { dropped.label == entry.label }) or @subject.names(entry)
}
