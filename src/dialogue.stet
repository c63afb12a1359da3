// The modes of one connection's dialogue. Nothing here waits or saves: a command turns into an
// Action, which talk.stet carries out.
import ./conflicts { Conflict }
import ./drafts { Draft, Outcome, Receipt, Subject }
import ./protocol { Command }
import ./records { Deposit, Description, Entry, Label }
import ./refusal { Refusal }
import ./reply

type Mode =
  | idle
  | writing(Draft)
  // A second SHEET was refused. The lines that follow it were meant for another deposit, so this
  // sheet takes no more.
  | closed(Draft)
  | resolving(Draft, Conflict)

pub type Action = say(Text) | submit(Draft) | sequence | show(Deposit) | quit

pub type Dialogue { mode: Mode = :idle }

pub fn Dialogue.new() -> Dialogue {
  claim result.mode is :idle

  Dialogue {}
}

spec fn Dialogue.is_withdrawing(self, entry: Entry) -> Bool {
  @mode is :writing(draft) | :closed(draft) | :resolving(draft, _) and draft.asks_to_withdraw(entry)
}

spec fn names(command: Command, entry: Entry) -> Bool {
  match command {
    :drop(label) => entry.label == label
    :withdraw(number) => entry.label == :filed(number)
    :separate(one, other) => entry.record.is_match_of(one, other)
    else => false
  }
}

// After a `:submit`, the mode stays as it was until `conclude`. So if the draft can't be saved, the
// same command can be sent again.
pub fn Dialogue.answer(edit self, take command: Command) -> Action {
  // **Only when someone withdraws it.** A draft asks to withdraw a record only if this command
  // names it, or an earlier one did and that change is still being resolved.
  claim if succeeds and result is :submit(draft) {
    every entry: Entry {
      if draft.asks_to_withdraw(entry) {
        names(old command, entry) or (old self).is_withdrawing(entry)
      }
    }
  }

  claim every entry: Entry {
    if @is_withdrawing(entry) { (old self).is_withdrawing(entry) }
  }

  claim if old command is :cancel { @mode is :idle }

  match take command {
    :sheet(deposit, description) => :say(@open_sheet(deposit, description))
    :write(finding) => :say(reply.ok(@sheet_to_edit().write(finding).text()))
    :drop(label) => @drop(label)
    :review => :say(@review())
    :submit => :submit(@draft() else fail Refusal.no_sheet)
    :cancel => {
      if @draft() is none { fail Refusal.no_sheet }
      @mode = :idle
      :say(reply.ok("Canceled."))
    }
    :separate(one, other) => :submit(@begin(:separation(one, other)))
    :withdraw(number) => :submit(@begin(:withdrawal(number)))
    :sequence => :sequence
    :show(deposit) => :show(deposit)
    :help => :say(reply.ok("Ages are in years before the present.", protocol.help()))
    :quit => :quit
  }
}

// Takes a line that couldn't be read as a command. A SHEET with a slip in it still ends the lines
// of the sheet before it.
pub fn Dialogue.skip(edit self, line: [u8]) {
  claim every entry: Entry { @is_withdrawing(entry) == (old self).is_withdrawing(entry) }

  if protocol.begins_with_sheet(line) { @close_sheet() }
}

// Takes the outcome of a `:submit`, and returns the reply.
pub fn Dialogue.conclude(edit self, take draft: Draft, take outcome: Outcome) -> Text {
  claim every entry: Entry {
    @is_withdrawing(entry) == (old outcome is :conflict(_) and (old draft).asks_to_withdraw(entry))
  }

  match take outcome {
    :accepted(receipt) => {
      @mode = :idle
      acknowledge(receipt)
    }
    :conflict(conflict) => {
      @mode = :resolving(draft, conflict)
      @review()
    }
  }
}

fn Dialogue.draft(self) -> Draft? {
  match @mode {
    :idle => none
    :writing(draft) | :closed(draft) | :resolving(draft, _) => draft
  }
}

fn Dialogue.sheet_to_edit(edit self) -> edit Draft fails Refusal {
  match edit @mode {
    :idle => fail Refusal.no_sheet
    :writing(draft) => draft
    :closed(_) => fail Refusal.sheet_is_open
    :resolving(_, _) => fail Refusal.in_resolution
  }
}

// A connection prepares one change at a time.
fn Dialogue.begin(self, take subject: Subject) -> Draft {
  match @mode {
    :idle => Draft(subject)
    :writing(_) | :closed(_) => fail Refusal.sheet_is_open
    :resolving(_, _) => fail Refusal.in_resolution
  }
}

fn Dialogue.open_sheet(edit self, deposit: Deposit, description: Description?) -> Text {
  @close_sheet()
  var draft = @begin(:sheet(deposit))
  if description is some(words) { _ = draft.write(:description(words)) }
  opened = reply.ok("The sheet for {deposit} is open.", pending(draft))
  @mode = :writing(draft)
  opened
}

fn Dialogue.close_sheet(edit self) {
  if @mode is :writing(open) { @mode = :closed(open) }
}

// In resolution mode, this submits the draft again without what was dropped.
fn Dialogue.drop(edit self, label: Label) -> Action {
  :resolving(draft, conflict) =
    @mode else return :say(reply.ok("Dropped {@sheet_to_edit().drop(label).text()}"))

  entry =
    conflict.entries.first_where(it => it.label == label) else fail Refusal.not_in_conflict(label)
  var revised = copy draft
  revised.give_up(entry)
  :submit(revised)
}

fn Dialogue.review(self) -> Text {
  match @mode {
    :idle => fail Refusal.no_sheet
    :writing(draft) | :closed(draft) => reply.ok("SUBMIT or CANCEL this.", pending(draft))
    :resolving(draft, conflict) => reply.conflict(
      "{problem(conflict.kind)} DROP one of these, or CANCEL.",
      withdrawals(draft) + conflict.entries.map(entry => entry.text()),
    )
  }
}

fn problem(kind: conflicts.Kind) -> Text {
  match kind {
    :order(deposit) => "{deposit} would be older than itself."
    :ages(younger, at_least, older, at_most) => {
      minimum = "{younger} would be at least {at_least.with_commas()} years old"
      maximum = "at most {at_most.with_commas()}"
      if younger == older { return "{minimum}, and {maximum}." }
      "{minimum}, but is no older than {older}, which is {maximum}."
    }
    :repeated_sample(code) => "Sample {code} would be recorded in two different ways."
    :still_matched(one, other) => "Other matches would still join {one} and {other}."
  }
}

fn pending(draft: Draft) -> List<Text> { draft.lines.map(line => line.text()) }

fn withdrawals(draft: Draft) -> List<Text> {
  draft.withdrawals.map(entry => "To be withdrawn once this is resolved: {entry.text()}")
}

fn acknowledge(receipt: Receipt) -> Text {
  changes = receipt.filed.map(entry => entry.text())
    + receipt.withdrawn.map(entry => "Withdrawn: {entry.text()}")
  remarks = receipt.kept.map(entry => "Kept, since nothing contradicts it now: {entry.text()}")
    + receipt.unchanged.map(entry => "Already recorded: {entry.text()}")
  reply.ok(if changes.is_empty() { "Nothing changed." } else { "Accepted." }, changes + remarks)
}
