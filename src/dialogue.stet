// The modes of one connection's dialogue. Nothing here waits or saves: a command turns into an
// Action, which talk.stet carries out.
import ./conflicts { Conflict }
import ./drafts { Draft, Outcome, Receipt, Subject }
import ./protocol { Command }
import ./records { Deposit, Description, Entry, Label }
import ./refusal { Refusal }
import ./reply

type Mode =
  | idle
  | writing(Draft)
  // A second SHEET was refused. The lines that follow it were meant for another deposit, so this
  // sheet takes no more.
  | closed(Draft)
  | resolving(Draft, Conflict)
  // REVIEW found that the conflict was gone, so there's nothing for a DROP to answer.
  | cleared(Draft)

pub type Action = say(Text) | submit(Draft) | recheck(Draft) | sequence | show(Deposit) | quit

pub type Dialogue { mode: Mode = :idle }

pub fn Dialogue.new() -> Dialogue {
  claim result.mode is :idle

  Dialogue {}
}

spec fn Dialogue.is_withdrawing(self, entry: Entry) -> Bool {
  @mode is :writing(draft) | :closed(draft) | :resolving(draft, _) | :cleared(draft)
    and draft.asks_to_withdraw(entry)
}

spec fn names(command: Command, entry: Entry) -> Bool {
  match command {
    :drop(label) => entry.label == label
    :withdraw(number) => entry.label == :filed(number)
    :separate(one, other) => entry.record.is_match_of(one, other)
    else => false
  }
}

// After a `:submit`, the mode stays as it was until `conclude`. So if the draft can't be saved, the
// same command can be sent again.
pub fn Dialogue.answer(edit self, take command: Command) -> Action {
  // **Only when someone withdraws it.** A draft asks to withdraw a record only if this command
  // names it, or an earlier one did and that change is still being resolved.
  claim if succeeds and result is :submit(draft) {
    every entry: Entry {
      if draft.asks_to_withdraw(entry) {
        names(old command, entry) or (old self).is_withdrawing(entry)
      }
    }
  }

  claim every entry: Entry {
    if @is_withdrawing(entry) { (old self).is_withdrawing(entry) }
  }

  claim if old command is :cancel { @mode is :idle }

  // **REVIEW never saves,** and checks just the draft that SUBMIT would hand in.
  claim if succeeds and old command is :review { result is :say(_) | :recheck(_) }
  claim if succeeds and result is :recheck(draft) { @draft() == draft }

  // **DROP answers the conflict that was last shown,** and none once that's gone.
  claim if succeeds and old command is :drop(label) and result is :submit(_) {
    old @mode is :resolving(_, shown) and any entry in shown.entries { entry.label == label }
  }

  match take command {
    :sheet(deposit, description) => :say(@open_sheet(deposit, description))
    :write(finding) => :say(reply.ok(@sheet_to_edit().write(finding).text()))
    :drop(label) => @drop(label)
    :review => @review()
    :submit => :submit(@draft() else fail Refusal.no_sheet)
    :cancel => {
      if @draft() is none { fail Refusal.no_sheet }
      @mode = :idle
      :say(reply.ok("Canceled."))
    }
    :separate(one, other) => :submit(@begin(:separation(one, other)))
    :withdraw(number) => :submit(@begin(:withdrawal(number)))
    :sequence => :sequence
    :show(deposit) => :show(deposit)
    :help => :say(reply.ok("Ages are in years before the present.", protocol.help()))
    :quit => :quit
  }
}

// Takes a line that couldn't be read as a command. A SHEET with a slip in it still ends the lines
// of the sheet before it.
pub fn Dialogue.skip(edit self, line: [u8]) {
  claim every entry: Entry { @is_withdrawing(entry) == (old self).is_withdrawing(entry) }

  if protocol.begins_with_sheet(line) { @close_sheet() }
}

// Takes the outcome of a `:submit`, and returns the reply.
pub fn Dialogue.conclude(edit self, take draft: Draft, take outcome: Outcome) -> Text {
  claim every entry: Entry {
    @is_withdrawing(entry) == (old outcome is :conflict(_) and (old draft).asks_to_withdraw(entry))
  }

  match take outcome {
    :accepted(receipt) => {
      @mode = :idle
      acknowledge(receipt)
    }
    :conflict(conflict) => @show_conflict(draft, conflict)
  }
}

// Takes what a `:recheck` found, and returns the reply.
pub fn Dialogue.conclude_review(edit self, take draft: Draft, take found: Conflict?) -> Text {
  claim @mode
    == if old found is some(conflict) {
      Mode.resolving(old draft, conflict)
    } else {
      Mode.cleared(old draft)
    }

  if take found is some(conflict) { return @show_conflict(draft, conflict) }
  gone = reply.ok("The conflict is gone. SUBMIT or CANCEL this.", pending(draft))
  @mode = :cleared(draft)
  gone
}

fn Dialogue.show_conflict(edit self, take draft: Draft, take conflict: Conflict) -> Text {
  shown = reply.conflict(
    "{problem(conflict.kind)} DROP one of these, or CANCEL.",
    withdrawals(draft) + conflict.entries.map(entry => entry.text()),
  )
  @mode = :resolving(draft, conflict)
  shown
}

fn Dialogue.draft(self) -> Draft? {
  match @mode {
    :idle => none
    :writing(draft) | :closed(draft) | :resolving(draft, _) | :cleared(draft) => draft
  }
}

fn Dialogue.sheet_to_edit(edit self) -> edit Draft fails Refusal {
  match edit @mode {
    :idle => fail Refusal.no_sheet
    :writing(draft) => draft
    :closed(_) => fail Refusal.sheet_is_open
    :resolving(_, _) => fail Refusal.in_resolution
    :cleared(_) => fail Refusal.conflict_is_gone
  }
}

// A connection prepares one change at a time.
fn Dialogue.begin(self, take subject: Subject) -> Draft {
  match @mode {
    :idle => Draft(subject)
    :writing(_) | :closed(_) => fail Refusal.sheet_is_open
    :resolving(_, _) => fail Refusal.in_resolution
    :cleared(_) => fail Refusal.conflict_is_gone
  }
}

fn Dialogue.open_sheet(edit self, deposit: Deposit, description: Description?) -> Text {
  @close_sheet()
  var draft = @begin(:sheet(deposit))
  if description is some(words) { _ = draft.write(:description(words)) }
  opened = reply.ok("The sheet for {deposit} is open.", pending(draft))
  @mode = :writing(draft)
  opened
}

fn Dialogue.close_sheet(edit self) {
  if @mode is :writing(open) { @mode = :closed(open) }
}

// In resolution mode, this submits the draft again without what was dropped.
fn Dialogue.drop(edit self, label: Label) -> Action {
  :resolving(draft, conflict) =
    @mode else return :say(reply.ok("Dropped {@sheet_to_edit().drop(label).text()}"))

  entry =
    conflict.entries.first_where(it => it.label == label) else fail Refusal.not_in_conflict(label)
  var revised = copy draft
  revised.give_up(entry)
  :submit(revised)
}

// Others may have changed the records since a conflict was shown.
fn Dialogue.review(self) -> Action {
  match @mode {
    :idle => fail Refusal.no_sheet
    :writing(draft) | :closed(draft) => :say(reply.ok("SUBMIT or CANCEL this.", pending(draft)))
    :resolving(draft, _) | :cleared(draft) => :recheck(draft)
  }
}

fn problem(kind: conflicts.Kind) -> Text {
  match kind {
    :order(deposit) => "{deposit} would be older than itself."
    :ages(younger, at_least, older, at_most) => {
      minimum = "{younger} would be at least {at_least.with_commas()} years old"
      maximum = "at most {at_most.with_commas()}"
      if younger == older { return "{minimum}, and {maximum}." }
      "{minimum}, but is no older than {older}, which is {maximum}."
    }
    :repeated_sample(code) => "Sample {code} would be recorded in two different ways."
    :still_matched(one, other) => "Other matches would still join {one} and {other}."
  }
}

fn pending(draft: Draft) -> List<Text> { draft.lines.map(line => line.text()) }

fn withdrawals(draft: Draft) -> List<Text> {
  draft.withdrawals.map(entry => "To be withdrawn once this is resolved: {entry.text()}")
}

fn acknowledge(receipt: Receipt) -> Text {
  changes = receipt.filed.map(entry => entry.text())
    + receipt.withdrawn.map(entry => "Withdrawn: {entry.text()}")
  remarks = receipt.kept.map(entry => "Kept, since nothing contradicts it now: {entry.text()}")
    + receipt.unchanged.map(entry => "Already recorded: {entry.text()}")
  reply.ok(if changes.is_empty() { "Nothing changed." } else { "Accepted." }, changes + remarks)
}
