// The modes of one connection's dialogue. Nothing here waits or saves: a command turns into an
// Action, which talk.stet carries out.
import ./changes { Outcome, Receipt }
import ./conflicts { Conflict }
import ./drafts { Draft }
import ./protocol { Command }
import ./records { Deposit, Description, Entry, in_years, Label }
import ./refusal { Refusal }
import ./reply
import ./subjects { Subject }

type Mode =
  | idle
  | writing(Draft)
  // After BATCH, a line was refused. The sheet still takes lines, but will be skipped.
  | spoiled(Draft)
  // A second SHEET was refused. The lines that follow it were meant for another deposit, so this
  // sheet takes no more. After BATCH, it will be skipped too.
  | closed(Draft)
  | resolving(Draft, Conflict)
  // REVIEW found that the conflict was gone, so there's nothing for a DROP to answer.
  | cleared(Draft)

pub type Action = say(Text) | submit(Draft) | recheck(Draft) | sequence | show(Deposit) | quit(Text)

// After BATCH, the lines come from a file, which can't answer a refusal or a conflict.
pub type Dialogue { mode: Mode = :idle, is_batch: Bool = false }

pub fn Dialogue.new() -> Dialogue {
  claim result.mode is :idle and not result.is_batch

  Dialogue {}
}

spec fn Dialogue.is_withdrawing(self, entry: Entry) -> Bool {
  @mode is :writing(draft)
      | :spoiled(draft)
      | :closed(draft)
      | :resolving(draft, _)
      | :cleared(draft)
    and draft.asks_to_withdraw(entry)
}

spec fn Dialogue.is_spoiled(self) -> Bool { @is_batch and @mode is :spoiled(_) | :closed(_) }

spec fn names(command: Command, entry: Entry) -> Bool {
  match command {
    :drop(label) => entry.label == label
    :withdraw(number) => entry.label == :filed(number)
    :separate(one, other) => entry.record.is_match_of(one, other)
    :rename(from, _) => entry.record.mentions(from)
    else => false
  }
}

// After a `:submit`, the mode stays as it was until `conclude`. So if the draft can't be saved, the
// same command can be sent again. After BATCH, though, SUBMIT ends the sheet at once.
pub fn Dialogue.answer(edit self, take command: Command) -> Action {
  // **Only when someone withdraws it.** A draft asks to withdraw a record only if this command
  // names it, or an earlier one did and that change is still being resolved.
  claim if succeeds and result is :submit(draft) {
    every entry: Entry {
      if draft.asks_to_withdraw(entry) {
        names(old command, entry) or (old self).is_withdrawing(entry)
      }
    }
  }

  claim every entry: Entry {
    if @is_withdrawing(entry) { (old self).is_withdrawing(entry) }
  }

  claim if old command is :cancel { @mode is :idle }

  // **REVIEW never saves,** and checks just the draft that SUBMIT would hand in.
  claim if succeeds and old command is :review { result is :say(_) | :recheck(_) }
  claim if succeeds and result is :recheck(draft) {
    old @mode is :resolving(open, _) | :cleared(open) and open == draft
  }

  // **DROP answers the conflict that was last shown,** and none once that's gone.
  claim if succeeds and old command is :drop(label) and result is :submit(_) {
    old @mode is :resolving(_, shown) and any entry in shown.entries { entry.label == label }
  }

  // **BATCH lasts,** and begins only with nothing open.
  claim @is_batch == (old @is_batch or (old command is :batch and old @mode is :idle))

  // **A spoiled sheet saves nothing,** and stays spoiled until it ends.
  claim if (old self).is_spoiled() {
    (fails or result is not :submit(_)) and (@is_spoiled() or old command is :submit | :cancel)
  }

  // **The next sheet begins clean,** and one that isn't spoiled is handed in whole.
  claim if @is_batch and old command is :submit { @mode is :idle }
  claim if old command is :submit and old @mode is :writing(sheet) {
    succeeds and result == :submit(sheet)
  }

  match take command {
    :sheet(deposit, description) => :say(@open_sheet(deposit, description))
    :write(finding) => :say(reply.ok(@sheet_to_edit().write(finding).text()))
    :drop(label) => @drop(label)
    :review => @review()
    :submit => :submit(@hand_in())
    :cancel => {
      if @draft() is none { fail Refusal.no_sheet }
      @mode = :idle
      :say(reply.ok("Canceled."))
    }
    :separate(one, other) => :submit(@begin(:separation(one, other)))
    :withdraw(number) => :submit(@begin(:withdrawal(number)))
    :rename(from, to) => :submit(@begin(:renaming(from, to)))
    :sequence => :sequence
    :show(deposit) => :show(deposit)
    :batch => {
      @check_idle()
      @is_batch = true
      :say(reply.ok("Each sheet is now saved whole or skipped."))
    }
    :help => :say(reply.ok("Ages are in years before the present.", protocol.help()))
    :quit => :quit(@unsaved_sheet() else reply.bye("Goodbye."))
  }
}

// Takes the reason why a line was refused, and returns the reply.
pub fn Dialogue.refuse(edit self, reason: Refusal) -> Text {
  claim every entry: Entry { @is_withdrawing(entry) == (old self).is_withdrawing(entry) }

  // **Any ERR spoils the open sheet,** after BATCH.
  claim if old @is_batch and old @mode is :writing(_) { @is_spoiled() } else { self == old self }

  if @is_batch and @mode is :writing(open) { @mode = :spoiled(open) }
  reply.refused(reason.explain())
}

// Takes a line that couldn't be read as a command. A SHEET with a slip in it still ends the lines
// of the sheet before it.
pub fn Dialogue.note_unread_line(edit self, line: [u8]) {
  claim every entry: Entry { @is_withdrawing(entry) == (old self).is_withdrawing(entry) }
  claim @is_batch == old @is_batch and if (old self).is_spoiled() { @is_spoiled() }

  if protocol.begins_with_sheet(line) { @close_sheet() }
}

// Takes the outcome of a `:submit`, and returns the reply.
pub fn Dialogue.conclude(edit self, take draft: Draft, take outcome: Outcome) -> Text {
  claim every entry: Entry {
    @is_withdrawing(entry)
      == (not @is_batch
        and old draft.subject is not :renaming(_, _)
        and old outcome is :conflict(_)
        and (old draft).asks_to_withdraw(entry))
  }

  // **No resolution mode** after BATCH, or for a renaming.
  claim @is_batch == old @is_batch
    and if @is_batch or old draft.subject is :renaming(_, _) { @mode is :idle }

  match take outcome {
    :accepted(receipt) => {
      @mode = :idle
      acknowledge(receipt)
    }
    :conflict(conflict) if @is_batch or not draft.subject.has_resolution() => {
      @mode = :idle
      describe(draft, conflict, "Nothing was saved.")
    }
    :conflict(conflict) => @show_conflict(draft, conflict)
  }
}

// Takes what a `:recheck` found, and returns the reply.
pub fn Dialogue.conclude_review(edit self, take draft: Draft, take found: Conflict?) -> Text {
  claim @mode
    == if old found is some(conflict) {
      Mode.resolving(old draft, conflict)
    } else {
      Mode.cleared(old draft)
    }

  if take found is some(conflict) { return @show_conflict(draft, conflict) }
  gone = reply.ok("The conflict is gone. SUBMIT or CANCEL this.", pending(draft))
  @mode = :cleared(draft)
  gone
}

fn Dialogue.show_conflict(edit self, take draft: Draft, take conflict: Conflict) -> Text {
  shown = describe(draft, conflict, "DROP one of these, or CANCEL.")
  @mode = :resolving(draft, conflict)
  shown
}

fn Dialogue.draft(self) -> Draft? {
  match @mode {
    :idle => none
    :writing(draft) | :spoiled(draft) | :closed(draft) | :resolving(draft, _) | :cleared(draft) =>
      draft
  }
}

fn Dialogue.sheet_to_edit(edit self) -> edit Draft fails Refusal {
  match edit @mode {
    :idle => fail Refusal.no_sheet
    :writing(draft) | :spoiled(draft) => draft
    :closed(_) => fail Refusal.sheet_is_open
    :resolving(_, _) => fail Refusal.in_resolution
    :cleared(_) => fail Refusal.conflict_is_gone
  }
}

fn Dialogue.hand_in(edit self) -> Draft {
  draft = @draft() else fail Refusal.no_sheet
  if not @is_batch { return draft }
  ended = replace(edit @mode, :idle)
  if ended is :spoiled(_) | :closed(_) { fail Refusal.sheet_was_skipped(draft.deposit()) }
  draft
}

fn Dialogue.begin(self, take subject: Subject) -> Draft {
  @check_idle()
  Draft(subject)
}

// A connection prepares one change at a time.
fn Dialogue.check_idle(self) {
  match @mode {
    :idle => {}
    :writing(_) | :spoiled(_) | :closed(_) => fail Refusal.sheet_is_open
    :resolving(_, _) => fail Refusal.in_resolution
    :cleared(_) => fail Refusal.conflict_is_gone
  }
}

fn Dialogue.open_sheet(edit self, deposit: Deposit, description: Description?) -> Text {
  @close_sheet()
  var draft = @begin(:sheet(deposit))
  if description is some(words) { _ = draft.write(:description(words)) }
  opened = reply.ok("The sheet for {deposit} is open.", pending(draft))
  @mode = :writing(draft)
  opened
}

fn Dialogue.close_sheet(edit self) {
  if @mode is :writing(open) | :spoiled(open) { @mode = :closed(open) }
}

// In resolution mode, this submits the draft again without what was dropped.
fn Dialogue.drop(edit self, label: Label) -> Action {
  :resolving(draft, conflict) =
    @mode else return :say(reply.ok("Dropped {@sheet_to_edit().drop(label).text()}"))

  entry =
    conflict.entries.first_where(it => it.label == label) else fail Refusal.not_in_conflict(label)
  var revised = copy draft
  revised.give_up(entry)
  :submit(revised)
}

// Others may have changed the records since a conflict was shown.
fn Dialogue.review(self) -> Action {
  match @mode {
    :idle => fail Refusal.no_sheet
    :writing(draft) | :spoiled(draft) | :closed(draft) =>
      :say(reply.ok("SUBMIT or CANCEL this.", pending(draft)))
    :resolving(draft, _) | :cleared(draft) => :recheck(draft)
  }
}

// The last reply to a file that ends with a sheet open.
pub fn Dialogue.unsaved_sheet(self) -> Text? {
  claim (result is not none) == (@is_batch and @mode is not :idle)

  if not @is_batch { return none }
  reply.bye("The sheet for {(try @draft()).deposit()} wasn't saved.")
}

fn describe(draft: Draft, conflict: Conflict, last_sentence: Str) -> Text {
  reply.conflict(
    "{problem(conflict.kind)} {last_sentence}",
    withdrawals(draft) + conflict.entries.map(entry => entry.text()),
  )
}

fn problem(kind: conflicts.Kind) -> Text {
  match kind {
    :order(deposit) => "{deposit} would be older than itself."
    :ages(younger, at_least, older, at_most) => {
      minimum = "{younger} would be at least {in_years(at_least)} old"
      maximum = "at most {at_most.with_commas()}"
      if younger == older { return "{minimum}, and {maximum}." }
      "{minimum}, but is no older than {older}, which is {maximum}."
    }
    :repeated_sample(code) => "Sample {code} would be recorded in two different ways."
    :still_matched(one, other) => "Other matches would still join {one} and {other}."
  }
}

fn pending(draft: Draft) -> List<Text> { draft.lines.map(line => line.text()) }

fn withdrawals(draft: Draft) -> List<Text> {
  draft.withdrawals.map(entry => "To be withdrawn once this is resolved: {entry.text()}")
}

fn acknowledge(receipt: Receipt) -> Text {
  changes = receipt.filed.map(entry => entry.text())
    + receipt.withdrawn.map(entry => "Withdrawn: {entry.text()}")
  remarks = receipt.kept.map(entry => "Kept, since nothing contradicts it now: {entry.text()}")
    + receipt.unchanged.map(entry => "Already recorded: {entry.text()}")
    + receipt.not_restored.map(entry => "Withdrawn earlier, and not restored: {entry.text()}")
  reply.ok(if changes.is_empty() { "Nothing changed." } else { "Accepted." }, changes + remarks)
}
