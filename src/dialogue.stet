// The modes of one connection's dialogue. Nothing here waits or saves: a command turns into an
// Action, which talk.stet carries out.
import ./drafts { Draft, Outcome, Receipt }
import ./protocol { Command }
import ./records { Deposit, Description }
import ./refusal { Refusal }
import ./reply

type Mode =
  | idle
  | writing(Draft)
  // A second SHEET was refused. The lines that follow it were meant for another deposit, so this
  // sheet takes no more.
  | closed(Draft)

pub type Action = say(Text) | submit(Draft) | show(Deposit) | quit

pub type Dialogue { mode: Mode = :idle }

pub fn Dialogue.new() -> Dialogue { Dialogue {} }

// After a `:submit`, the mode stays as it was until `conclude`. So if the draft can't be saved, the
// same command can be sent again.
pub fn Dialogue.answer(edit self, take command: Command) -> Action {
  match take command {
    :sheet(deposit, description) => :say(@open_sheet(deposit, description))
    :write(finding) => :say(reply.ok(@sheet_to_edit().write(finding).text()))
    :drop(label) => :say(reply.ok("Dropped {@sheet_to_edit().drop(label).text()}"))
    :review => :say(review(@draft() else fail Refusal.no_sheet))
    :submit => :submit(@draft() else fail Refusal.no_sheet)
    :cancel => {
      if @draft() is none { fail Refusal.no_sheet }
      @mode = :idle
      :say(reply.ok("Canceled."))
    }
    :show(deposit) => :show(deposit)
    :help => :say(reply.ok("Ages are in years before the present.", protocol.help()))
    :quit => :quit
  }
}

// Takes the outcome of a `:submit`, and returns the reply.
pub fn Dialogue.conclude(edit self, outcome: Outcome) -> Text {
  match outcome {
    :accepted(receipt) => {
      @mode = :idle
      acknowledge(receipt)
    }
    :contradictory => reply.refused("This would make a deposit older than itself.")
  }
}

fn Dialogue.draft(self) -> Draft? {
  match @mode {
    :idle => none
    :writing(draft) | :closed(draft) => draft
  }
}

fn Dialogue.sheet_to_edit(edit self) -> edit Draft fails Refusal {
  match edit @mode {
    :idle => fail Refusal.no_sheet
    :writing(draft) => draft
    :closed(_) => fail Refusal.sheet_is_open
  }
}

fn Dialogue.open_sheet(edit self, deposit: Deposit, description: Description?) -> Text {
  if @draft() is some(draft) {
    @mode = :closed(draft)
    fail Refusal.sheet_is_open
  }

  var draft = Draft(:sheet(deposit))
  if description is some(words) { _ = draft.write(:description(words)) }
  opened = reply.ok("The sheet for {deposit} is open.", pending(draft))
  @mode = :writing(draft)
  opened
}

fn pending(draft: Draft) -> List<Text> { draft.lines.map(line => line.text()) }

fn review(draft: Draft) -> Text { reply.ok("SUBMIT or CANCEL this.", pending(draft)) }

fn acknowledge(receipt: Receipt) -> Text {
  lines = receipt.filed.map(entry => entry.text())
    + receipt.unchanged.map(entry => "Already recorded: {entry.text()}")
  reply.ok(if receipt.filed.is_empty() { "Nothing changed." } else { "Accepted." }, lines)
}
