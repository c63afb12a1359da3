// Words the replies to SEQUENCE and SHOW.
import ./records { Deposit, Entry }
import ./refusal { Refusal }
import ./reply
import ./sequence { Sequence }
import ./site { Site }
import ./state { State }

pub fn accepted_sequence(state: State) -> Sequence {
  Sequence.of(Site.of(state.standing())) else panic("the store refuses contradictory records")
}

// One deposit's part of the reply to SEQUENCE.
pub fn in_sequence(sequence: Sequence, deposit: Size) -> Text {
  details = sequence.site.sheet(deposit).map(entry => entry.text())
  reply.body(["{sequence.places[deposit]}. {heading(sequence, deposit)}"] + indented(details))
}

pub fn end_of_sequence(sequence: Sequence) -> Text {
  oldest_first = sequence.oldest_first
  youngest = oldest_first.last() else return reply.ok("Nothing is recorded yet.")
  reply.ok("{sequence.places[youngest].with_noun("deposit", "deposits")}, oldest first.")
}

pub fn show(state: State, name: Deposit) -> Text {
  sequence = accepted_sequence(state)
  site = sequence.site
  withdrawn = state.withdrawn_from(name).map(entry => "Withdrawn: {entry.text()}")
  deposit = site.number_of(name) else {
    if withdrawn.is_empty() { fail Refusal.no_such_deposit(name) }
    return reply.ok("{name} is no longer in the sequence.", withdrawn)
  }

  elsewhere =
    site.entries.filter(entry => entry.record.finding is :relationship(_, other) and other == name)
  lines = site.sheet(deposit).map(entry => entry.text())
    + elsewhere.map(entry => "On another sheet: {entry.text()}")
    + same_as(sequence, deposit)
    + withdrawn
  reply.ok(heading(sequence, deposit), lines)
}

fn heading(sequence: Sequence, deposit: Size) -> Text {
  remark = if sequence.site.has_sheet(deposit) { "" } else { " (no sheet yet)" }
  "{sequence.site.deposits[deposit]}{remark}"
}

fn same_as(sequence: Sequence, deposit: Size) -> List<Text> {
  sequence.oldest_first
    .filter(other => other != deposit and sequence.places[other] == sequence.places[deposit])
    .map(other => "The same deposit as {sequence.site.deposits[other]}")
}

fn indented(lines: [Text]) -> List<Text> { lines.map(line => "    {line}") }
