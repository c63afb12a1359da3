// Words the replies to SEQUENCE and SHOW.
import ./ages { Age, Side }
import ./chains
import ./conclusions
import ./records { AgeRange, Deposit, Entry, in_years, Years }
import ./refusal { Refusal }
import ./reply
import ./sequence { Sequence }
import ./site { Site }
import ./state { State }

// In SEQUENCE, a longer explanation ends by naming the deposit where it goes on. Otherwise the
// reply would grow with the square of the number of layers.
const max_links_in_sequence = 5

// One deposit's part of the reply to SEQUENCE.
pub fn in_sequence(sequence: Sequence, deposit: Size) -> Text {
  details = sequence.site.sheet(deposit).map(entry => entry.text())
    + explanations(sequence, deposit, max_links_in_sequence)
  reply.body(["{sequence.places[deposit]}. {heading(sequence, deposit)}"] + indented(details))
}

pub fn end_of_sequence(sequence: Sequence) -> Text {
  oldest_first = sequence.oldest_first
  youngest = oldest_first.last() else return reply.ok("Nothing is recorded yet.")
  count = sequence.places[youngest].with_noun("deposit", "deposits")
  reply.ok("{count}, oldest first. Where no record decides, either order is possible.")
}

pub fn show(state: State, name: Deposit) -> Text {
  sequence = conclusions.accepted_sequence(state)
  site = sequence.site
  withdrawn = withdrawals(state, name)
  deposit = site.number_of(name) else {
    if withdrawn.is_empty() { fail Refusal.no_such_deposit(name) }
    return reply.ok("{name} is no longer in the sequence.", withdrawn)
  }

  elsewhere = site.entries.filter(entry => entry.record.points_to(name))
  lines = site.sheet(deposit).map(entry => entry.text())
    + elsewhere.map(entry => "On another sheet: {entry.text()}")
    + same_as(sequence, deposit)
    + explanations(sequence, deposit, site.links.size)
    + withdrawn
  reply.ok(heading(sequence, deposit), lines)
}

fn withdrawals(state: State, name: Deposit) -> List<Text> {
  withdrawn = state.withdrawn()
  own = withdrawn.filter(entry => entry.record.deposit == name)
  elsewhere = withdrawn.filter(entry => entry.record.points_to(name))
  own.map(entry => "Withdrawn: {entry.text()}")
    + elsewhere.map(entry => "Withdrawn, on another sheet: {entry.text()}")
}

fn heading(sequence: Sequence, deposit: Size) -> Text {
  remark = if sequence.site.has_sheet(deposit) { "" } else { " (no sheet yet)" }
  "{sequence.site.deposits[deposit]}{remark}: {ages_of(sequence, deposit)}"
}

fn ages_of(sequence: Sequence, deposit: Size) -> Text {
  start = limits_on(sequence, deposit, :start)
  end = limits_on(sequence, deposit, :end)
  if start == end { in_words(start) } else { "start {in_words(start)}, end {in_words(end)}" }
}

fn limits_on(sequence: Sequence, deposit: Size, age: Age) -> (Years?, Years?) {
  (sequence.limit(deposit, :at_least, age)?.years, sequence.limit(deposit, :at_most, age)?.years)
}

fn in_words(limits: (Years?, Years?)) -> Text {
  match limits {
    (some(low), some(high)) => "{AgeRange { youngest: low, oldest: high }.text()} old"
    (some(low), none) => "at least {in_years(low)} old"
    (none, some(high)) => "at most {in_years(high)} old"
    (none, none) => "age unknown"
  }
}

// The limits that are explained, in order.
table Topic     | side: Side | is_whole: Bool | phrase: Str {
  end_minimum   | :at_least  | true           | "At least"
  start_maximum | :at_most   | true           | "At most"
  start_minimum | :at_least  | false          | "Start at least"
  end_maximum   | :at_most   | false          | "End at most"
}

fn explanations(sequence: Sequence, deposit: Size, max_links: Size) -> List<Text> {
  Topic.all.flat_map(topic => explain(sequence, deposit, topic, max_links))
}

// A limit from the deposit's own sample needs no explaining, since that's on its sheet.
fn explain(sequence: Sequence, deposit: Size, topic: Topic, max_links: Size) -> List<Text> {
  reasons = sequence.reasons(deposit, topic.side, topic.is_whole, max_links) else return []
  if reasons.relationships.is_empty() { return [] }

  var lines = reasons.relationships.map(entry => entry.text())
  if reasons.is_cut_short {
    lines.push("then as explained for {sequence.site.deposits[reasons.reached]}")
  }

  lines.push(reasons.sample.text())
  ["{topic.phrase} {in_years(reasons.years)} old, because:"] + indented(lines)
}

fn same_as(sequence: Sequence, deposit: Size) -> List<Text> {
  sequence.oldest_first
    .filter(other => other != deposit and sequence.places[other] == sequence.places[deposit])
    .map(other => "The same deposit as {sequence.site.deposits[other]}")
}

fn indented(lines: [Text]) -> List<Text> { lines.map(line => "    {line}") }
