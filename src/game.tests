// Three excavators take turns at random, a command at a time, and each reply is compared with the
// model. A game knows the server only by the lines that it sends and receives.
import random
import ./model { Fact, Kind, names, Problem, Says }
import ./reading

pub const excavators = 3

// Only this one ever sends BATCH, so that the others go on resolving conflicts.
const loader = 2

// Lines that are refused while a sheet is open.
const slips: List<Str> = [
  "SHET A/0", "ABOVE", "DROP +0", "SHOW Z/9", "WITHDRAW #1", "RENAME A/0 A/3", "BATCH",
]

type Subject = sheet(Int) | separation(Int, Int) | withdrawal(Text) | renaming(Int, Int)

// What one excavator has in hand. `shown` is the conflict that a DROP would answer, if any.
data Change {
  subject: Subject,
  lines: List<Fact> = [],
  lines_written: Int = 0,
  given_up: List<Fact> = [],
  shown: List<Fact> = [],
  has_met_conflict: Bool = false,
  is_batch: Bool = false,
  has_slip: Bool = false,
}

pub type Game {
  rng: random.Rng,
  changes: List<Change?> = List.filled(excavators, none),
  has_sent_batch: Bool = false,
  filed: List<Fact> = [],
  facts: List<Fact> = [],  // those that stand
}

pub fn Game.new(seed: u64) -> Game { Game { rng: random.new(seed) } }

// `say` sends a line on one excavator's connection, and returns the reply.
pub fn Game.play(edit self, turns: Int, say: fn(Int, Str) -> Text) {
  if @filed.is_empty() and @rng.below(4) == 0 { @dig_deep(line => trimmed(say(0, line))) }
  for _ in 0..turns {
    who = @rng.below(excavators)
    if not @take_turn(who, line => trimmed(say(who, line))) { continue }
    deposit = @rng.below(names.size)
    withdrawn = @filed.filter(fact => not @facts.has(fact))
    reading.check_show(trimmed(say(who, "SHOW {names[deposit]}")), deposit, @facts, withdrawn)
    if @rng.below(4) == 0 {
      reading.check_sequence(trimmed(say(who, "SEQUENCE")), @facts)
    }
  }

  reading.check_sequence(trimmed(say(0, "SEQUENCE")), @facts)
}

// What wasn't accepted is lost with its connection.
pub fn Game.disconnect(edit self) {
  @changes = List.filled(excavators, none)
  @has_sent_batch = false
}

fn trimmed(reply: Str) -> List<Text> { reply.lines().map(line => Text(line.trim())) }

// Stacks all the deposits and dates one end, since chance seldom makes an explanation that long.
// The samples there all tie.
fn Game.dig_deep(edit self, say: fn(Str) -> List<Text>) {
  var stack = List.filled_by(names.size - 1, i => {
    (Int(i), if @rng.below(3) == 0 { Says.same_as(i + 1) } else { Says.younger_than(i + 1, false) })
  })

  first_dated = @rng.below(2) * (names.size - 2)
  for code in 0..=@rng.below(4) {
    stack.push((first_dated + @rng.below(2), :dated(code, 4, 5, @any_kind())))
  }

  for (deposit, says) in stack {
    _ = say("SHEET {names[deposit]}")
    _ = say(command(says))
    change = Change { subject: :sheet(deposit), lines: [Fact { label: "+1", deposit, says }] }
    expect @submit(change, say("SUBMIT")) is none
  }
}

// Returns true if the excavator has nothing in hand afterward.
fn Game.take_turn(edit self, who: Int, say: fn(Str) -> List<Text>) -> Bool {
  if who == loader and @changes[who] is none and @rng.below(4) == 0 {
    expect say("BATCH") == ["OK Each sheet is now saved whole or skipped."]
    @has_sent_batch = true
  }

  next = match @changes[who] {
    none => @begin(who == loader and @has_sent_batch, say)
    some(change) if not change.has_met_conflict => @fill_in(change, say)
    some(change) => @resolve(change, say)
  }

  @changes[who] = next
  @changes[who] is none
}

fn Game.begin(edit self, is_batch: Bool, say: fn(Str) -> List<Text>) -> Change? {
  one = @rng.below(names.size)
  match @rng.below(10) {
    0 => {
      label = "#{@rng.below(@filed.size + 2)}"
      @submit(Change { subject: :withdrawal(label), is_batch }, say("WITHDRAW {label}"))
    }
    1 | 2 => {
      joined = List
        .filled_by(names.size, i => Int(i))
        .filter(i => i != one and model.matches_apart(@facts, one, i) is not none)
      other = @rng.choice(joined) else (one + 1) % names.size
      @submit(
        Change { subject: :separation(one, other), is_batch },
        say("SEPARATE {names[one]} {names[other]}"),
      )
    }
    3 => {
      line = Fact { label: "+1", deposit: one, says: :described("Sand") }
      expect say("SHEET {names[one]} Sand")
        == [line.text(), "OK The sheet for {names[one]} is open."]
      Change { subject: :sheet(one), lines: [line], lines_written: 1, is_batch }
    }
    4 | 5 => {
      @rename(one, say)
      none
    }
    else => {
      expect say("SHEET {names[one]}") == ["OK The sheet for {names[one]} is open."]
      Change { subject: :sheet(one), is_batch }
    }
  }
}

fn Game.rename(edit self, from: Int, say: fn(Str) -> List<Text>) {
  others = List.filled_by(names.size, i => Int(i)).filter(i => i != from)
  unused = others.filter(i => not model.is_mentioned(@facts, i))
  to = @rng.choice(if @rng.below(3) == 0 and unused.size > 0 { unused[..] } else { others[..] })
    else panic("there are other names")
  lines = @facts.filter(fact => model.is_mentioned([fact], from)).map(it => it.renamed(from, to))
  limits_before = if unused.has(to) { some(age_limits(say("SEQUENCE"))) } else { none }
  reply = say("RENAME {names[from]} {names[to]}")
  expect @submit(Change { subject: :renaming(from, to), lines }, reply) is none
  if limits_before is some(before) and reply.last() == "OK Accepted." {
    expect age_limits(say("SEQUENCE")).sorted()
      == before.map(line => line.replace(names[from], names[to])).sorted()
  }
}

// The headings of a reply to SEQUENCE, without their places.
fn age_limits(reply: [Text]) -> List<Text> {
  reply.filter(line => line[0].is_digit()).filter_map(line => Text(try line.cut(' ').1))
}

fn Game.fill_in(edit self, take change: Change, say: fn(Str) -> List<Text>) -> Change? {
  :sheet(deposit) = change.subject else panic("only a sheet is filled in")
  if @rng.below(4) < change.lines.size {
    if not (change.is_batch and change.has_slip) { return @submit(change, say("SUBMIT")) }
    expect say("SUBMIT")
      == ["ERR The sheet for {names[deposit]} was skipped, since a line was refused."]
    return none
  }

  if @rng.below(8) == 0 {
    expect say(slips[@rng.below(slips.size)])[0].starts_with("ERR ")
    change.has_slip = true
  }

  if @rng.below(10) == 0 and change.lines.size > 0 {
    dropped = change.lines.remove(@rng.below(change.lines.size))
    expect say("DROP {dropped.label}") == ["OK Dropped {dropped.text()}"]
    return change
  }

  // A line may repeat one on this sheet, or a record that stands or was withdrawn.
  earlier =
    (change.lines + @filed).filter(it => it.deposit == deposit and it.says is not :described(_))
  says = if @rng.below(4) == 0 and @rng.choice(earlier) is some(it) {
    it.says
  } else {
    @observe(deposit)
  }

  line = Fact { label: "+{change.lines_written + 1}", deposit, says }
  reply = say(command(says))
  if change.lines.first_where(it => it.repeats(line)) is some(first) {
    expect reply == ["OK {first.text()}"]
    return change
  }

  expect reply == ["OK {line.text()}"]
  change.lines.push(line)
  change.lines_written += 1
  change
}

fn Game.observe(edit self, deposit: Int) -> Says {
  other = @rng.below(names.size)
  youngest = @rng.below(9)
  oldest = if @rng.below(8) == 0 { none } else { some(youngest + @rng.below(5)) }
  match @rng.below(3) {
    0 => :dated(@rng.below(20), youngest, oldest, @any_kind())
    1 if other % 3 != deposit % 3 => :same_as(other)
    else => :younger_than(other, @rng.below(2) == 0)
  }
}

fn Game.any_kind(edit self) -> Kind {
  kinds: List<Kind> = [:plain, :plain, :spot, :spot, :reworked, :intrusive]
  kinds[@rng.below(kinds.size)]
}

fn command(says: Says) -> Text {
  match says {
    :younger_than(other, is_cut) => "{if is_cut { "CUTS" } else { "ABOVE" }} {names[other]}"
    :same_as(other) => "MATCHES {names[other]}"
    :dated(
      code, youngest, oldest, kind,
    ) => "SAMPLE S{code} {youngest} {oldest.map(it => "{it}") else "MORE"}"
      + if kind is :plain { "" } else { " {kind.name}" }
    :described(_) => panic("a description goes on the SHEET line")
  }
}

// The conflict that was shown may be out of date by now.
fn Game.resolve(edit self, change: Change, say: fn(Str) -> List<Text>) -> Change? {
  var revised = copy change
  reply = match @rng.below(10) {
    0 | 1 => {
      expect say("CANCEL") == ["OK Canceled."]
      return none
    }
    2 => say("SUBMIT")
    3 | 4 => return @review(change, say)
    _ if change.shown.is_empty() => {
      for fact in change.lines + @facts.last_items(1) {
        expect say("DROP {fact.label}") == ["ERR The conflict is gone. SUBMIT or CANCEL this."]
      }

      say("SUBMIT")
    }
    else => {
      fact = change.shown[@rng.below(change.shown.size)]
      revised.lines.retain(line => line != fact)
      if fact.label.starts_with("#") { revised.given_up.push(fact) }
      say("DROP {fact.label}")
    }
  }

  // A refused command leaves the excavator where they were.
  if @refusal(change.subject) is some(refusal) {
    expect reply == [refusal]
    return change
  }

  @submit(revised, reply)
}

fn Game.review(self, take change: Change, say: fn(Str) -> List<Text>) -> Change {
  reply = say("REVIEW")
  if change.check_conflict(@proposal(change), reply) is some(shown) {
    return Change { ..change, shown }
  }

  expect reply
    == change.lines.map(it => it.text()) + ["OK The conflict is gone. SUBMIT or CANCEL this."]
  Change { ..change, shown: [] }
}

// All that would stand if every dropped record were withdrawn.
fn Game.proposal(self, change: Change) -> List<Fact> {
  others = @facts.filter(fact => not change.withdraws(fact))
  others + change.new_lines(others)
}

fn Game.refusal(self, subject: Subject) -> Text? {
  match subject {
    :separation(one, other) if model.matches_apart(@facts, one, other) is none =>
      "ERR {names[one]} and {names[other]} aren't matched."
    :withdrawal(label) if not @filed.any(it => it.label == label) =>
      "ERR There's no record {label}."
    :renaming(from, _) if not model.is_mentioned(@facts, from) =>
      "ERR {names[from]} isn't in the sequence."
    :renaming(from, to) if @facts.any(it => is_match_in_one_trench(it.renamed(from, to))) =>
      "ERR A deposit can only match one in another trench."
    else => none
  }
}

fn is_match_in_one_trench(fact: Fact) -> Bool {
  fact.says is :same_as(other) and names[other][0] == names[fact.deposit][0]
}

// Whether a conflict ends the change, with nothing to resolve.
fn Change.is_one_try(self) -> Bool { @is_batch or @subject is :renaming(_, _) }

fn Change.withdraws(self, fact: Fact) -> Bool {
  @given_up.has(fact) or match @subject {
    :sheet(_) => false
    :separation(one, other) => fact.says is :same_as(_) and fact.leads(one, other)
    :withdrawal(label) => fact.label == label
    :renaming(from, _) => model.is_mentioned([fact], from)
  }
}

fn Change.new_lines(self, facts: [Fact]) -> List<Fact> {
  @lines.filter(line => not facts.any(fact => fact.repeats(line)))
}

fn Change.problem(self, facts: [Fact]) -> Problem? {
  :separation(one, other) = @subject else return model.contradiction(facts)
  model.matches_apart(facts, one, other).map(size => Problem.still_matched(size))
}

// If the facts have a problem, checks that the reply shows it, and returns those that it cites.
fn Change.check_conflict(self, proposed: [Fact], reply: [Text]) -> List<Fact>? {
  found = try @problem(proposed)
  pending = @given_up.map(it => "To be withdrawn once this is resolved: {it.text()}")
  expect reply.first_items(pending.size) == pending
  listed = reply[pending.size..reply.size - 1]
  shown = model.cited(listed.map(line => Text(line.trim_suffix(" (once renamed)"))), proposed)
  expect listed.map(line => line.ends_with(" (once renamed)"))
    == shown.map(fact => @subject is :renaming(_, _) and @lines.has(fact))
  ending = if @is_one_try() { "Nothing was saved." } else { "DROP one of these, or CANCEL." }
  expect reply.last() == "CONFLICT {checked_conflict(found, @subject, shown)} {ending}"
  shown
}

// Checks the reply to a submission, and returns what the excavator still has in hand.
fn Game.submit(edit self, take change: Change, reply: [Text]) -> Change? {
  if @refusal(change.subject) is some(refusal) {
    expect reply == [refusal]
    return none
  }

  proposed = @proposal(change)
  if change.check_conflict(proposed, reply) is some(shown) {
    if change.is_one_try() { return none }
    return Change { ..change, shown, has_met_conflict: true }
  }

  var kept = List<Fact>()
  for fact in @facts {
    if change.given_up.has(fact) and change.problem(proposed + kept + [fact]) is none {
      kept.push(fact)
    }
  }

  standing = @facts.filter(fact => proposed.has(fact) or kept.has(fact))
  withdrawn = @facts.filter(fact => not standing.has(fact))
  repeated = standing.filter(fact => change.lines.any(line => line.repeats(fact)))
  var added = change.new_lines(standing)
  for at, edit fact in added { fact.label = "#{@filed.size + at + 1}" }
  changes = added.map(it => it.text()) + withdrawn.map(it => "Withdrawn: {it.text()}")
  verdict: Text = if changes.is_empty() { "OK Nothing changed." } else { "OK Accepted." }
  expect reply
    == changes
      + kept.map(it => "Kept, since nothing contradicts it now: {it.text()}")
      + repeated.map(it => "Already recorded: {it.text()}")
      + @lost(change.subject, standing)
        .map(it => "Withdrawn earlier, and not restored: {it.text()}")
      + [verdict]
  @filed += added
  @facts = standing + added
  none
}

// What two deposits had lost before they were separated, apart from their own match, and still
// lack.
fn Game.lost(self, subject: Subject, standing: [Fact]) -> List<Fact> {
  :separation(one, other) = subject else return []
  @filed
    .filter(fact => not @facts.has(fact) and not standing.any(it => it.repeats(fact)))
    .filter(fact => model.is_mentioned([fact], one) or model.is_mentioned([fact], other))
    .filter(fact => not (fact.says is :same_as(_) and fact.leads(one, other)))
}

// Checks that the facts shown make the problem, in order and with none to spare, and words it.
fn checked_conflict(problem: Problem, subject: Subject, shown: [Fact]) -> Text {
  match (problem, subject, shown) {
    (:ring(size), :sheet(deposit) | :renaming(_, deposit), _) => {
      expect shown.size == size and model.follow(shown, deposit) == deposit
      expect shown.any(fact => fact.says is :younger_than(_, _))
      "{names[deposit]} would be older than itself."
    }
    (:code_twice, _, [first, second]) => {
      (:dated(code, _, _, _), :dated(other_code, _, _, _)) =
        (first.says, second.says) else panic("not samples")
      expect code == other_code and not first.repeats(second)
      "Sample S{code} would be recorded in two different ways."
    }
    (:clash(size), _, _) => {
      (upper, lower) = (shown[0], shown[shown.size - 1])
      (:dated(_, least, _, _), :dated(_, _, some(most), _)) =
        (upper.says, lower.says) else panic("not samples")
      expect shown.size == size and least > most and model.contradiction(shown) == problem
      expect model.follow(shown[1..size - 1], upper.deposit) == lower.deposit
      minimum = "{names[upper.deposit]} would be at least {model.in_years(least)} old"
      if upper.deposit == lower.deposit { return "{minimum}, and at most {most}." }
      "{minimum}, but is no older than {names[lower.deposit]}, which is at most {most}."
    }
    (:still_matched(size), :separation(one, other), _) => {
      expect shown.size == size and model.follow(shown, one) == other
      expect shown.all(fact => fact.says is :same_as(_))
      "Other matches would still join {names[one]} and {names[other]}."
    }
    else => panic("{shown.size} facts can't show {problem}")
  }
}
