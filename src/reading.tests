// Checks every line of a reply to SHOW or SEQUENCE against the model. The lines are trimmed.
import ./model { Fact, names, unreachable }

// An explanation of a limit on `deposit`, which may go on under another deposit.
data Explained { deposit: Int, is_minimum: Bool, sample: Fact, goes_on_under: Int? }

pub fn check_show(reply: [Text], deposit: Int, facts: [Fact], withdrawn: [Fact]) {
  ending = sheet(withdrawn, deposit).map(line => "Withdrawn: {line}")
    + withdrawn
      .filter(it => it.points_to(deposit))
      .map(it => "Withdrawn, on another sheet: {it.text()}")
  if not model.is_mentioned(facts, deposit) {
    expect reply
      == ending + [
        if ending.is_empty() {
          "ERR No record mentions {names[deposit]}."
        } else {
          "OK {names[deposit]} is no longer in the sequence."
        },
      ]
    return
  }

  var rest = copy reply
  skip(edit rest, sheet(facts, deposit))
  skip(
    edit rest,
    facts.filter(it => it.points_to(deposit)).map(it => "On another sheet: {it.text()}"),
  )
  same = List
    .filled_by(names.size, i => Int(i))
    .filter(i => i != deposit and model.matches_apart(facts, deposit, i) is not none)
    .map(i => "The same deposit as {names[i]}")
  expect next(edit rest, same.size).sorted() == same.sorted()
  for is_minimum in [true, false] {
    _ = check_explanation(edit rest, facts, deposit, is_minimum, unreachable)
  }

  expect rest == ending + ["OK {heading(facts, deposit)}"]
}

pub fn check_sequence(reply: [Text], facts: [Fact]) {
  var rest = copy reply, places = List<Int?>.filled(names.size, none), count = 0
  var explained = List<Explained>()
  while rest.size > 1 {
    line = rest.remove(0)
    deposit = names.find_where(name => line.contains(". {name}")) else panic("{line} is no heading")
    if not line.starts_with("{count}. ") { count += 1 }
    expect line == "{count}. {heading(facts, deposit)}" and count > 0 and places[deposit] is none
    places[deposit] = count
    skip(edit rest, sheet(facts, deposit))
    for is_minimum in [true, false] {
      if check_explanation(edit rest, facts, deposit, is_minimum, 5) is some(it) {
        explained.push(it)
      }
    }
  }

  for first in explained {
    other = first.goes_on_under else continue
    expect explained.any(
      it => (it.deposit, it.is_minimum, it.sample) == (other, first.is_minimum, first.sample)
    )
  }

  expect rest[0].starts_with(
    if count == 0 { "OK Nothing is recorded" } else { "OK {count} deposit" }
  )
  check_places(places, facts)
}

fn check_places(places: [Int?], facts: [Fact]) {
  far = model.distances(facts)
  limits = List.filled_by(names.size, i => model.age_limits(facts, i))
  for i in 0..names.size {
    expect (places[i] is not none) == model.is_mentioned(facts, i)
    for j in 0..names.size {
      (some(one), some(other)) = (places[i], places[j]) else continue
      expect (one == other) == (model.matches_apart(facts, i, j) is not none)
      if far[i][j] < unreachable { expect one >= other }
      if limits[i].1 is some(most) and limits[j].0 is some(least) and most < least {
        expect one > other
      }
    }
  }
}

// The reasons have to lead, in order and by a shortest way, from the deposit to the nearest sample
// that gives its limit. There are none if that's the deposit's own, or if there's no limit.
fn check_explanation(
  edit rest: List<Text>,
  facts: [Fact],
  deposit: Int,
  is_minimum: Bool,
  max_links: Int,
) -> Explained? {
  (least, most) = model.age_limits(facts, deposit)
  years = try if is_minimum { least } else { most }
  far = model.distances(facts)
  samples = facts.filter(fact => {
    fact.says is :dated(_, youngest, oldest)
      and if is_minimum { youngest == years } else { oldest == years }
  })

  nearest = samples.map(it => apart(far, deposit, it, is_minimum)).min() else panic("no sample")
  if nearest == 0 { return none }

  skip(edit rest, ["{if is_minimum { "At least" } else { "At most" }} {years} years old, because:"])
  links = model.cited(next(edit rest, min(nearest, max_links)), facts)
  reached = model.follow(links, deposit, not is_minimum) else panic("the reasons aren't in order")
  goes_on_under = if nearest > max_links { some(reached) } else { none }
  if goes_on_under is not none { skip(edit rest, ["then as explained for {names[reached]}"]) }
  sample = model.cited(next(edit rest, 1), samples)[0]
  expect apart(far, reached, sample, is_minimum) == nearest - links.size
  Explained { deposit, is_minimum, sample, goes_on_under }
}

// A minimum comes from a sample above the deposit, and a maximum from one below it.
fn apart(far: [List<Int>], deposit: Int, sample: Fact, is_minimum: Bool) -> Int {
  if is_minimum { far[sample.deposit][deposit] } else { far[deposit][sample.deposit] }
}

fn heading(facts: [Fact], deposit: Int) -> Text {
  remark = if sheet(facts, deposit).is_empty() { " (no sheet yet)" } else { "" }
  "{names[deposit]}{remark}: " + match model.age_limits(facts, deposit) {
    (some(low), some(high)) => "{model.range(low, high)} years old"
    (some(low), none) => "at least {low} years old"
    (none, some(high)) => "at most {high} years old"
    (none, none) => "age unknown"
  }
}

fn sheet(facts: [Fact], deposit: Int) -> List<Text> {
  facts.filter(fact => fact.deposit == deposit).map(fact => fact.text())
}

fn next(edit rest: List<Text>, count: Int) -> List<Text> {
  lines = copy rest[..count]
  rest.remove_range(0, count)
  lines
}

fn skip(edit rest: List<Text>, expected: [Text]) {
  expect rest.first_items(expected.size) == expected
  rest.remove_range(0, expected.size)
}
