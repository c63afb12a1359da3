// Checks every line of a reply to SHOW or SEQUENCE against the model. The lines are trimmed.
import ./model { end, Fact, Limit, names, start, Timeline, unreachable }

// An explanation of a limit on `deposit`, which may go on under another deposit.
data Explained { deposit: Int, is_minimum: Bool, sample: Fact, distance: Int, goes_on_under: Int? }

pub fn check_show(reply: [Text], deposit: Int, facts: [Fact], withdrawn: [Fact]) {
  ending = sheet(withdrawn, deposit).map(line => "Withdrawn: {line}")
    + withdrawn
      .filter(it => it.points_to(deposit))
      .map(it => "Withdrawn, on another sheet: {it.text()}")
  if not model.is_mentioned(facts, deposit) {
    expect reply
      == ending + [
        if ending.is_empty() {
          "ERR No record mentions {names[deposit]}."
        } else {
          "OK {names[deposit]} is no longer in the sequence."
        },
      ]
    return
  }

  var rest = copy reply
  skip(edit rest, sheet(facts, deposit))
  skip(
    edit rest,
    facts.filter(it => it.points_to(deposit)).map(it => "On another sheet: {it.text()}"),
  )
  same = List
    .filled_by(names.size, i => Int(i))
    .filter(i => i != deposit and model.matches_apart(facts, deposit, i) is not none)
    .map(i => "The same deposit as {names[i]}")
  expect next(edit rest, same.size).sorted() == same.sorted()
  timeline = Timeline(facts)
  _ = check_explanations(edit rest, facts, timeline, deposit, unreachable)
  expect rest == ending + ["OK {heading(facts, timeline, deposit)}"]
}

pub fn check_sequence(reply: [Text], facts: [Fact]) {
  var rest = copy reply, places = List<Int?>.filled(names.size, none), count = 0
  var explained = List<Explained>()
  timeline = Timeline(facts)
  while rest.size > 1 {
    line = rest.remove(0)
    deposit = names.find_where(name => line.contains(". {name}")) else panic("{line} is no heading")
    if not line.starts_with("{count}. ") { count += 1 }
    expect line == "{count}. {heading(facts, timeline, deposit)}"
      and count > 0
      and places[deposit] is none
    places[deposit] = count
    skip(edit rest, sheet(facts, deposit))
    explained += check_explanations(edit rest, facts, timeline, deposit, 5)
  }

  for first in explained {
    other = first.goes_on_under else continue
    expect explained.any(
      it => (it.deposit, it.is_minimum, it.sample) == (other, first.is_minimum, first.sample)
        and it.distance == first.distance - 5
    )
  }

  expect rest[0].starts_with(
    if count == 0 { "OK Nothing is recorded" } else { "OK {count} deposit" }
  )
  check_places(places, facts, timeline)
}

fn check_places(places: [Int?], facts: [Fact], timeline: Timeline) {
  far = model.distances(facts)
  keys =
    List.filled_by(names.size, i => (order_key(timeline, start(i)), order_key(timeline, end(i))))
  for i in 0..names.size {
    expect (places[i] is not none) == model.is_mentioned(facts, i)
    for j in 0..names.size {
      (some(one), some(other)) = (places[i], places[j]) else continue
      expect (one == other) == (model.matches_apart(facts, i, j) is not none)
      if far[i][j] < unreachable { expect one >= other }
      if keys[i] < keys[j] { expect one > other }
    }
  }
}

fn order_key(timeline: Timeline, event: Int) -> (Int, Int) {
  (least, most) = timeline.age_limits(event)
  (least else 0, most else Int.max_value())
}

fn check_explanations(
  edit rest: List<Text>,
  facts: [Fact],
  timeline: Timeline,
  deposit: Int,
  max_links: Int,
) -> List<Explained> {
  end_minimum = timeline.best(end(deposit), true)
  start_maximum = timeline.best(start(deposit), false)
  topics = [
    ("At least", end_minimum),
    ("At most", start_maximum),
    ("Start at least", beating(timeline.best(start(deposit), true), end_minimum)),
    ("End at most", beating(timeline.best(end(deposit), false), start_maximum)),
  ]
  topics.filter_map(
    ((topic, best)) => check_explanation(edit rest, facts, deposit, topic, best, max_links)
  )
}

fn beating(limits: [Limit], others: [Limit]) -> List<Limit> {
  limits.filter(limit => others.all(other => limit.beats(other)))
}

// The reasons have to lead, in order and by a shortest way, from the deposit to the nearest sample
// that gives its limit. There are none if that's the deposit's own, or if there's no limit.
fn check_explanation(
  edit rest: List<Text>,
  facts: [Fact],
  deposit: Int,
  topic: Str,
  best: [Limit],
  max_links: Int,
) -> Explained? {
  Limit { is_minimum, years, distance, .. } = try best.first()
  if distance == 0 { return none }

  skip(edit rest, ["{topic} {model.in_years(years)} old, because:"])
  links = model.cited(next(edit rest, min(distance, max_links)), facts)
  reached = model.follow(links, deposit, not is_minimum) else panic("the reasons aren't in order")
  goes_on_under = if distance > max_links { some(reached) } else { none }
  if goes_on_under is not none { skip(edit rest, ["then as explained for {names[reached]}"]) }
  sample = model.cited(next(edit rest, 1), best.map(it => it.sample))[0]
  expect apart(model.distances(facts), reached, sample, is_minimum) == distance - links.size
  Explained { deposit, is_minimum, sample, distance, goes_on_under }
}

// A minimum comes from a sample above the deposit, and a maximum from one below it.
fn apart(far: [List<Int>], deposit: Int, sample: Fact, is_minimum: Bool) -> Int {
  if is_minimum { far[sample.deposit][deposit] } else { far[deposit][sample.deposit] }
}

fn heading(facts: [Fact], timeline: Timeline, deposit: Int) -> Text {
  remark = if sheet(facts, deposit).is_empty() { " (no sheet yet)" } else { "" }
  (first, last) = (age(timeline, start(deposit)), age(timeline, end(deposit)))
  "{names[deposit]}{remark}: " + if first == last { first } else { "start {first}, end {last}" }
}

fn age(timeline: Timeline, event: Int) -> Text {
  match timeline.age_limits(event) {
    (some(low), some(high)) => "{model.range(low, high)} old"
    (some(low), none) => "at least {model.in_years(low)} old"
    (none, some(high)) => "at most {model.in_years(high)} old"
    (none, none) => "age unknown"
  }
}

fn sheet(facts: [Fact], deposit: Int) -> List<Text> {
  facts.filter(fact => fact.deposit == deposit).map(fact => fact.text())
}

fn next(edit rest: List<Text>, count: Int) -> List<Text> {
  lines = copy rest[..count]
  rest.remove_range(0, count)
  lines
}

fn skip(edit rest: List<Text>, expected: [Text]) {
  expect rest.first_items(expected.size) == expected
  rest.remove_range(0, expected.size)
}
