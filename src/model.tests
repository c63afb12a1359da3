// A slow, plain model of the spec. It shares no code with the server.

pub const names: List<Text> = ["A/0", "B/1", "C/2", "A/3", "B/4", "C/5", "A/6", "B/7"]
pub const unreachable = 1_000

pub type Kind = plain | spot | reworked | intrusive

pub type Says =
  | younger_than(other: Int, is_cut: Bool)
  | same_as(Int)
  | dated(code: Int, youngest: Int, oldest: Int?, kind: Kind)
  | described(Text)

pub data Fact { label: Text, deposit: Int, says: Says }

// The fact as the server prints it.
pub fn Fact.text(self) -> Text {
  "{@label} {names[@deposit]} " + match @says {
    :younger_than(other, is_cut) => "{if is_cut { "cuts" } else { "lies above" }} {names[other]}"
    :same_as(other) => "matches {names[other]}"
    :dated(code, youngest, oldest, :plain) =>
      "is dated to {range(youngest, oldest)} by sample S{code}"
    :dated(code, youngest, oldest, kind) =>
      "holds {kind.name} sample S{code}, dated to {range(youngest, oldest)}"
    :described(words) => "is described as: {words}"
  }
}

pub fn range(youngest: Int, maximum: Int?) -> Text {
  oldest = maximum else return "at least {in_years(youngest)}"
  if youngest == oldest { in_years(oldest) } else { "{youngest}-{oldest} years" }
}

pub fn in_years(age: Int) -> Text {
  if age == 1 { "1 year" } else { "{age} years" }
}

pub fn Fact.repeats(self, other: Fact) -> Bool { @deposit == other.deposit and @says == other.says }

// Whether this fact by itself says that one deposit is no older than the other.
pub fn Fact.leads(self, upper: Int, lower: Int) -> Bool {
  match @says {
    :younger_than(other, _) => (upper, lower) == (@deposit, other)
    :same_as(other) => (upper, lower) == (@deposit, other) or (upper, lower) == (other, @deposit)
    else => false
  }
}

// Follows the facts in order, and returns none if one doesn't go on from the one before it.
pub fn follow(chain: [Fact], from: Int, is_downward: Bool = true) -> Int? {
  var at = from
  for fact in chain {
    at = try List.filled_by(names.size, i => Int(i)).find_where(next => {
      if is_downward { fact.leads(at, next) } else { fact.leads(next, at) }
    })
  }

  at
}

// The fewest observations that lead from each deposit down to each other one.
pub fn distances(facts: [Fact]) -> List<List<Int>> {
  var far = List.filled(names.size, List.filled(names.size, unreachable))
  for fact in facts {
    if fact.says is :younger_than(other, _) | :same_as(other) { far[fact.deposit][other] = 1 }
    if fact.says is :same_as(other) { far[other][fact.deposit] = 1 }
  }

  shortest(far)
}

fn shortest(take far: List<List<Int>>) -> List<List<Int>> {
  for i in 0..far.size { far[i][i] = 0 }
  for via in 0..far.size {
    for i in 0..far.size {
      for j in 0..far.size { far[i][j] = min(far[i][j], far[i][via] + far[via][j]) }
    }
  }

  far
}

// Each deposit has two events.
pub fn start(deposit: Int) -> Int { deposit }

pub fn end(deposit: Int) -> Int { names.size + deposit }

// A sample's minimum or maximum for an event, which is this many relationships away from it.
pub data Limit { sample: Fact, event: Int, is_minimum: Bool, years: Int, distance: Int = 0 }

// What a fact says of its own deposit's events.
fn stated_limits(sample: Fact) -> List<Limit> {
  :dated(_, youngest, oldest, kind) = sample.says else return []
  (first, last) = (start(sample.deposit), end(sample.deposit))
  events: (List<Int>, List<Int>) = match kind {
    :plain => ([first, last], [first, last])
    :spot => ([first], [last])
    :reworked => ([], [last])
    :intrusive => ([last], [])
  }

  events.0.map(event => Limit { sample, event, is_minimum: true, years: youngest })
    + events.1.filter_map(event => Limit { sample, event, is_minimum: false, years: try oldest })
}

// `far` has the fewest observations which show that one event is no older than another.
pub type Timeline { far: List<List<Int>>, stated: List<Limit> }

pub fn Timeline.new(facts: [Fact]) -> Timeline {
  var far = List.filled(2 * names.size, List.filled(2 * names.size, unreachable))
  for fact in facts {
    own = fact.deposit
    if fact.says is :younger_than(other, _) { far[start(own)][end(other)] = 1 }
    :same_as(other) = fact.says else continue
    for (one, same) in [(start(own), start(other)), (end(own), end(other))] {
      far[one][same] = 1
      far[same][one] = 1
    }
  }

  for i in 0..names.size { far[end(i)][start(i)] = 0 }
  Timeline { far: shortest(far), stated: facts.flat_map(fact => stated_limits(fact)) }
}

fn Timeline.limits(self, event: Int, is_minimum: Bool) -> List<Limit> {
  @stated.filter_map(it => {
    distance = if is_minimum { @far[it.event][event] } else { @far[event][it.event] }
    if it.is_minimum != is_minimum or distance >= unreachable { return none }
    Limit { ..it, event, distance }
  })
}

// The tightest limit on an event, from each of the nearest samples that give it.
pub fn Timeline.best(self, event: Int, is_minimum: Bool) -> List<Limit> {
  all = @limits(event, is_minimum)
  all.filter(it => not all.any(other => other.beats(it)))
}

pub fn Limit.beats(self, other: Limit) -> Bool {
  if @years == other.years {
    @distance < other.distance
  } else {
    (@years > other.years) == @is_minimum
  }
}

pub fn Timeline.age_limits(self, event: Int) -> (Int?, Int?) {
  (@limits(event, true).map(it => it.years).max(), @limits(event, false).map(it => it.years).min())
}

// Each size is a number of facts.
pub type Problem = ring(size: Int) | code_twice | clash(size: Int) | still_matched(size: Int)

// The shortest loop, or failing that a code that's used twice, or the shortest clash of dates.
pub fn contradiction(facts: [Fact]) -> Problem? {
  far = distances(facts)
  var shortest_loop = unreachable, shortest_clash = unreachable, has_code_twice = false
  for fact in facts {
    if fact.says is :younger_than(other, _) {
      shortest_loop = min(shortest_loop, far[other][fact.deposit] + 1)
    }

    :dated(code, _, _, _) = fact.says else continue
    for other in facts {
      :dated(other_code, _, _, _) = other.says else continue
      if code == other_code and not fact.repeats(other) { has_code_twice = true }
    }
  }

  timeline = Timeline(facts)
  for low in timeline.stated.filter(it => it.is_minimum) {
    for high in timeline.limits(low.event, false) {
      if low.years > high.years { shortest_clash = min(shortest_clash, high.distance + 2) }
    }
  }

  if shortest_loop < unreachable { return :ring(shortest_loop) }
  if has_code_twice { return :code_twice }
  if shortest_clash < unreachable { :clash(shortest_clash) } else { none }
}

pub fn matches_apart(facts: [Fact], one: Int, other: Int) -> Int? {
  far = distances(facts.filter(fact => fact.says is :same_as(_)))[one][other]
  if far < unreachable { far } else { none }
}

pub fn Fact.points_to(self, deposit: Int) -> Bool {
  @says is :younger_than(other, _) | :same_as(other) and other == deposit
}

pub fn is_mentioned(facts: [Fact], deposit: Int) -> Bool {
  facts.any(fact => fact.deposit == deposit or fact.points_to(deposit))
}

// The fact with one deposit in another's place.
pub fn Fact.renamed(self, from: Int, to: Int) -> Fact {
  var now = List.filled_by(names.size, i => Int(i))
  now[from] = to
  says: Says = match @says {
    :younger_than(other, is_cut) => :younger_than(now[other], is_cut)
    :same_as(other) => :same_as(now[other])
    else => @says
  }

  Fact { ..self, deposit: now[@deposit], says }
}

// The facts that these lines cite. Each has to be among those given, word for word.
pub fn cited(lines: [Text], facts: [Fact]) -> List<Fact> {
  lines.map(
    line => facts.first_where(fact => fact.text() == line) else panic("{line} doesn't stand")
  )
}
