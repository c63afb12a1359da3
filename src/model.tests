// A slow, plain model of the spec. It shares no code with the server.

pub const names: List<Text> = ["A/0", "B/1", "C/2", "A/3", "B/4", "C/5", "A/6", "B/7"]
pub const unreachable = 1_000

pub type Says =
  | younger_than(other: Int, is_cut: Bool)
  | same_as(Int)
  | dated(code: Int, youngest: Int, oldest: Int?)
  | described(Text)

pub data Fact { label: Text, deposit: Int, says: Says }

// The fact as the server prints it.
pub fn Fact.text(self) -> Text {
  "{@label} {names[@deposit]} " + match @says {
    :younger_than(other, is_cut) => "{if is_cut { "cuts" } else { "lies above" }} {names[other]}"
    :same_as(other) => "matches {names[other]}"
    :dated(code, youngest, oldest) =>
      "is dated to {range(youngest, oldest)} years by sample S{code}"
    :described(words) => "is described as: {words}"
  }
}

pub fn range(youngest: Int, maximum: Int?) -> Text {
  oldest = maximum else return "at least {youngest}"
  if youngest == oldest { "{oldest}" } else { "{youngest}-{oldest}" }
}

pub fn Fact.repeats(self, other: Fact) -> Bool { @deposit == other.deposit and @says == other.says }

// Whether this fact by itself says that one deposit is no older than the other.
pub fn Fact.leads(self, upper: Int, lower: Int) -> Bool {
  match @says {
    :younger_than(other, _) => (upper, lower) == (@deposit, other)
    :same_as(other) => (upper, lower) == (@deposit, other) or (upper, lower) == (other, @deposit)
    else => false
  }
}

// Follows the facts in order, and returns none if one doesn't go on from the one before it.
pub fn follow(chain: [Fact], from: Int, is_downward: Bool = true) -> Int? {
  var at = from
  for fact in chain {
    at = try List.filled_by(names.size, i => Int(i)).find_where(next => {
      if is_downward { fact.leads(at, next) } else { fact.leads(next, at) }
    })
  }

  at
}

// The fewest observations that lead from each deposit down to each other one.
pub fn distances(facts: [Fact]) -> List<List<Int>> {
  var far = List.filled(names.size, List.filled(names.size, unreachable))
  for fact in facts {
    if fact.says is :younger_than(other, _) | :same_as(other) { far[fact.deposit][other] = 1 }
    if fact.says is :same_as(other) { far[other][fact.deposit] = 1 }
  }

  for i in 0..names.size { far[i][i] = 0 }
  for via in 0..names.size {
    for i in 0..names.size {
      for j in 0..names.size { far[i][j] = min(far[i][j], far[i][via] + far[via][j]) }
    }
  }

  far
}

// Each size is a number of facts.
pub type Problem = ring(size: Int) | code_twice | clash(size: Int) | still_matched(size: Int)

// The shortest loop, or failing that a code that's used twice, or the shortest clash of dates.
pub fn contradiction(facts: [Fact]) -> Problem? {
  far = distances(facts)
  var shortest_loop = unreachable, shortest_clash = unreachable, has_code_twice = false
  for fact in facts {
    if fact.says is :younger_than(other, _) {
      shortest_loop = min(shortest_loop, far[other][fact.deposit] + 1)
    }

    :dated(code, youngest, _) = fact.says else continue
    for lower in facts {
      :dated(lower_code, _, oldest) = lower.says else continue
      if code == lower_code and not fact.repeats(lower) { has_code_twice = true }
      if oldest is some(most) and youngest > most {
        shortest_clash = min(shortest_clash, far[fact.deposit][lower.deposit] + 2)
      }
    }
  }

  if shortest_loop < unreachable { return :ring(shortest_loop) }
  if has_code_twice { return :code_twice }
  if shortest_clash < unreachable { :clash(shortest_clash) } else { none }
}

pub fn matches_apart(facts: [Fact], one: Int, other: Int) -> Int? {
  far = distances(facts.filter(fact => fact.says is :same_as(_)))[one][other]
  if far < unreachable { far } else { none }
}

pub fn age_limits(facts: [Fact], deposit: Int) -> (Int?, Int?) {
  far = distances(facts)
  var minimums = List<Int>(), maximums = List<Int>()
  for fact in facts {
    :dated(_, youngest, oldest) = fact.says else continue
    if far[fact.deposit][deposit] < unreachable { minimums.push(youngest) }
    if far[deposit][fact.deposit] < unreachable and oldest is some(most) { maximums.push(most) }
  }

  (minimums.max(), maximums.min())
}

pub fn Fact.points_to(self, deposit: Int) -> Bool {
  @says is :younger_than(other, _) | :same_as(other) and other == deposit
}

pub fn is_mentioned(facts: [Fact], deposit: Int) -> Bool {
  facts.any(fact => fact.deposit == deposit or fact.points_to(deposit))
}

// The facts that these lines cite. Each has to be among those given, word for word.
pub fn cited(lines: [Text], facts: [Fact]) -> List<Fact> {
  lines.map(
    line => facts.first_where(fact => fact.text() == line) else panic("{line} doesn't stand")
  )
}
