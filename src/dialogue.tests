// Plays random dialogues against a slow, plain model of the spec. The model knows the server only
// by the lines that it sends and receives.
import random
import ./helpers
import ./report
import ./state { State }

// ## The model

const names: List<Text> = ["A/0", "B/1", "C/2", "A/3", "B/4", "C/5", "A/6", "B/7"]
const unreachable = 1_000

type Says = younger_than(Int) | same_as(Int) | dated(youngest: Int, oldest: Int)
data Fact { label: Text, deposit: Int, says: Says }

// The fewest observations that lead from each deposit down to each other one.
fn distances(facts: [Fact]) -> List<List<Int>> {
  var far = List.filled(names.size, List.filled(names.size, unreachable))
  for fact in facts {
    if fact.says is :younger_than(other) | :same_as(other) { far[fact.deposit][other] = 1 }
    if fact.says is :same_as(other) { far[other][fact.deposit] = 1 }
  }

  for i in 0..names.size { far[i][i] = 0 }
  for via in 0..names.size {
    for i in 0..names.size {
      for j in 0..names.size { far[i][j] = min(far[i][j], far[i][via] + far[via][j]) }
    }
  }

  far
}

// The number of facts in the shortest loop, or failing that in the shortest clash of dates.
fn shortest_contradiction(facts: [Fact]) -> Int? {
  far = distances(facts)
  var loops = List<Int>(), clashes = List<Int>()
  for fact in facts {
    if fact.says is :younger_than(other) { loops.push(far[other][fact.deposit] + 1) }
    for lower in facts {
      if fact.says is :dated(youngest, _)
          and lower.says is :dated(_, oldest)
          and youngest > oldest {
        clashes.push(far[fact.deposit][lower.deposit] + 2)
      }
    }
  }

  loops.filter(size => size < unreachable).min()
    else clashes.filter(size => size < unreachable).min()
}

fn matches_apart(facts: [Fact], one: Int, other: Int) -> Int? {
  far = distances(facts.filter(fact => fact.says is :same_as(_)))[one][other]
  if far < unreachable { far } else { none }
}

fn age_limits(facts: [Fact], deposit: Int) -> (Int?, Int?) {
  far = distances(facts)
  var minimums = List<Int>(), maximums = List<Int>()
  for fact in facts {
    :dated(youngest, oldest) = fact.says else continue
    if far[fact.deposit][deposit] < unreachable { minimums.push(youngest) }
    if far[deposit][fact.deposit] < unreachable { maximums.push(oldest) }
  }

  (minimums.max(), maximums.min())
}

fn is_mentioned(facts: [Fact], deposit: Int) -> Bool {
  facts.any(
    fact => fact.deposit == deposit
      or fact.says == :younger_than(deposit)
      or fact.says == :same_as(deposit)
  )
}

// ## Playing

type Game {
  dialogue: Dialogue = Dialogue(),
  state: State = State.new(),
  rng: random.Rng,
  facts: List<Fact> = [],
  filed: Int = 0,
  samples: Int = 0,
}

fn Game.say(edit self, line: Str) -> List<Text> {
  text = {
    match @dialogue.answer(protocol.parse(line)) {
      :say(said) => said
      :submit(draft) => @dialogue.conclude(draft, drafts.submit(edit @state, draft))
      :show(deposit) => report.show(@state, deposit)
      :sequence => {
        sequence = report.accepted_sequence(@state)
        sequence.oldest_first.map(deposit => report.in_sequence(sequence, deposit)).join("")
      }
      :quit => panic("a game doesn't quit")
    }
  } catch reason {
    reply.refused(reason.explain())
  }

  text.lines().map(it => Text(it.trim()))
}

// The facts that these lines cite. Each has to be among those given.
fn cited(lines: [Text], facts: [Fact]) -> List<Fact> {
  lines.filter(line => line.starts_with("#") or line.starts_with("+")).map(line => {
    facts.first_where(fact => fact.label == line.cut(' ').0) else panic("{line} doesn't stand")
  })
}

fn Game.write_sheet(edit self) {
  deposit = @rng.below(names.size)
  _ = @say("SHEET {names[deposit]}")
  var facts = copy @facts
  for _ in 0..=@rng.below(3) {
    other = @rng.below(names.size)
    youngest = @rng.below(9)
    oldest = youngest + @rng.below(5)
    @samples += 1
    (says, line) = match @rng.below(4) {
      0 => (Says.dated(youngest, oldest), "SAMPLE S{@samples} {youngest} {oldest}")
      1 if other % 3 != deposit % 3 => (Says.same_as(other), "MATCHES {names[other]}")
      else =>
        (Says.younger_than(other), "{if other % 2 == 0 { "ABOVE" } else { "CUTS" }} {names[other]}")
    }

    // Repeated lines have tests of their own.
    is_repeat = facts.any(fact => fact.deposit == deposit and fact.says == says)
    if is_repeat { continue }
    expect @say(line)[0].starts_with("OK +{facts.size - @facts.size + 1} ")
    facts.push(Fact { label: "+{facts.size - @facts.size + 1}", deposit, says })
  }

  @resolve(@say("SUBMIT"), facts, shortest_contradiction)
}

fn Game.separate(edit self) {
  one = @rng.below(names.size)
  other = (one + 1 + @rng.below(names.size - 1)) % names.size
  lines = @say("SEPARATE {names[one]} {names[other]}")
  if matches_apart(@facts, one, other) is none {
    expect lines[0].ends_with("aren't matched.")
    return
  }

  rest = @facts.filter(fact => {
    (fact.deposit, fact.says) != (one, Says.same_as(other))
      and (fact.deposit, fact.says) != (other, Says.same_as(one))
  })

  @resolve(lines, rest, facts => matches_apart(facts, one, other))
}

// Drops from each conflict at random, until the change is accepted or the player gives up.
fn Game.resolve(
  edit self,
  take first: List<Text>,
  take proposed: List<Fact>,
  problem_size: fn([Fact]) -> Int?,
) {
  var lines = first, facts = proposed
  while problem_size(facts) is some(size) {
    expect lines[lines.size - 1].starts_with("CONFLICT")
    shown = cited(lines, facts)
    expect shown.size == size and problem_size(shown) == size
    if @rng.below(4) == 0 {
      expect @say("CANCEL") == ["OK Canceled."]
      return
    }

    label = shown[@rng.below(shown.size)].label
    facts.retain(fact => fact.label != label)
    lines = @say("DROP {label}")
  }

  expect lines[lines.size - 1].starts_with("OK")
  for edit fact in facts {
    if not fact.label.starts_with("+") { continue }
    @filed += 1
    fact.label = "#{@filed}"
  }

  @facts = facts
}

fn Game.check_sequence(edit self) {
  lines = @say("SEQUENCE")
  far = distances(@facts)
  places = names.map(name => {
    heading = try lines.first_where(line => line.contains(". {name}"))
    heading.cut('.').0.to_int()
  })

  for i in 0..names.size {
    expect (places[i] is not none) == is_mentioned(@facts, i)
    for j in 0..names.size {
      (some(one), some(other)) = (places[i], places[j]) else continue
      expect (one == other) == (matches_apart(@facts, i, j) is not none)
      if far[i][j] < unreachable { expect one >= other }
      if age_limits(@facts, i).1 is some(most)
          and age_limits(@facts, j).0 is some(least)
          and most < least {
        expect one > other
      }
    }
  }
}

fn Game.check_ages(edit self, deposit: Int) {
  if not is_mentioned(@facts, deposit) { return }
  lines = @say("SHOW {names[deposit]}")
  (least, most) = age_limits(@facts, deposit)
  expect lines[lines.size - 1].cut_text(": ").1 == match (least, most) {
    (some(low), some(high)) => if low == high {
      "{low} years old"
    } else {
      "{low}-{high} years old"
    }
    (some(low), none) => "at least {low} years old"
    (none, some(high)) => "at most {high} years old"
    (none, none) => "age unknown"
  }

  // The reasons that are given have to be enough by themselves.
  expect age_limits(@reasons(lines, "At least", deposit), deposit).0 == least
  expect age_limits(@reasons(lines, "At most", deposit), deposit).1 == most
}

// With no explanation, a limit has to come from the deposit's own samples.
fn Game.reasons(self, lines: [Text], opening: Str, deposit: Int) -> List<Fact> {
  at = lines.find_where(line => line.starts_with(opening))
    else return @facts.filter(fact => fact.deposit == deposit and fact.says is :dated(_, _))
  rest = lines[at + 1..]
  cited(rest[..rest.find_where(line => not line.starts_with("#")) else rest.size], @facts)
}

test "random dialogues agree with a plain model" (seed: u64) {
  set_time_limit(120s)
  var game = Game { rng: random.new(seed) }
  for _ in 0..20 {
    if game.rng.below(4) == 0 { game.separate() } else { game.write_sheet() }
    game.check_ages(game.rng.below(names.size))
  }

  game.check_sequence()
}

// ## The deepest cave

test "a stack of as many layers as there's room for is explained, and its loop is shown" {
  set_time_limit(120s)
  depth = state.max_records - 1
  var game = Game { rng: random.new(0) }
  _ = game.state.file(List.filled_by(depth, i => helpers.record_of("A/{i} above A/{i + 1}")))
  for line in ["SHEET A/{depth}", "ABOVE A/0", "SAMPLE S 5 9"] { _ = game.say(line) }
  expect game.say("SUBMIT").size == depth + 2
  expect game.say("DROP +1").last() == "OK Accepted."
  expect game.say("SHOW A/0").count(line => line.contains("lies above")) == 1 + depth
  expect game.say("SEQUENCE").size <= 10 * depth
}
