import ./helpers { record_of, site_of }

fn vouches(standing: [Text], added: [Str]) -> Bool {
  var state = State.new()
  _ = state.file(standing.map(line => record_of(line)))
  surely_agree(state, site_of(added).entries)
}

// A/0 is at the top and A/500 at the bottom, which is further than a search may go.
fn stack(trench: Str = "A") -> List<Text> {
  List.filled_by(500, n => "{trench}/{n} above {trench}/{n + 1}")
}

test "a sample is checked as far as the next one that's as tight" {
  cave = stack() + ["A/497 sample S 10 60 {each("plain", "spot")}"]
  expect vouches(cave, ["A/500 sample T 20 60"])
  expect not vouches(cave, ["A/500 sample T 0 9"])

  // This one agrees too, but only the whole cave shows it.
  expect not vouches(cave, ["A/500 sample T 20 59"])
}

test "a matched deposit's sample will do for that" {
  cave = stack() + ["B/1 matches A/497", "B/1 matches C/1", "C/1 sample S 10 60"]
  expect vouches(cave, ["A/500 sample T 20 60"])
  expect not vouches(cave, ["A/500 sample T 0 9"])
}

test "a search that runs out of steps vouches for nothing" {
  expect not vouches(stack() + ["A/0 sample S 10 60"], ["A/500 sample T 0 9"])
  expect not vouches(stack() + ["A/500 sample S 10 60"], ["A/0 sample T 70 90"])
}

test "new samples are checked against each other" {
  expect vouches([], ["A/1 sample S 10 20 spot", "A/1 sample T 40 50 spot"])
  expect not vouches([], ["A/1 sample S 10 20", "A/1 sample T 40 50"])
  expect not vouches([], ["A/1 sample S 10 20", "A/1 sample S 10 21"])
  expect not vouches(["B/1 sample S 10 20"], ["A/1 sample S 10 20"])
}
