import ./helpers { record_of, site_of }

fn vouches(standing: [Text], added: [Str]) -> Bool {
  var state = State.new()
  _ = state.file(standing.map(line => record_of(line)))
  surely_agree(state, site_of(added).entries)
}

// A/0 is at the top and A/500 at the bottom, which is further than a search may go.
fn stack(trench: Str = "A") -> List<Text> {
  List.filled_by(500, n => "{trench}/{n} above {trench}/{n + 1}")
}

test "a sample is checked as far as the next one that's as tight" {
  cave = stack() + ["A/497 sample S 10 60 {each("plain", "spot")}"]
  expect vouches(cave, ["A/500 sample T 20 60"])
  expect not vouches(cave, ["A/500 sample T 0 9"])

  // This one agrees too, but only the whole cave shows it.
  expect not vouches(cave, ["A/500 sample T 20 59"])
}

test "a matched deposit's sample will do for that" {
  cave = stack() + ["B/1 matches A/497", "B/1 matches C/1", "C/1 sample S 10 60"]
  expect vouches(cave, ["A/500 sample T 20 60"])
  expect not vouches(cave, ["A/500 sample T 0 9"])
}

test "a search that runs out of steps vouches for nothing" {
  expect not vouches(stack() + ["A/0 sample S 10 60"], ["A/500 sample T 0 9"])
  expect not vouches(stack() + ["A/500 sample S 10 60"], ["A/0 sample T 70 90"])
}

test "new samples are checked against each other" {
  expect vouches([], ["A/1 sample S 10 20 spot", "A/1 sample T 40 50 spot"])
  expect not vouches([], ["A/1 sample S 10 20", "A/1 sample T 40 50"])
  expect not vouches([], ["A/1 sample S 10 20", "A/1 sample S 10 21"])
  expect not vouches(["B/1 sample S 10 20"], ["A/1 sample S 10 20"])
}

test "a deep stack can grow at either end, and can't be made a loop" {
  expect vouches(stack(), ["A/500 above B/1", "B/2 cuts A/0", "A/250 matches B/3"])
  expect not vouches(stack(), [each("A/500 above A/0", "A/9 cuts A/9", "A/9 matches A/10")])
  expect not vouches(stack(), ["A/250 matches B/1", "B/1 above A/250"])
}

test "a relationship is checked only as far as the layers that were known to be in that order" {
  cave = stack() + stack("B") + ["A/250 matches B/250"]
  expect vouches(cave, ["A/249 above B/251", "B/250 matches A/250", "A/251 matches B/251"])
  expect not vouches(cave, ["A/251 above B/250"])
}

test "a relationship carries the samples on one side of it to those on the other" {
  cave: List<Text> = ["A/1 sample S 40 50 spot", "B/1 sample T 10 20 spot"]
  expect vouches(cave, [each("A/1 matches B/1", "B/1 above A/1")])
  expect not vouches(cave, ["A/1 above B/1"])
  expect not vouches(cave, ["A/1 matches C/1", "C/1 cuts C/2", "B/1 matches C/2"])
}
