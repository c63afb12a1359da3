import ./helpers { site_of }

// The labels of the conflict that passes through A/1, or "" if there's none.
fn shown(lines: [Str]) -> Text {
  conflict = through(site_of(lines), "A/1") else return ""
  conflict.entries.map(entry => entry.label.text()).join(" ")
}

test "a loop is listed in order, from the sheet's deposit" {
  expect shown(["A/1 above A/1"]) == "#1"
  expect shown(["A/3 above A/1", "A/2 cuts A/3", "A/1 above A/2"]) == "#3 #2 #1"
}

test "a match can be followed either way, but matches alone make no loop" {
  expect shown(["A/1 matches B/1", "B/1 matches C/1", "C/1 matches A/1"]) == ""
  expect shown(["B/1 matches A/1", "B/1 above B/2", "A/1 matches B/2"]) == "#1 #2 #3"
}

test "matches count toward a loop's length" {
  by_matches = ["A/1 matches B/1", "B/1 matches C/1", "C/1 matches D/1", "D/1 above A/1"]
  expect shown(by_matches + ["A/1 above A/2", "A/2 above A/3", "A/3 above A/1"]) == "#5 #6 #7"
}

test "two routes down to one deposit aren't a loop" {
  expect shown(["A/1 above A/2", "A/2 above A/3", "A/1 cuts A/3"]) == ""
}

test "samples clash only if the one above is wholly older" {
  expect shown(["A/1 above A/2", "A/1 sample S 51 60", "A/2 sample T 40 50"]) == "#2 #1 #3"
  expect shown(["A/1 above A/2", "A/1 sample S 50 60", "A/2 sample T 40 50"]) == ""
  expect shown(["A/1 above A/2", "A/1 sample S 10 20", "A/2 sample T 40 50"]) == ""
}

test "samples of one deposit, or of matched ones, have to overlap" {
  expect shown(["A/1 sample S 10 20", "A/1 sample T 40 50"]) == "#2 #1"
  expect shown(["A/1 sample S 10 20", "B/1 sample T 40 50", "A/1 matches B/1"]) == "#2 #3 #1"
}

test "the nearest clash is shown, and not the widest" {
  layers = ["B/1 above B/2", "B/2 above A/1", "A/1 above A/2", "A/2 above A/3"]
  samples = ["B/1 sample W 90 99", "B/2 sample X 51 99", "A/2 sample Y 0 50", "A/3 sample Z 0 9"]
  expect shown(layers[..] + samples) == "#6 #2 #3 #7"
}

test "a sample can't be recorded in two ways" {
  expect shown(["B/1 sample S 10 20", "A/1 sample S 10 20"]) == "#1 #2"
}

test "a clash's length counts the layers both above and below the sheet's deposit" {
  layers = ["B/1 above B/2", "B/2 above A/1", "A/1 above A/2"]
  samples = ["B/1 sample W 90 99", "A/1 sample X 40 60", "A/2 sample Y 0 30"]
  expect shown(layers[..] + samples) == "#5 #3 #6"
}

test "a result beyond the method's reach clashes only by its minimum" {
  expect shown(["A/1 above A/2", "A/1 sample S 51 more", "A/2 sample T 40 50"]) == "#2 #1 #3"
  expect shown(["A/1 above A/2", "A/1 sample S 51 60", "A/2 sample T 40 more"]) == ""
}

test "within one deposit, or matched ones, the kinds decide whether an older sample clashes" {
  (older, younger) = (each(records.SampleKind.all), each(records.SampleKind.all))
  lines: List<Text> = [
    "A/1 sample S 40 50 {older.name}",
    "{each("A/1", "B/1")} sample T 10 20 {younger.name}",
    "A/1 matches B/1",
  ]
  clashes = (older, younger) is (:plain | :intrusive, :plain | :spot | :reworked) | (:spot, :plain)
  expect (shown(lines.map(line => line[..])) != "") == clashes
}

test "spot samples clash across layers, wherever the sheet's deposit is between them" {
  samples = ["B/1 sample S 40 50 spot", "C/1 sample T 10 20 spot"]
  expect shown(samples[..] + ["B/1 above A/1", "A/1 matches C/1"]) == "#1 #3 #4 #2"
  expect shown(samples[..] + ["B/1 matches A/1", "A/1 cuts C/1"]) == "#1 #3 #4 #2"
  expect shown(samples[..] + ["B/1 matches A/1", "A/1 matches C/1"]) == ""
}

test "old material may be carried in above, and young material may get in below" {
  expect shown(["A/1 above A/2", "A/1 sample S 40 50 reworked", "A/2 sample T 10 20"]) == ""
  expect shown(["A/1 above A/2", "A/1 sample S 40 50", "A/2 sample T 10 20 intrusive"]) == ""
}

test "a nearer and younger sample that doesn't clash hides no clash behind it" {
  own = ["A/1 sample S 40 50 spot", "A/1 sample T 0 5 spot"]
  expect shown(own[..] + ["A/1 above A/2", "A/2 sample U 10 20 spot"]) == "#1 #3 #4"
}
