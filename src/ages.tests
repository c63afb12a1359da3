import ./helpers { site_of }

fn years_of(lines: [Str], side: Side, age: Age) -> List<Int?> {
  limits(site_of(lines), side).map(found => found.on(side, age).map(it => Int(it.years)))
}

// The limits of deposits whose starts and ends have to have the same ones.
fn years(lines: [Str], side: Side) -> List<Int?> {
  expect years_of(lines, side, :start) == years_of(lines, side, :end)
  years_of(lines, side, :start)
}

test "a minimum goes down and a maximum goes up" {
  lines = ["A/1 above A/2", "A/2 cuts A/3", "A/2 sample S 40 50"]
  expect years(lines, :at_least) == [none, 40, 40]
  expect years(lines, :at_most) == [50, 50, none]
}

test "both limits cross a match, but neither goes sideways through a shared neighbor" {
  lines = ["A/1 matches B/1", "A/1 above A/3", "A/2 above A/3", "B/1 sample S 40 50"]
  expect years(lines, :at_least) == [40, 40, 40, none]
  expect years(lines, :at_most) == [50, 50, none, none]
}

test "the tightest sample wins, even over a deposit's own" {
  lines = ["A/1 above A/2", "A/2 sample WIDE 0 900", "A/1 sample NARROW 70 80"]
  expect years(lines, :at_least) == [70, 70]
  expect years(lines, :at_most) == [80, 900]
}

test "of two samples that tie, the nearer one is named" {
  site = site_of(["A/1 above A/2", "A/2 above A/3", "A/1 sample S 40 50", "A/2 sample T 40 60"])
  expect limits(site, :at_least)[2].whole
    == Limit { years: 40, dating: 1, link: 1, was_whole: true, distance: 1 }
}

test "a result beyond the method's reach gives no maximum" {
  lines = ["A/1 above A/2", "A/2 cuts A/3", "A/2 sample S 40 more"]
  expect years(lines, :at_least) == [none, 40, 40]
  expect years(lines, :at_most) == [none, none, none]
}

test "a spot sample limits one age of its own deposit and its matches, and both of the others" {
  lines = ["A/1 above A/2", "A/2 cuts A/3", "B/2 matches A/2", "B/2 sample S 40 50 spot"]
  expect years_of(lines, :at_least, :start) == [none, 40, 40, 40]
  expect years_of(lines, :at_least, :end) == [none, none, 40, none]
  expect years_of(lines, :at_most, :start) == [50, none, none, none]
  expect years_of(lines, :at_most, :end) == [50, 50, none, 50]
}

test "a reworked sample gives only a maximum, for its deposit's end and all that's above" {
  lines = ["A/1 above A/2", "A/2 cuts A/3", "A/2 sample S 40 50 reworked"]
  expect years(lines, :at_least) == [none, none, none]
  expect years_of(lines, :at_most, :start) == [50, none, none]
  expect years_of(lines, :at_most, :end) == [50, 50, none]
}

test "an intrusive sample gives only a minimum" {
  lines = ["A/1 above A/2", "A/2 cuts A/3", "A/2 sample S 40 50 intrusive"]
  expect years(lines, :at_least) == [none, 40, 40]
  expect years(lines, :at_most) == [none, none, none]
}
