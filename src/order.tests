import ./helpers { site_of }

test "a deposit ranks above what it lies on or cuts, and level with what it matches" {
  site = site_of(["A/1 above A/2", "A/2 matches B/7", "B/7 cuts B/8"])
  expect site.deposits == ["A/1", "A/2", "B/7", "B/8"]
  expect ranks(site) is some([2, 1, 1, 0])
}

test "an empty cave and a ring of matches both have an order" {
  expect ranks(site_of([])) is some([])
  expect ranks(site_of(["A/1 matches B/1", "B/1 matches C/1", "C/1 matches A/1"]))
    is some([0, 0, 0])
}

test "observations that make a deposit older than itself have no order" {
  expect ranks(site_of(["A/1 above A/1"])) is none
  expect ranks(site_of(["A/1 above A/2", "A/2 cuts A/1"])) is none
  expect ranks(site_of(["A/1 above A/2", "A/1 matches B/1", "A/2 matches B/1"])) is none
}
