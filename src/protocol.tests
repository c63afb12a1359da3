test "an age is a whole number of years, no greater than the Earth's" {
  expect parse("SAMPLE S 0 4600000000") is :write(:sample(_))
  years = each("4600000001", "-1", "+1", "1.5", "1,000", "99999999999999999999")
  expect parse("SAMPLE S 0 {years}") fails :bad_years
  expect parse("SAMPLE S 2 1") fails :ages_reversed
}

test "MORE stands for the oldest age, and not for the youngest" {
  expect parse("SAMPLE S 48000 {each("MORE", "more")}")
    == :write(:sample(Sample { code: "S", range: AgeRange { youngest: 48_000, oldest: none } }))
  expect parse("SAMPLE S MORE {each("2000", "MORE")}") fails :bad_years
}

test "a deposit has a trench and a name" {
  expect parse("show t-1/12.b") == :show("T-1/12.B")
  name = each("A", "A/", "/1", "A/1/2", "É/1", "A/{"9".repeat(33)}")
  expect parse("SHOW {name}") fails :bad_deposit
}

test "a description may be in any language, but can't steer a terminal" {
  expect parse("SHEET A/1 rooibruin sand, geërodeer") == :sheet("A/1", "rooibruin sand, geërodeer")
  expect parse("SHEET A/1 \u{1b}[2J") fails :bad_description
  expect parse("SHEET A/1 {"x".repeat(501)}") fails :bad_description
  expect parse([0xff]) fails :not_text
}

test "no line crashes the parser" (verb: Verb, rest: List<u8>) {
  _ = parse(concat(["{verb.name} ", rest])) catch _ { return }
}
