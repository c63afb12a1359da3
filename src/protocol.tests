test "an age is a whole number of years, no greater than the Earth's" {
  expect parse("SAMPLE S 0 4600000000") is :write(:sample(_))
  years = each("4600000001", "-1", "+1", "1.5", "1,000", "99999999999999999999")
  expect parse("SAMPLE S 0 {years}") fails :bad_years
  expect parse("SAMPLE S 2 1") fails :ages_reversed
}

test "MORE stands for the oldest age, and not for the youngest" {
  expect parse("SAMPLE S 48000 {each("MORE", "more")}")
    == :write(:sample(Sample { code: "S", range: AgeRange { youngest: 48_000, oldest: none } }))
  expect parse("SAMPLE S MORE {each("2000", "MORE")}") fails :bad_years
}

fn kind_in(line: Str) -> SampleKind {
  :write(:sample(sample)) = parse(line) else panic("{line} isn't a sample")
  sample.kind
}

test "a sample may have one of three kinds" {
  line = "SAMPLE S 1 {each("2", "MORE")}"
  expect kind_in(line) == :plain
  expect kind_in("{line} SPOT") == :spot
  expect kind_in("{line} reworked") == :reworked
  expect kind_in("{line} Intrusive") == :intrusive
  expect parse("{line} {each("OLD", "PLAIN", "MORE", "3")}") fails :bad_sample_kind
  expect parse("{line} SPOT SPOT") fails :usage("SAMPLE code youngest oldest [kind]")
}

test "a deposit has a trench and a name" {
  expect parse("show t-1/12.b") == :show("T-1/12.B")
  name = each("A", "A/", "/1", "A/1/2", "É/1", "A/{"9".repeat(33)}")
  expect parse("SHOW {name}") fails :bad_deposit
}

test "a description may be in any language, but can't steer a terminal" {
  expect parse("SHEET A/1 rooibruin sand, geërodeer") == :sheet("A/1", "rooibruin sand, geërodeer")
  expect parse("SHEET A/1 \u{1b}[2J") fails :bad_description
  expect parse("SHEET A/1 {"x".repeat(501)}") fails :bad_description
  expect parse([0xff]) fails :not_text
}

test "no line crashes the parser" (verb: Verb, rest: List<u8>) {
  _ = parse(concat(["{verb.name} ", rest])) catch _ { return }
}

type Blank = space | tab | form_feed | carriage_return

fn spelled(blanks: [Blank]) -> Text {
  blanks.map(blank => Text([" ", "\t", "\u{c}", "\r"][Int(blank)])).join("")
}

test "whatever can't be seen in a line, it means what it seems to or is refused" (
  has_mark: Bool,
  gaps: [List<Blank>; 5],
) {
  words = each(["SHEET", "A/1", "Brown", "sand"], ["SAMPLE", "S", "10", "20"])
  var line: Text = if has_mark { "\u{feff}" } else { "" }
  for at, word in words {
    line += "{spelled(gaps[at])}{if gaps[at].is_empty() and at > 0 { " " } else { "" }}{word}"
  }

  line += spelled(gaps[4])

  expect begins_with_sheet(line) == (words[0] == "SHEET")
  expect parse(concat([line, [0xff]])) fails :not_text
  command = parse(line) catch reason {
    expect reason.explain() == "That line has a carriage return inside it."
    expect gaps[1..4].any(gap => gap.has(:carriage_return))
    return
  }

  expect command == parse(words.join(" "))
  expect not gaps[1..4].any(gap => gap.has(:carriage_return))
}
