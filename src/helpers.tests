// Builds sites for the tests.
import ./records { AgeRange, Deposit, Entry, Finding, Record, Relation, Sample, SampleCode, Years }
import ./site { Site }

fn deposit(name: Str) -> Deposit { Deposit.of(name) else panic("{name} isn't a deposit") }

fn years(digits: Str) -> Years { Years(digits.to_int() else panic("{digits} isn't a number")) }

// Takes lines such as "A/1 above A/2" or "A/1 sample S 40 50 spot", and numbers them from #1.
pub fn site_of(lines: [Str]) -> Site {
  Site.of(List.filled_by(lines.size, at => Entry {
    label: :filed(at + 1),
    record: record_of(lines[at]),
  }))
}

pub fn record_of(line: Str) -> Record {
  words = line.words().list()
  finding: Finding = match words[1..] {
    [relation, other] =>
      :relationship(Relation.from_name(relation) else panic("no such relation"), deposit(other))
    ["sample", code, youngest, oldest, ..] => :sample(Sample {
      kind: records.SampleKind.from_name(words.get(5) else "plain") else panic("no such kind"),
      code: SampleCode(code),
      range: AgeRange {
        youngest: years(youngest),
        oldest: if oldest == "more" { none } else { years(oldest) },
      },
    })
    else => panic("can't read {line}")
  }

  Record { deposit: deposit(words[0]), finding }
}
