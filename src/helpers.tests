// Builds sites for the tests.
import ./records { Deposit, Entry, Finding, Record, Relation }
import ./site { Site }

fn deposit(name: Str) -> Deposit { Deposit.of(name) else panic("{name} isn't a deposit") }

// Takes lines such as "A/1 above A/2", and numbers them from #1.
pub fn site_of(lines: [Str]) -> Site {
  Site.of(List.filled_by(lines.size, at => Entry {
    label: :filed(at + 1),
    record: record_of(lines[at]),
  }))
}

fn record_of(line: Str) -> Record {
  words = line.words().list()
  finding: Finding = match words[1..] {
    [relation, other] =>
      :relationship(Relation.from_name(relation) else panic("no such relation"), deposit(other))
    else => panic("can't read {line}")
  }

  Record { deposit: deposit(words[0]), finding }
}
