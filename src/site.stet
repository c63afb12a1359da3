// A list of records, seen as a graph whose nodes are deposits. Matched deposits are never merged.
// Each keeps its own observations, and a match is just a link in each direction.
import ./records { AgeRange, Deposit, Entry, SampleCode }

// Says that one deposit is no older than another. Unless it's a match, it's strictly younger.
// `entry` is the position of the observation that says so.
pub data Link { younger: Size, older: Size, is_match: Bool, entry: Size }

// A sample's result. `entry` is the position of its record.
pub data Dating { deposit: Size, code: SampleCode, range: AgeRange, entry: Size }

// Deposits are numbered from 0, in the order in which they're first mentioned.
pub type Site {
  pub readonly entries: List<Entry>,
  pub readonly deposits: List<Deposit>,
  pub readonly links: List<Link>,
  pub readonly datings: List<Dating>,
  numbers: Map<Deposit, Size>,
  sheets: List<List<Size>>,  // the positions of each deposit's own entries
}

pub fn Site.of(take entries: List<Entry>) -> Site {
  var deposits = List<Deposit>(), numbers = Map<Deposit, Size>()
  var links = List<Link>(), datings = List<Dating>()
  for at, entry in entries {
    own = number_for(entry.record.deposit, edit deposits, edit numbers)
    match entry.record.finding {
      :description(_) => {}
      :sample(sample) =>
        datings.push(Dating { deposit: own, code: sample.code, range: sample.range, entry: at })
      :relationship(relation, name) => {
        other = number_for(name, edit deposits, edit numbers)
        is_match = relation is :matches
        links.push(Link { younger: own, older: other, is_match, entry: at })
        if is_match {
          links.push(Link { younger: other, older: own, is_match, entry: at })
        }
      }
    }
  }

  var sheets = List.filled(deposits.size, List<Size>())
  for at, entry in entries {
    sheets[numbers.get(entry.record.deposit) else panic("it was numbered above")].push(at)
  }

  Site { entries, deposits, links, datings, numbers, sheets }
}

fn number_for(
  deposit: Deposit,
  edit deposits: List<Deposit>,
  edit numbers: Map<Deposit, Size>,
) -> Size {
  if numbers.get(deposit) is some(known) { return known }
  number = deposits.size
  deposits.push(deposit)
  numbers[deposit] = number
  number
}

// Returns none if no record mentions the deposit.
pub fn Site.number_of(self, deposit: Deposit) -> Size? { @numbers.get(deposit) }

// What was recorded on the deposit's own sheets.
pub fn Site.sheet(self, deposit: Size) -> List<Entry> { @sheets[deposit].map(at => @entries[at]) }

// Excavators dig downward, so a deposit is often mentioned before it has a sheet.
pub fn Site.has_sheet(self, deposit: Size) -> Bool { not @sheets[deposit].is_empty() }
