// A list of records, seen as a graph whose nodes are deposits. Matched deposits are never merged.
// Each keeps its own observations, and a match is just a link in each direction.
import ./records { AgeRange, Deposit, Entry, Record, SampleCode }

// Says that one deposit is no older than another. Unless it's a match, it's strictly younger.
// `entry` is the position of the observation that says so.
pub data Link { younger: Size, older: Size, is_match: Bool, entry: Size }

// A sample's result. `entry` is the position of its record.
pub data Dating { deposit: Size, code: SampleCode, range: AgeRange, entry: Size }

// Deposits are numbered from 0, in the order in which they're first mentioned.
pub type Site {
  pub readonly entries: List<Entry>,
  pub readonly deposits: List<Deposit>,
  pub readonly links: List<Link>,
  pub readonly datings: List<Dating>,
  numbers: Map<Deposit, Size>,
  sheets: List<List<Size>>,  // the positions of each deposit's own entries
}
  // No deposit has two numbers.
  claim is_numbering(@deposits, @numbers)
  // **Nothing invented.** Each link and dating says just what its record does.
  claim every link in @links { is_stated(link, @entries, @deposits) }
  claim every dating in @datings { is_reported(dating, @entries, @deposits) }
  // **Nothing left out.** Each relationship and sample is in the graph, and a match is both ways.
  claim every at, entry in @entries { is_included(at, entry.record, @links, @datings) }
  claim every link in @links {
    if link.is_match {
      @links.has(Link { ..link, younger: link.older, older: link.younger })
    }
  }

spec fn is_numbering(deposits: [Deposit], numbers: Map<Deposit, Size>) -> Bool {
  (every number, deposit in deposits { numbers.get(deposit) == number })
    and every deposit, number in numbers { number < deposits.size and deposits[number] == deposit }
}

spec fn is_stated(link: Link, entries: [Entry], deposits: [Deposit]) -> Bool {
  if link.entry >= entries.size or link.younger >= deposits.size or link.older >= deposits.size {
    return false
  }

  record = entries[link.entry].record
  :relationship(relation, other) = record.finding else return false
  younger = deposits[link.younger]
  older = deposits[link.older]
  link.is_match == (relation is :matches)
    and ((younger == record.deposit and older == other)
      or (link.is_match and older == record.deposit and younger == other))
}

spec fn is_reported(dating: Dating, entries: [Entry], deposits: [Deposit]) -> Bool {
  if dating.entry >= entries.size or dating.deposit >= deposits.size { return false }
  record = entries[dating.entry].record
  :sample(sample) = record.finding else return false
  deposits[dating.deposit] == record.deposit
    and dating.code == sample.code
    and dating.range == sample.range
}

spec fn is_included(at: Int, record: Record, links: [Link], datings: [Dating]) -> Bool {
  match record.finding {
    :description(_) => true
    :sample(_) => any dating in datings { dating.entry == at }
    :relationship(_, _) => any link in links { link.entry == at }
  }
}

// Whether the deposits could have these ages, in years, with every record true.
pub spec fn Site.allows(self, ages: [Int]) -> Bool {
  ages.size == @deposits.size
    and (every link in @links { ages[link.younger] <= ages[link.older] })
    and every dating in @datings {
      dating.range.youngest <= ages[dating.deposit] <= dating.range.oldest
    }
}

pub fn Site.of(take entries: List<Entry>) -> Site {
  claim result.entries == old entries

  var deposits = List<Deposit>(), numbers = Map<Deposit, Size>()
  var links = List<Link>(), datings = List<Dating>()
  for at, entry in entries {
    own = number_for(entry.record.deposit, edit deposits, edit numbers)
    match entry.record.finding {
      :description(_) => {}
      :sample(sample) =>
        datings.push(Dating { deposit: own, code: sample.code, range: sample.range, entry: at })
      :relationship(relation, name) => {
        other = number_for(name, edit deposits, edit numbers)
        is_match = relation is :matches
        links.push(Link { younger: own, older: other, is_match, entry: at })
        if is_match {
          links.push(Link { younger: other, older: own, is_match, entry: at })
        }
      }
    }
  }

  var sheets = List.filled(deposits.size, List<Size>())
  for at, entry in entries {
    sheets[numbers.get(entry.record.deposit) else panic("it was numbered above")].push(at)
  }

  Site { entries, deposits, links, datings, numbers, sheets }
}

fn number_for(
  deposit: Deposit,
  edit deposits: List<Deposit>,
  edit numbers: Map<Deposit, Size>,
) -> Size {
  proved require is_numbering(deposits, numbers)
  claim is_numbering(deposits, numbers)
  claim result < deposits.size and deposits[result] == deposit
  claim deposits == old deposits or deposits == old deposits + [deposit]

  if numbers.get(deposit) is some(known) { return known }
  number = deposits.size
  deposits.push(deposit)
  numbers[deposit] = number
  number
}

// Returns none if no record mentions the deposit.
pub fn Site.number_of(self, deposit: Deposit) -> Size? { @numbers.get(deposit) }

// What was recorded on the deposit's own sheets.
pub fn Site.sheet(self, deposit: Size) -> List<Entry> { @sheets[deposit].map(at => @entries[at]) }

// Excavators dig downward, so a deposit is often mentioned before it has a sheet.
pub fn Site.has_sheet(self, deposit: Size) -> Bool { not @sheets[deposit].is_empty() }
