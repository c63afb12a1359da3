// A list of records, seen as a graph whose nodes are deposits. Matched deposits are never merged.
// Each keeps its own observations, and a match is just a link in each direction.
import ./chains { Chain, end_of, mentions, step }
import ./network { Edge, Network }
import ./records { Deposit, Entry, is_recorded, Record, Sample, Span }

// Says that one deposit is no older than another. Unless it's a match, it's strictly younger.
// `entry` is the position of the observation that says so.
pub data Link { younger: Size, older: Size, is_match: Bool, entry: Size }

// A sample's result. `entry` is the position of its record.
pub data Dating { deposit: Size, sample: Sample, entry: Size }

// Deposits are numbered from 0, in the order in which they're first mentioned.
pub type Site {
  pub readonly entries: List<Entry>,
  pub readonly deposits: List<Deposit>,
  pub readonly links: List<Link>,
  pub readonly datings: List<Dating>,
  numbers: Map<Deposit, Size>,
  sheets: List<List<Size>>,  // the positions of each deposit's own entries
}
  // No deposit has two numbers.
  claim is_numbering(@deposits, @numbers)
  // There's a deposit for each sheet, and none that no record mentions.
  claim every entry in @entries { @deposits.has(entry.record.deposit) }
  claim every deposit in @deposits {
    any entry in @entries { mentions(entry.record, deposit) }
  }
  claim are_sheets(@sheets, @entries, @deposits, @entries.size)
  // **Nothing invented.** Each link and dating says just what its record does.
  claim every link in @links { is_stated(link, @entries, @deposits) }
  claim every dating in @datings { is_reported(dating, @entries, @deposits) }
  // **Nothing left out.** Each relationship and sample is in the graph, and a match is both ways.
  claim every at, entry in @entries { is_included(at, entry.record, @links, @datings) }
  claim every link in @links {
    if link.is_match {
      @links.has(Link { ..link, younger: link.older, older: link.younger })
    }
  }

spec fn is_numbering(deposits: [Deposit], numbers: Map<Deposit, Size>) -> Bool {
  (every number, deposit in deposits { numbers.get(deposit) == number })
    and every deposit, number in numbers { number < deposits.size and deposits[number] == deposit }
}

// Whether each of the first `count` entries is listed under its own deposit, and under no other.
spec fn are_sheets(
  sheets: [List<Size>],
  entries: [Entry],
  deposits: [Deposit],
  count: Int,
) -> Bool {
  sheets.size == deposits.size and count <= entries.size and every own, sheet in sheets {
    (every at in sheet { at < count and entries[at].record.deposit == deposits[own] })
      and every at in 0..count {
        if entries[at].record.deposit == deposits[own] { sheet.has(at) }
      }
  }
}

spec fn is_stated(link: Link, entries: [Entry], deposits: [Deposit]) -> Bool {
  if link.entry >= entries.size or link.younger >= deposits.size or link.older >= deposits.size {
    return false
  }

  record = entries[link.entry].record
  :relationship(relation, other) = record.finding else return false
  younger = deposits[link.younger]
  older = deposits[link.older]
  link.is_match == (relation is :matches)
    and ((younger == record.deposit and older == other)
      or (link.is_match and older == record.deposit and younger == other))
}

spec fn is_reported(dating: Dating, entries: [Entry], deposits: [Deposit]) -> Bool {
  if dating.entry >= entries.size or dating.deposit >= deposits.size { return false }
  record = entries[dating.entry].record
  deposits[dating.deposit] == record.deposit and record.finding == :sample(dating.sample)
}

spec fn is_included(at: Int, record: Record, links: [Link], datings: [Dating]) -> Bool {
  match record.finding {
    :description(_) => true
    :sample(_) => any dating in datings { dating.entry == at }
    :relationship(_, _) => any link in links { link.entry == at }
  }
}

// Whether the deposits could have these starts and ends, with every record true.
pub spec fn Site.allows(self, spans: [Span]) -> Bool {
  spans.size == @deposits.size
    and (every span in spans { span.start >= span.end })
    and (every link in @links {
      if link.is_match {
        spans[link.younger] == spans[link.older]
      } else {
        spans[link.younger].start <= spans[link.older].end
      }
    })
    and every dating in @datings { dating.sample.allows(spans[dating.deposit]) }
}

pub fn Site.of(take entries: List<Entry>) -> Site {
  claim result.entries == old entries

  var site = Site { entries: [], deposits: [], links: [], datings: [], numbers: Map(), sheets: [] }
  site.entries.reserve(entries.size)
  for entry in take entries { site.add(entry) }

  site
}

pub fn Site.add(edit self, take entry: Entry) {
  claim @entries == old @entries + [old entry]
  claim (old @deposits).is_prefix_of(@deposits)

  at = @entries.size
  own = number_for(entry.record.deposit, edit @deposits, edit @numbers)
  match entry.record.finding {
    :description(_) => {}
    :sample(sample) => @datings.push(Dating { deposit: own, sample, entry: at })
    :relationship(relation, name) => {
      other = number_for(name, edit @deposits, edit @numbers)
      is_match = relation is :matches
      @links.push(Link { younger: own, older: other, is_match, entry: at })
      if is_match {
        @links.push(Link { younger: other, older: own, is_match, entry: at })
      }
    }
  }

  @sheets.grow_to(@deposits.size, [])
  @sheets[own].push(at)
  @entries.push(entry)
}

// Undoes the last `add`, before which the site had this many deposits. That's far quicker than
// building the site again.
pub fn Site.take_back(edit self, deposit_count: Size) {
  proved require @entries.size > 0, deposit_count <= @deposits.size
  proved require are_deposits_of(@deposits[..deposit_count], @entries[..@entries.size - 1])
  claim @entries == (old @entries)[..old @entries.size - 1]

  last = @entries.size - 1
  prove every at in 0..last {
    every number, deposit in @deposits {
      if mentions(@entries[at].record, deposit) { number < deposit_count }
    }
  } by {
    prove if mentions(@entries[at].record, deposit) { @deposits[..deposit_count].has(deposit) }
  }

  prove every link in @links {
    link.entry == last or (link.younger < deposit_count and link.older < deposit_count)
  }

  prove every dating in @datings { dating.entry == last or dating.deposit < deposit_count }
  own = @numbers.get(@entries[last].record.deposit) else panic("it was numbered when it was added")
  @sheets[own].retain(at => at != last)
  @links.retain(link => link.entry != last)
  @datings.retain(dating => dating.entry != last)
  @numbers.retain((_, number) => number < deposit_count)
  @deposits.truncate(deposit_count)
  @sheets.truncate(deposit_count)
  @entries.truncate(last)
}

pub spec fn are_deposits_of(deposits: [Deposit], entries: [Entry]) -> Bool {
  every deposit: Deposit {
    deposits.has(deposit) == any entry in entries { mentions(entry.record, deposit) }
  }
}

fn number_for(
  deposit: Deposit,
  edit deposits: List<Deposit>,
  edit numbers: Map<Deposit, Size>,
) -> Size {
  proved require is_numbering(deposits, numbers)
  claim is_numbering(deposits, numbers)
  claim result < deposits.size and deposits[result] == deposit
  claim deposits == old deposits or deposits == old deposits + [deposit]

  if numbers.get(deposit) is some(known) { return known }
  number = deposits.size
  deposits.push(deposit)
  numbers[deposit] = number
  number
}

// Returns none if no record mentions the deposit.
pub fn Site.number_of(self, deposit: Deposit) -> Size? {
  claim (result else -1) == @number(deposit)

  @numbers.get(deposit)
}

// What was recorded on the deposit's own sheets.
pub fn Site.sheet(self, deposit: Size) -> List<Entry> {
  // **Its own observations,** whatever it's matched with or has been.
  claim every entry: Entry {
    result.has(entry) == (@entries.has(entry) and entry.record.deposit == @deposits[deposit])
  }

  @sheets[deposit].map(at => @entries[at])
}

// Excavators dig downward, so a deposit is often mentioned before it has a sheet.
pub fn Site.has_sheet(self, deposit: Size) -> Bool { not @sheets[deposit].is_empty() }

// The links as edges from younger deposits to older ones, at the same positions.
pub fn Site.downward(self) -> Network {
  claim @is_downward(result)

  Network.of(@deposits.size, @links.map(link => Edge { from: link.younger, to: link.older }))
}

pub spec fn Site.is_downward(self, down: Network) -> Bool {
  down.first.size == @deposits.size
    and down.edges.size == @links.size
    and every at, link in @links {
      down.edges[at] == Edge { from: link.younger, to: link.older }
    }
}

// The observations behind some links.
pub fn Site.cite(self, trail: [Link]) -> List<Entry> {
  proved require every link in trail { @links.has(link) }
  claim result.size == trail.size and every entry in result { @entries.has(entry) }
  claim every i, link in trail {
    result[i] == @entries[link.entry] and chains.is_match(result[i].record) == link.is_match
  }

  claim every from: Size {
    every to: Size {
      if @is_trail(trail, from, to) { end_of(result, @deposits[from]) == @deposits[to] }
    }
  }

  cited = trail.map(link => @entries[link.entry])
  prove every from: Size {
    every to: Size {
      if @is_trail(trail, from, to) { end_of(cited, @deposits[from]) == @deposits[to] }
    }
  } by {
    @trail_is_chain(trail, cited, from, to)
  }

  cited
}

// ## Between links and chains of records

// It's -1 if no record mentions the deposit.
pub spec fn Site.number(self, deposit: Deposit) -> Int {
  opaque

  claim if result == -1 {
    not @deposits.has(deposit)
  } else {
    0 <= result < @deposits.size and @deposits[result] == deposit
  }

  claim every at, name in @deposits {
    if name == deposit { result == at }
  }

  @numbers.get(deposit) else -1
}

// Whether the links lead, end to end, from one deposit to the other.
pub spec fn Site.is_trail(self, trail: [Link], from: Int, to: Int) -> Bool {
  0 <= from < @deposits.size
    and 0 <= to < @deposits.size
    and (every i in 1..trail.size { trail[i - 1].older == trail[i].younger })
    and if trail.size == 0 {
      from == to
    } else {
      trail[0].younger == from and trail[trail.size - 1].older == to
    }
}

pub proof fn Site.trail_is_chain(self, trail: [Link], chain: [Entry], from: Int, to: Int) {
  require chain.size == trail.size,
    every i, link in trail { @links.has(link) and chain[i] == @entries[link.entry] }
  claim if @is_trail(trail, from, to) { end_of(chain, @deposits[from]) == @deposits[to] }

  if trail.last() is some(last) and @is_trail(trail, from, to) {
    @trail_is_chain(trail[..trail.size - 1], chain[..chain.size - 1], from, last.younger)
  }
}

// Each step that a record allows is a link.
pub proof fn Site.has_link(self, record: Record, from: Deposit) {
  require is_recorded(@entries, record)
  claim if step(record, from) is some(to) {
    any link in @links {
      link.younger == @number(from)
        and link.older == @number(to)
        and link.is_match == chains.is_match(record)
    }
  }
}

pub proof fn Site.has_ends(self, chain: [Entry], from: Deposit) {
  require chains.is_among(chain, @entries)
  claim if chain.size > 0 and end_of(chain, from) is some(to) {
    @number(from) >= 0 and @number(to) >= 0
  }

  if chain.last() is some(last) and end_of(chain[..chain.size - 1], from) is some(before) {
    @has_ends(chain[..chain.size - 1], from)
  }
}

// Each sample is a dating.
pub proof fn Site.has_dating(self, record: Record) {
  require is_recorded(@entries, record)
  claim if record.finding is :sample(sample) {
    any dating in @datings {
      dating.deposit == @number(record.deposit) and dating.sample == sample
    }
  }
}

// `chains.leads`, of deposits by their numbers.
pub spec fn Site.leads(self, from: Int, to: Int, by_matches: Bool) -> Bool {
  opaque
  0 <= from < @deposits.size
    and 0 <= to < @deposits.size
    and chains.leads(@entries, @deposits[from], @deposits[to], by_matches)
}

pub proof fn Site.leads_to_itself(self, deposit: Int) {
  require 0 <= deposit < @deposits.size
  claim @leads(deposit, deposit, true)

  chains.leads_by(@entries, Chain { entries: [] }, @deposits[deposit])
}

pub proof fn Site.leads_along(self, link: Link) {
  require @links.has(link)
  claim @leads(link.younger, link.older, link.is_match)

  chain = Chain { entries: [@entries[link.entry]] }
  @trail_is_chain([link], chain.entries, link.younger, link.older)
  chains.leads_by(@entries, chain, @deposits[link.younger])
}

pub proof fn Site.leads_on(self, from: Int, middle: Int, to: Int, first: Bool, second: Bool) {
  claim if @leads(from, middle, first) and @leads(middle, to, second) {
    @leads(from, to, first and second)
  }

  if @leads(from, middle, first) and @leads(middle, to, second) {
    chains.leads_on(@entries, @deposits[from], @deposits[middle], @deposits[to], first, second)
  }
}

pub proof fn Site.has_number(self, deposit: Deposit) {
  claim if chains.is_mentioned(@entries, deposit) { @number(deposit) >= 0 }
}

pub proof fn Site.has_its_deposits(self) { claim are_deposits_of(@deposits, @entries) }
