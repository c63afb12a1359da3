// What excavators write down. Each value's form is part of its type, so it's checked once, where
// it's read from a line or from the disk.

pub const max_name_size = 32
pub const max_description_size = 500
pub const max_lines = 200            // on one sheet
pub const max_years = 4_600_000_000  // the age of the Earth

// A trench and a name within it, in capitals, as in "A/101".
pub type Deposit = Text where is_deposit(it)

pub type Description = Text where is_description(it)

// Years before the present.
pub type Years = Int where 0 <= it <= max_years

// Both ends are included. A result that's beyond the method's reach has no oldest.
pub data AgeRange { youngest: Years, oldest: Years? }
  where if oldest is some(years) { youngest <= years }

// The laboratory's name for a sample, in capitals, as in "OXA-1234".
pub type SampleCode = Text where is_name(it)

pub type SampleKind =
  | plain      // It dates the whole deposit.
  | spot       // It was laid down while the deposit built up.
  | reworked   // It's older material that was carried in.
  | intrusive  // It got in afterward.

pub data Sample { code: SampleCode, range: AgeRange, kind: SampleKind = :plain }

// When a deposit's forming started and ended, in years before the present.
pub data Span { start: Int, end: Int }

// What each kind of sample means, for the claims.
pub spec fn Sample.allows(self, span: Span) -> Bool {
  match @kind {
    :plain => @range.has(span.start) and @range.has(span.end)
    :spot => span.start >= @range.youngest and @range.reaches(span.end)
    :reworked => @range.reaches(span.end)
    :intrusive => span.end >= @range.youngest
  }
}

spec fn AgeRange.has(self, years: Int) -> Bool { years >= @youngest and @reaches(years) }

spec fn AgeRange.reaches(self, years: Int) -> Bool {
  oldest = @oldest else return true
  years <= oldest
}

// A deposit is younger than one that it lies above or cuts, and is the same as one that it matches.
pub table Relation | phrase: Str {
  above            | "lies above"
  cuts             | "cuts"
  matches          | "matches"
}

pub type Finding = description(Description) | relationship(Relation, Deposit) | sample(Sample)

// One thing that was recorded on a deposit's sheet.
pub data Record { deposit: Deposit, finding: Finding }

// An accepted record is known by its number, as "#12", and one that's still on a sheet by its line,
// as "+2". One that's to be filed again under a new name goes by its old number until then.
pub type Label = filed(Int) | line(Int) | renamed(Int)

pub data Entry { label: Label, record: Record }

pub spec fn is_recorded(entries: [Entry], record: Record) -> Bool {
  any entry in entries { entry.record == record }
}

fn is_name(text: Str) -> Bool {
  1 <= text.size <= max_name_size
    and text.bytes.all(c => c is 'A'..='Z' | '0'..='9' | '-' | '_' | '.')
}

fn is_deposit(text: Str) -> Bool {
  (trench, rest) = text.cut('/')
  is_name(trench) and rest is some(name) and is_name(name)
}

// A description is shown on other people's terminals, so it can't have control characters.
fn is_description(text: Str) -> Bool {
  1 <= text.size <= max_description_size and not text.chars.any(c => c.is_unsafe_to_print())
}

fn trench(deposit: Str) -> Str { deposit.cut('/').0 }

// Whether the record says that its own deposit lies above, cuts or matches this one.
pub fn Record.points_to(self, deposit: Deposit) -> Bool {
  @finding is :relationship(_, other) and other == deposit
}

// A description's words aren't searched.
pub fn Record.mentions(self, deposit: Deposit) -> Bool {
  @deposit == deposit or @points_to(deposit)
}

// What a record may say of a deposit's age. The younger of two lies above or cuts the older.
pub type Role = sampled | matched | younger | older

pub fn Record.gives_role(self, deposit: Deposit, role: Role) -> Bool {
  match @finding {
    :description(_) => false
    :sample(_) => role is :sampled and deposit == @deposit
    :relationship(:matches, other) => role is :matched and (deposit == @deposit or deposit == other)
    :relationship(_, other) =>
      (role is :younger and deposit == @deposit) or (role is :older and deposit == other)
  }
}

pub fn Record.sample(self) -> Sample? {
  if @finding is :sample(sample) { sample } else { none }
}

pub fn Record.renamed(self, from: Deposit, to: Deposit) -> Record {
  var record = copy self
  if @deposit == from { record.deposit = to }
  if @finding is :relationship(relation, other) and other == from {
    record.finding = :relationship(relation, to)
  }

  record
}

pub fn Record.is_match_in_one_trench(self) -> Bool {
  @finding is :relationship(:matches, other) and trench(other) == trench(@deposit)
}

// The match may be on either deposit's sheet.
pub fn Record.is_match_of(self, one: Deposit, other: Deposit) -> Bool {
  :relationship(:matches, target) = @finding else return false
  (@deposit == one and target == other) or (@deposit == other and target == one)
}

pub fn in_years(age: Years) -> Text { age.with_noun("year") }

pub fn AgeRange.text(self) -> Text {
  oldest = @oldest else return "at least {in_years(@youngest)}"
  if @youngest == oldest { return in_years(oldest) }
  "{@youngest.with_commas()}-{oldest.with_commas()} years"
}

pub fn Record.text(self) -> Text {
  match @finding {
    :description(words) => "{@deposit} is described as: {words}"
    :relationship(relation, other) => "{@deposit} {relation.phrase} {other}"
    :sample(Sample { code, range, kind: :plain }) =>
      "{@deposit} is dated to {range.text()} by sample {code}"
    :sample(Sample { code, range, kind }) =>
      "{@deposit} holds {kind.name} sample {code}, dated to {range.text()}"
  }
}

pub fn Label.number(self) -> Int {
  match self {
    :filed(number) | :line(number) | :renamed(number) => number
  }
}

pub fn Label.text(self) -> Text {
  match self {
    :filed(number) | :renamed(number) => "#{number}"
    :line(number) => "+{number}"
  }
}

pub fn Entry.text(self) -> Text {
  remark = if @label is :renamed(_) { " (once renamed)" } else { "" }
  "{@label.text()} {@record.text()}{remark}"
}
