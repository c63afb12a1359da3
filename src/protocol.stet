// Parses a line into a command.
import ./records {
  AgeRange, Deposit, Description, Finding, Label, Sample, SampleCode, SampleKind, Years,
}
import ./refusal { Refusal }

pub type Command =
  | sheet(Deposit, Description?)
  | write(Finding)
  | drop(Label)
  | review
  | submit
  | cancel
  | separate(Deposit, Deposit)
  | withdraw(Int)
  | rename(Deposit, Deposit)
  | sequence
  | show(Deposit)
  | batch
  | help
  | quit

table Verb | form: Str                            | purpose: Str {
  sheet    | "SHEET trench/name [description]"    | "opens a deposit's recording sheet"
  above    | "ABOVE deposit"                      | "adds that it lies above another"
  cuts     | "CUTS deposit"                       | "adds that it cuts through another"
  matches  | "MATCHES deposit"                    | "adds that it's the same as one in another trench"
  sample   | "SAMPLE code youngest oldest [kind]" | "adds a laboratory's age range for it"
  review   | "REVIEW"                             | "lists what you haven't yet had accepted"
  drop     | "DROP label"                         | "takes a line off the sheet, or a record out of a conflict"
  submit   | "SUBMIT"                             | "hands in the sheet"
  cancel   | "CANCEL"                             | "abandons the sheet or the conflict"
  separate | "SEPARATE deposit deposit"           | "undoes the match between two deposits"
  withdraw | "WITHDRAW #number"                   | "withdraws an accepted record"
  rename   | "RENAME old new"                     | "gives a deposit another name, in every standing record"
  sequence | "SEQUENCE"                           | "prints the deposits, oldest first, with their ages"
  show     | "SHOW deposit"                       | "prints all that's known of a deposit"
  batch    | "BATCH"                              | "saves each later sheet whole or skips it, for a file"
  help     | "HELP"                               | "prints this list"
  quit     | "QUIT"                               | "ends the dialogue"
}

pub fn help() -> List<Text> {
  Verb.all.map(verb => "{verb.form.pad_end(36)}{verb.purpose}") + [
    "A sample dates its whole deposit, unless its kind is SPOT (laid down as the deposit built up),",
    "REWORKED (older material, carried in) or INTRUSIVE (got in afterward).",
    "For a result beyond the method's reach, write MORE in place of oldest.",
  ]
}

pub fn parse(line: [u8]) -> Command {
  text = content(line).utf8() else fail Refusal.not_text
  if text.has('\r') { fail Refusal.carriage_return }
  words = text.words().list()
  first = words.first() else fail Refusal.unknown_command
  verb = Verb.from_name(first.lower_ascii()) else fail Refusal.unknown_command
  match (verb, words[1..]) {
    (:sheet, [deposit]) => :sheet(parse_deposit(deposit), none)
    (:sheet, [deposit, ..]) => :sheet(parse_deposit(deposit), parse_description(words[2..]))
    (:above, [other]) => :write(:relationship(:above, parse_deposit(other)))
    (:cuts, [other]) => :write(:relationship(:cuts, parse_deposit(other)))
    (:matches, [other]) => :write(:relationship(:matches, parse_deposit(other)))
    (:sample, [code, youngest, oldest]) => :write(:sample(parse_sample(code, youngest, oldest)))
    (:sample, [code, youngest, oldest, kind]) => {
      sample = parse_sample(code, youngest, oldest)
      :write(:sample(Sample { ..sample, kind: parse_kind(kind) }))
    }
    (:review, []) => :review
    (:drop, [label]) => :drop(parse_label(label) else fail Refusal.bad_label)
    (:submit, []) => :submit
    (:cancel, []) => :cancel
    (:separate, [name, other_name]) => {
      (one, other) = parse_two_deposits(name, other_name)
      :separate(one, other)
    }
    (:withdraw, [label]) if parse_label(label) is some(:filed(number)) => :withdraw(number)
    (:rename, [name, other_name]) => {
      (from, to) = parse_two_deposits(name, other_name)
      :rename(from, to)
    }
    (:sequence, []) => :sequence
    (:show, [deposit]) => :show(parse_deposit(deposit))
    (:batch, []) => :batch
    (:help, []) => :help
    (:quit, []) => :quit
    else => fail Refusal.usage(verb.form)
  }
}

// The rest of the line may be anything, even if it isn't text.
pub fn begins_with_sheet(line: [u8]) -> Bool {
  content(line).words().first() is some(word) and word.equals_no_case_ascii(Verb.sheet.name)
}

pub fn is_blank(line: [u8]) -> Bool { content(line).is_empty() }

// Some editors begin a file with a byte order mark, and a file may begin at any line.
fn content(line: [u8]) -> [u8] { (line.strip_prefix("\u{feff}") else line).trim() }

fn parse_deposit(word: Str) -> Deposit {
  Deposit.of(word.upper_ascii()) else fail Refusal.bad_deposit
}

fn parse_description(words: [Str]) -> Description {
  Description.of(words.join(" ")) else fail Refusal.bad_description
}

fn parse_sample(code: Str, from: Str, to: Str) -> Sample {
  range = parse_range(from, to)
  Sample { code: SampleCode.of(code.upper_ascii()) else fail Refusal.bad_sample_code, range }
}

fn parse_range(from: Str, to: Str) -> AgeRange {
  youngest = parse_years(from) else fail Refusal.bad_years
  if to.equals_no_case_ascii("MORE") { return AgeRange { youngest, oldest: none } }
  oldest = parse_years(to) else fail Refusal.bad_years
  if youngest > oldest { fail Refusal.ages_reversed }
  AgeRange { youngest, oldest }
}

// A plain sample is written with no kind.
fn parse_kind(word: Str) -> SampleKind {
  match SampleKind.from_name(word.lower_ascii()) {
    none | some(:plain) => fail Refusal.bad_sample_kind
    some(kind) => kind
  }
}

fn parse_years(word: Str) -> Years? { Years.of(try word.parse_digits(10)) }

fn parse_two_deposits(first: Str, second: Str) -> (Deposit, Deposit) {
  (one, other) = (parse_deposit(first), parse_deposit(second))
  if one == other { fail Refusal.same_deposit }
  (one, other)
}

fn parse_label(word: Str) -> Label? {
  if word.strip_prefix("+") is some(digits) { return :line(try digits.parse_digits(10)) }
  :filed(try (try word.strip_prefix("#")).parse_digits(10))
}
