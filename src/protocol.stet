// Parses a line into a command.
import ./records { Deposit, Description }
import ./refusal { Refusal }

pub type Command = sheet(Deposit, Description) | show(Deposit)

table Verb | form: Str {
  sheet    | "SHEET deposit description"
  show     | "SHOW deposit"
}

pub fn parse(line: [u8]) -> Command {
  text = line.utf8() else fail Refusal.unknown_command
  words = text.words().list()
  first = words.first() else fail Refusal.unknown_command
  verb = Verb.from_name(first.lower_ascii()) else fail Refusal.unknown_command
  match (verb, words[1..]) {
    (:sheet, [deposit, _, ..]) => :sheet(parse_deposit(deposit), parse_description(words[2..]))
    (:show, [deposit]) => :show(parse_deposit(deposit))
    else => fail Refusal.usage(verb.form)
  }
}

fn parse_deposit(word: Str) -> Deposit {
  Deposit.of(word.upper_ascii()) else fail Refusal.bad_deposit
}

fn parse_description(words: [Str]) -> Description {
  Description.of(words.join(" ")) else fail Refusal.bad_description
}
