// Why a command was refused. Nothing was saved, though with `:not_saved` that isn't certain.
import ./records { Deposit, Label }

pub type Refusal =
  | unknown_command
  | line_too_long
  | not_text
  | carriage_return
  | no_newline
  | usage(Text)
  | bad_deposit
  | bad_description
  | bad_sample_code
  | bad_sample_kind
  | bad_years
  | ages_reversed
  | bad_label
  | no_sheet
  | sheet_is_open
  | sheet_is_full(Int)
  | sheet_was_skipped(Deposit)
  | not_on_sheet(Label)
  | in_resolution
  | not_in_conflict(Label)
  | conflict_is_gone
  | match_in_one_trench
  | same_deposit
  | not_matched(Deposit, Deposit)
  | no_such_record(Int)
  | no_such_deposit(Deposit)
  | not_in_sequence(Deposit)
  | cave_is_full
  | not_saved

pub fn Refusal.explain(self) -> Text {
  match self {
    :unknown_command => "That isn't a command. HELP lists them."
    :line_too_long => "That line is too long."
    :not_text => "That line isn't UTF-8 text."
    :carriage_return => "That line has a carriage return inside it."
    :no_newline => "The last line had no newline, so it was ignored."
    :usage(form) => "Write it as: {form}"
    :bad_deposit =>
      "Name a deposit as TRENCH/NAME, such as A/101. Each part has up to {records.max_name_size} "
        + "letters, digits, dots, hyphens or underscores."
    :bad_description =>
      "A description has up to {records.max_description_size} bytes, and no control characters."
    :bad_sample_code => "A sample's code has up to {records.max_name_size} letters, digits, dots, hyphens or underscores."
    :bad_sample_kind => "A sample's kind is SPOT, REWORKED or INTRUSIVE."
    :bad_years => "Give an age in whole years, from 0 to {records.max_years}, with no commas."
    :ages_reversed => "Give the youngest age first, and then the oldest."
    :bad_label => "Give a label, such as #12 for an accepted record or +2 for a line of your sheet."
    :no_sheet => "No sheet is open. Begin one with SHEET."
    :sheet_is_open => "SUBMIT or CANCEL the open sheet first."
    :sheet_is_full(limit) => "A sheet holds {limit} lines. Submit it, and go on with another."
    :sheet_was_skipped(deposit) => "The sheet for {deposit} was skipped, since a line was refused."
    :not_on_sheet(label) => "The sheet has no line {label.text()}."
    :in_resolution => "Resolve the conflict first, with DROP or CANCEL. REVIEW shows it again."
    :not_in_conflict(label) => "{label.text()} isn't part of this conflict."
    :conflict_is_gone => "The conflict is gone. SUBMIT or CANCEL this."
    :match_in_one_trench => "A deposit can only match one in another trench."
    :same_deposit => "Name two different deposits."
    :not_matched(one, other) => "{one} and {other} aren't matched."
    :no_such_record(number) => "There's no record #{number}."
    :no_such_deposit(deposit) => "No record mentions {deposit}."
    :not_in_sequence(deposit) => "{deposit} isn't in the sequence."
    :cave_is_full => "The server has no room for that many more records."
    :not_saved => "The server couldn't confirm that this was saved. It's safe to send it again."
  }
}
