// Why a command was refused. A refused command changes nothing that's saved.
import ./records { Deposit }

pub type Refusal =
  | unknown_command
  | line_too_long
  | usage(Text)
  | bad_deposit
  | bad_description
  | no_such_deposit(Deposit)
  | cave_is_full

pub fn Refusal.explain(self) -> Text {
  match self {
    :unknown_command => "That isn't a command."
    :line_too_long => "That line is too long."
    :usage(form) => "Write it as: {form}"
    :bad_deposit =>
      "Name a deposit as TRENCH/NAME, such as A/101. Each part has up to {records.max_name_size} "
        + "letters, digits, dots, hyphens or underscores."
    :bad_description =>
      "A description has up to {records.max_description_size} bytes, and no control characters."
    :no_such_deposit(deposit) => "No record mentions {deposit}."
    :cave_is_full => "The server has no room for that many more records."
  }
}
