// The reasons for refusing a request, and how each is worded.

// Why a request was refused. `row` is a position in the request's `list`, counted from 0. If the
// fault is in a field that isn't a list, `list` names that field and `row` is 0.
pub data Refusal { list: Text, row: Size, reason: Reason }

pub type Reason =
  | unknown_branch(Text)
  | unknown_supplier(Text)
  | unknown_part(Text)
  | repeated
  | not_yet_received
  | window_too_long
  | too_large
  | not_after_today

pub Refusal is Shown {
  fn text(self) -> Text {
    why = match @reason {
      :unknown_branch(name) => "there's no branch named \"{name}\""
      :unknown_supplier(name) => "there's no supplier named \"{name}\""
      :unknown_part(number) => "there's no part numbered \"{number}\""
      :repeated => "an earlier row already gives this"
      :not_yet_received => "it was received after today"
      :window_too_long => "its return window ends after the year 9999"
      :too_large => "this makes a total too large to count"
      :not_after_today => return "{@list}: it must be after today"
    }

    "{@list}[{@row}]: {why}"
  }
}
