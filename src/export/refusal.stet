// Each reason why an export isn't written, and how it's put to the treasurer.
import io
import ../plan_file { Trouble }

pub type Refusal =
  | plan_file(Trouble)
  | blank_name
  | is_the_plan
  | not_a_file
  | not_an_export
  | write_failed(io.Error)

pub fn Refusal.message(self) -> Text {
  match self {
    :plan_file(:changed) =>
      "Something else has changed or removed the plan's file, so these figures may be out of date."
    :plan_file(:disk(failure)) => "Can't check {failure}."
    :blank_name => "A name can't be blank."
    :is_the_plan => "That's the file that your figures are kept in. Choose another name."
    :not_a_file => "That's a folder, a pipe or a device."
    :not_an_export => "That file isn't an earlier export. Choose another name."
    :write_failed(failure) => "Can't write {failure}."
  }
}
