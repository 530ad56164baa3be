// Why an input wasn't accepted. The editor words these in its user's language.
pub type Refusal =
  // The text isn't a number, or isn't in a form that this step takes.
  | unreadable
  // The number or the quotient is finer than a micrometer or a millionth of a degree, so it would
  // have to be rounded.
  | too_precise
  // A number or a point is beyond the edge of the drawing.
  | out_of_range
  // No command is running.
  | no_command
  // The answer needs the pointer, which isn't in the drawing.
  | no_pointer
  // The answer is measured from an earlier point, and there isn't one.
  | no_anchor
  // The point is where its anchor or the chain's last corner is, as after a double click.
  | same_point
  // The length is outside the step's limits.
  | outside_limits
  // The step can't be answered with a click, or has no default.
  | answer_needed
  // There's no answer to take back.
  | at_first_step
  // A distance was typed, but the pointer is on the anchor, so it doesn't say which way.
  | no_direction
  // A typed distance isn't more than 0, or the pointer is behind a locked angle's start.
  | not_positive
  // The text isn't one of the options, or the start of just one.
  | no_such_option
  // The step can't use the kind of result that this helper gives.
  | unsuitable
