// Why an input wasn't accepted. The editor words these in its user's language.
pub type Refusal =
  // The text isn't a number, or isn't in a form that this step takes.
  | unreadable
  // The number is finer than a micrometer or a millionth of a degree, so it would have to be
  // rounded.
  | too_precise
  // A number or a point is beyond the edge of the drawing.
  | out_of_range
