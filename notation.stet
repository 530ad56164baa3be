// What typed text means. This is only for proofs, which hold the readers in measurements.stet to
// it. Each meaning is none if the text has to be refused.

part of measurements

// With a semicolon it's two coordinates, east and then north. Otherwise a "<" comes before an
// angle.
pub spec fn meant_entry(text: Str, unit: Unit) -> Entry? {
  if text.bytes.find(';') is some(at) {
    (first, north) = (text[..at], try meant_length(text[at + 1..], unit))
    if first.trim().starts_with("@") {
      return :relative(try meant_length(first.trim()[1..], unit), north)
    }

    east = try meant_length(first, unit)
    if east.abs() > geometry.max_coordinate or north.abs() > geometry.max_coordinate { return none }
    return :absolute(Point { x: east, y: north })
  }

  at = text.bytes.find('<') else return :distance(try meant_length(text, unit))
  (before, after) = (text[..at], text[at + 1..])
  if before.is_blank() and after.is_blank() { return :heading(none) }
  angle = try meant_angle(after)
  if before.is_blank() { return :heading(angle) }
  length = before.trim()
  :polar(try meant_length(if length.starts_with("@") { length[1..] } else { length }, unit), angle)
}

// In micrometers. The places are given here again, so that a slip in the table of units is caught.
pub spec fn meant_length(text: Str, unit: Unit) -> Length? {
  typed = unicode.trim(text).lower_ascii()
  if typed.ends_with("mm") { return meant_number(typed[..typed.size - 2], 3) }
  if typed.ends_with("cm") { return meant_number(typed[..typed.size - 2], 4) }
  if typed.ends_with("m") { return meant_number(typed[..typed.size - 1], 6) }
  meant_number(typed, match unit {
    :millimeters => 3
    :centimeters => 4
    :meters => 6
  })
}

// In millionths of a degree.
pub spec fn meant_angle(text: Str) -> Length? {
  typed = unicode.trim(text)
  meant_number(if typed.ends_with("°") { typed[..typed.size - 2] } else { typed }, 6)
}

spec fn meant_number(text: Str, places: Int) -> Length? {
  number = unicode.trim(text).bytes
  match try number.first() {
    '-' => -(try meant_unsigned(number[1..], places))
    '+' => meant_unsigned(number[1..], places)
    else => meant_unsigned(number, places)
  }
}

spec fn meant_unsigned(number: [u8], places: Int) -> Length? {
  mark = number.find_where(byte => byte is ',' | '.') else number.size
  (whole, decimals) = (number[..mark], number[min(mark + 1, number.size)..])
  if not can_be_kept(whole, decimals, places) { return none }
  Length.of(shifted_value(whole, decimals, places))
}

spec fn digits_value(digits: [u8]) -> Int {
  last = digits.last() else return 0
  digits_value(digits[..digits.size - 1]) * 10 + last - '0'
}

// The whole part of a number after its decimal mark has moved `places` digits to the right.
spec fn shifted_value(whole: [u8], decimals: [u8], places: Int) -> Int {
  if places <= 0 { return digits_value(whole) }
  shifted_value(whole, decimals, places - 1) * 10
    + if places <= decimals.size { decimals[places - 1] - '0' } else { 0 }
}

spec fn is_exactly(value: Int, whole: [u8], decimals: [u8], places: Int) -> Bool {
  value == shifted_value(whole, decimals, places)
    and (every digit in whole { '0' <= digit <= '9' })
    and (every digit in decimals { '0' <= digit <= '9' })
    and every at in 0..decimals.size { at < places or decimals[at] == '0' }
}

// There's a digit, and the number is neither too fine nor too large.
spec fn can_be_kept(whole: [u8], decimals: [u8], places: Int) -> Bool {
  value = shifted_value(whole, decimals, places)
  whole.size + decimals.size > 0
    and is_exactly(value, whole, decimals, places)
    and value <= max_length
}

// A number is no less than its first digits, so one that's in range never overflows on the way.
proof fn digits_only_add(digits: [u8], count: Int) {
  require 0 <= count <= digits.size, every digit in digits { '0' <= digit <= '9' }

  claim 0 <= digits_value(digits[..count]) <= digits_value(digits)
}

proof fn places_only_add(whole: [u8], decimals: [u8], fewer: Int, places: Int) {
  require 0 <= fewer <= places, digits_value(whole) >= 0
  require every digit in decimals { '0' <= digit <= '9' }

  claim 0 <= shifted_value(whole, decimals, fewer) <= shifted_value(whole, decimals, places)
}
