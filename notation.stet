// What typed text means. This is only for proofs, which hold the readers in measurements.stet to
// it. Each meaning is none if the text has to be refused.

part of measurements

// With a semicolon it's two coordinates, east and then north. Otherwise a "<" comes before an
// angle.
pub spec fn meant_entry(text: Str, unit: Unit) -> Entry? {
  if text.bytes.find(';') is some(at) {
    (first, north) = (text[..at], try meant_length(text[at + 1..], unit))
    if unicode.trim(first).starts_with("@") {
      return :relative(try meant_length(unicode.trim(first)[1..], unit), north)
    }

    east = try meant_length(first, unit)
    if east.abs() > geometry.max_coordinate or north.abs() > geometry.max_coordinate { return none }
    return :absolute(Point { x: east, y: north })
  }

  at = text.bytes.find('<') else return :distance(try meant_length(text, unit))
  (before, after) = (text[..at], text[at + 1..])
  if before.is_blank() and after.is_blank() { return :heading(none) }
  angle = try meant_angle(after)
  if before.is_blank() { return :heading(angle) }
  length = unicode.trim(before)
  :polar(try meant_length(if length.starts_with("@") { length[1..] } else { length }, unit), angle)
}

// In micrometers.
pub spec fn meant_length(text: Str, unit: Unit) -> Length? {
  at = text.bytes.find('/') else return Length.of(try meant_undivided_length(text, unit))
  meant_quotient(try meant_undivided_length(text[..at], unit), text[at + 1..])
}

// In millionths of a degree.
pub spec fn meant_angle(text: Str) -> Length? {
  at = text.bytes.find('/') else return Length.of(try meant_undivided_angle(text))
  meant_quotient(try meant_undivided_angle(text[..at]), text[at + 1..])
}

// It has to leave no remainder.
spec fn meant_quotient(dividend: Int, after_slash: Str) -> Length? {
  divisor = try meant_divisor(after_slash)
  if dividend % divisor == 0 { Length.of(dividend / divisor) } else { none }
}

spec fn meant_divisor(text: Str) -> Int? {
  digits = unicode.trim(text).bytes
  if are_digits(digits) and 1 <= digits_value(digits) <= 1000 { digits_value(digits) } else { none }
}

spec fn are_digits(text: [u8]) -> Bool {
  every byte in text { '0' <= byte <= '9' }
}

// The places are given here again, so that a slip in the table of units is caught.
spec fn meant_undivided_length(text: Str, unit: Unit) -> Dividend? {
  typed = unicode.trim(text).lower_ascii()
  if typed.ends_with("mm") { return meant_number(typed[..typed.size - 2], 3) }
  if typed.ends_with("cm") { return meant_number(typed[..typed.size - 2], 4) }
  if typed.ends_with("m") { return meant_number(typed[..typed.size - 1], 6) }
  meant_number(typed, match unit {
    :millimeters => 3
    :centimeters => 4
    :meters => 6
  })
}

spec fn meant_undivided_angle(text: Str) -> Dividend? {
  typed = unicode.trim(text)
  meant_number(if typed.ends_with("°") { typed[..typed.size - 2] } else { typed }, 6)
}

spec fn meant_number(text: Str, places: Int) -> Dividend? {
  number = unicode.trim(text).bytes
  match try number.first() {
    '-' => -(try meant_unsigned(number[1..], places))
    '+' => meant_unsigned(number[1..], places)
    else => meant_unsigned(number, places)
  }
}

spec fn meant_unsigned(number: [u8], places: Int) -> Dividend? {
  mark = number.find_where(byte => byte is ',' | '.') else number.size
  (whole, decimals) = (number[..mark], number[min(mark + 1, number.size)..])
  if not can_be_read(whole, decimals, places) { return none }
  Dividend.of(shifted_value(whole, decimals, places))
}

spec fn digits_value(digits: [u8]) -> Int {
  last = digits.last() else return 0
  digits_value(digits[..digits.size - 1]) * 10 + last - '0'
}

// The whole part of a number after its decimal mark has moved `places` digits to the right.
spec fn shifted_value(whole: [u8], decimals: [u8], places: Int) -> Int {
  if places <= 0 { return digits_value(whole) }
  shifted_value(whole, decimals, places - 1) * 10
    + if places <= decimals.size { decimals[places - 1] - '0' } else { 0 }
}

spec fn is_exactly(value: Int, whole: [u8], decimals: [u8], places: Int) -> Bool {
  value == shifted_value(whole, decimals, places)
    and (every digit in whole { '0' <= digit <= '9' })
    and (every digit in decimals { '0' <= digit <= '9' })
    and every at in 0..decimals.size { at < places or decimals[at] == '0' }
}

// There's a digit, and the number is neither too fine, nor too large for every divisor.
spec fn can_be_read(whole: [u8], decimals: [u8], places: Int) -> Bool {
  value = shifted_value(whole, decimals, places)
  whole.size + decimals.size > 0
    and is_exactly(value, whole, decimals, places)
    and value <= 1000 * max_length
}

// It's in range without being divided.
spec fn can_be_kept(whole: [u8], decimals: [u8], places: Int) -> Bool {
  can_be_read(whole, decimals, places) and shifted_value(whole, decimals, places) <= max_length
}

// The laws below start from what a person writes, and not from how it's taken apart.

// `sign` is "+", "-" or nothing, and the others are digits.
pub spec data Numeral { sign: List<u8>, whole: List<u8>, decimals: List<u8> }

// With no decimals, the mark can be left out.
spec fn Numeral.is_written(self, text: [u8]) -> Bool {
  (@sign == "" or @sign == "+" or @sign == "-")
    and (text == @sign + @whole + "," + @decimals
      or text == @sign + @whole + "." + @decimals
      or (text == @sign + @whole and @decimals == ""))
}

// Whether it's `value` small units, if `scale` of those make one of its own.
spec fn Numeral.equals(self, value: Int, scale: Int) -> Bool {
  size = digits_value(@whole + @decimals) * scale
  value * 10.power(@decimals.size) == if @sign == "-" { -size } else { size }
}

spec fn micrometers_in(unit: Unit) -> Int {
  match unit {
    :millimeters => 1000
    :centimeters => 10_000
    :meters => 1_000_000
  }
}

// A number that's in range and isn't too fine is accepted, alone or with its unit right after it.
pub proof fn length_is_read(text: Str, number: Str, numeral: Numeral, unit: Unit, default: Unit) {
  require numeral.is_written(number), can_be_kept(numeral.whole, numeral.decimals, unit.places)
  require (text == number and unit == default) or text == number + unit.symbol

  claim numeral.equals(read_length(text, default), micrometers_in(unit))

  number_is_read(number, numeral, unit.places)
  unit_is_found(text, number, unit, default)
}

pub proof fn angle_is_read(text: Str, number: Str, numeral: Numeral) {
  require numeral.is_written(number), can_be_kept(numeral.whole, numeral.decimals, 6)
  require text == number or text == number + "°"

  claim numeral.equals(read_angle(text), 1_000_000)

  number_is_read(number, numeral, 6)
  degree_sign_is_found(text, number)
}

// Text that's a measurement by itself is never taken for a division.
pub proof fn undivided_length_is_read(text: Str, length: Length, unit: Unit) {
  require meant_undivided_length(text, unit) == length

  claim read_length(text, unit) == length

  length_has_no_slash(text, unit)
}

pub proof fn undivided_angle_is_read(text: Str, angle: Length) {
  require meant_undivided_angle(text) == angle

  claim read_angle(text) == angle

  angle_has_no_slash(text)
}

// A division is accepted if there's an exact share, and gives nothing else, so equal bays always
// add up to the whole.
pub proof fn length_is_divided(text: Str, whole: Str, parts: Str, share: Length, unit: Unit) {
  require text == whole + "/" + parts
  require meant_undivided_length(whole, unit) is not none, meant_divisor(parts) is not none

  claim meant_divisor(parts) is some(count)
    and (read_length(text, unit) returns length and length == share)
      == (meant_undivided_length(whole, unit) is some(total) and share * count == total)

  length_has_no_slash(whole, unit)
  slash_is_found(text, whole, parts)
}

pub proof fn angle_is_divided(text: Str, whole: Str, parts: Str, share: Length) {
  require text == whole + "/" + parts
  require meant_undivided_angle(whole) is not none, meant_divisor(parts) is not none

  claim meant_divisor(parts) is some(count)
    and (read_angle(text) returns angle and angle == share)
      == (meant_undivided_angle(whole) is some(total) and share * count == total)

  slash_is_found(text, whole, parts)
}

// Two numbers make a point, and the first is the one that runs east.
pub proof fn coordinates_are_read(text: Str, east: Str, north: Str, unit: Unit) {
  require is_word(east), text == east + ";" + north
  require meant_length(east, unit) is some(x) and x.abs() <= geometry.max_coordinate
  require meant_length(north, unit) is some(y) and y.abs() <= geometry.max_coordinate

  claim read_entry(text, unit) is :absolute(at)
    and at.x == read_length(east, unit)
    and at.y == read_length(north, unit)

  prove text.bytes.find(';') == east.size
  prove text[..east.size] == east and text[east.size + 1..] == north
}

pub proof fn offsets_are_read(text: Str, east: Str, north: Str, unit: Unit) {
  require is_word(east), text == "@" + east + ";" + north
  require meant_length(east, unit) is not none, meant_length(north, unit) is not none

  claim read_entry(text, unit) == :relative(read_length(east, unit), read_length(north, unit))

  prove text.bytes.find(';') == east.size + 1
  prove unicode.trim(text[..east.size + 1]) == "@" + east and text[east.size + 2..] == north
  prove unicode.trim(text[..east.size + 1])[1..] == east
}

pub proof fn leg_is_read(text: Str, length: Str, angle: Str, unit: Unit) {
  require is_word(length), not angle.has(';'), text == length + "<" + angle
  require meant_length(length, unit) is not none, meant_angle(angle) is not none

  claim read_entry(text, unit) == :polar(read_length(length, unit), read_angle(angle))

  prove not text.has(';') and text.bytes.find('<') == length.size
  prove text[..length.size] == length and text[length.size + 1..] == angle
  prove utf8_chars(length)[0] == length[0]
  prove not length.is_blank() and unicode.trim(length) == length
}

// It has no space or separator. A number is one, with or without its unit.
spec fn is_word(text: [u8]) -> Bool {
  text.size > 0 and every byte in text { is_visible(byte) and byte is not ';' | '<' | '@' }
}

// Stet's library gives digits the same value as this file does.
proof fn digits_are_decimal(digits: [u8]) {
  claim if are_digits(digits) { value_of_digits(digits, 10) == digits_value(digits) }

  if digits.size > 0 { digits_are_decimal(digits[..digits.size - 1]) }
}

// A number is no less than its first digits, so one that's in range never overflows on the way.
proof fn digits_only_add(digits: [u8], count: Int) {
  require 0 <= count <= digits.size, every digit in digits { '0' <= digit <= '9' }

  claim 0 <= digits_value(digits[..count]) <= digits_value(digits)
}

proof fn places_only_add(whole: [u8], decimals: [u8], fewer: Int, places: Int) {
  require 0 <= fewer <= places, digits_value(whole) >= 0
  require every digit in decimals { '0' <= digit <= '9' }

  claim 0 <= shifted_value(whole, decimals, fewer) <= shifted_value(whole, decimals, places)
}

spec fn is_visible(byte: u8) -> Bool { ' ' < byte <= '~' }

proof fn needs_no_trim(text: Str) {
  require text.size > 0, is_visible(text[0]), is_visible(text[text.size - 1])

  claim unicode.trim(text) == text
}

proof fn degree_sign_is_kept(text: Str, number: Str) {
  require is_plain(number), text == number + "°"

  claim unicode.trim(text) == text
}

// It has nothing that could be taken for a space, a unit or a division.
spec fn is_plain(number: [u8]) -> Bool {
  number.size > 0 and every byte in number { '+' <= byte <= '9' and byte != '/' }
}

proof fn unit_is_found(text: Str, number: Str, unit: Unit, default: Unit) {
  require is_plain(number)
  require (text == number and unit == default) or text == number + unit.symbol

  claim not text.has('/')
  claim meant_undivided_length(text, default) == meant_number(number, unit.places)

  needs_no_trim(text)
  needs_no_trim(number)
  prove text.lower_ascii() == text
}

proof fn degree_sign_is_found(text: Str, number: Str) {
  require is_plain(number), text == number or text == number + "°"

  claim not text.has('/') and meant_undivided_angle(text) == meant_number(number, 6)

  if text == number { needs_no_trim(text) } else { degree_sign_is_kept(text, number) }
}

proof fn number_is_read(text: Str, numeral: Numeral, places: Int) {
  require numeral.is_written(text),
    can_be_kept(numeral.whole, numeral.decimals, places),
    places >= 0

  claim is_plain(text)
  claim meant_number(text, places) is some(value)
    and value.abs() <= max_length
    and numeral.equals(value, 10.power(places))

  needs_no_trim(text)
  digits_only_add(numeral.whole, numeral.whole.size)
  places_only_add(numeral.whole, numeral.decimals, 0, places)
  shifted_is_scaled(numeral.whole, numeral.decimals, places)
}

proof fn shifted_is_scaled(whole: [u8], decimals: [u8], places: Int) {
  require places >= 0, every at in 0..decimals.size { at < places or decimals[at] == '0' }

  claim shifted_value(whole, decimals, places) * 10.power(decimals.size)
    == digits_value(whole + decimals) * 10.power(places)
}

proof fn slash_is_found(text: Str, before: Str, after: Str) {
  require text == before + "/" + after, not before.has('/')

  claim text.bytes.find('/') == before.size
  claim text[..before.size] == before and text[before.size + 1..] == after
}

proof fn trim_keeps_slash(text: Str) {
  claim if text.has('/') { unicode.trim(text).has('/') }
}

proof fn length_has_no_slash(text: Str, unit: Unit) {
  claim if text.has('/') { meant_undivided_length(text, unit) is none }

  trim_keeps_slash(text)
  typed = unicode.trim(text).lower_ascii()
  prove if text.has('/') { typed.has('/') }
}

proof fn angle_has_no_slash(text: Str) {
  claim if text.has('/') { meant_undivided_angle(text) is none }

  trim_keeps_slash(text)
}
