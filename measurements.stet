// Reads and writes measurements as an architect types them. A comma or a point starts a number's
// decimals, only a semicolon separates coordinates, and a slash divides the measurement before it.

part notation

import unicode
import ./geometry { Angle, Length, Point, max_length }
import ./refusals { Refusal }

// `places` is how many decimal places of the unit reach down to a micrometer.
pub table Unit | symbol: Str | places: Size {
  millimeters  | "mm"        | 3
  centimeters  | "cm"        | 4
  meters       | "m"         | 6
}

const angle_places = 6
const max_divisor = 1000

// The edge of the drawing applies to a quotient, so a number is read if any divisor could bring it
// into range.
const max_dividend = max_length * max_divisor

type Divisor = Int where 1 <= it <= max_divisor
type Dividend = Int where -max_dividend <= it <= max_dividend

// What can be typed when a point is wanted.
pub type Entry =
  | distance(Length)          // 4,2
  | absolute(Point)           // 4,2;3
  | relative(Length, Length)  // @4,2;3
  | polar(Length, Angle)      // @4,2<30, or 4,2<30
  | heading(Angle?)           // <30, or < alone to unlock

// `unit` is for lengths that don't name their own.
pub fn read_entry(text: Str, unit: Unit) -> Entry fails Refusal {
  claim if meant_entry(text, unit) is some(meant) { succeeds and result == meant } else { fails }

  // Only a semicolon makes coordinates. With no semicolon and no angle, the text is one length.
  claim if succeeds { (result is :absolute(_) | :relative(_, _)) == text.has(';') }
  claim if succeeds and not text.has(';') and not text.has('<') {
    result == :distance(read_length(text, unit))
  }

  if text.cut(';') is (first, some(second)) {
    if unicode.trim(first).strip_prefix("@") is some(east) {
      return :relative(read_length(east, unit), read_length(second, unit))
    }

    x = geometry.Coordinate.of(read_length(first, unit)) else fail :out_of_range
    y = geometry.Coordinate.of(read_length(second, unit)) else fail :out_of_range
    return :absolute(Point { x, y })
  }

  if text.cut('<') is (length, some(angle)) {
    if length.is_blank() {
      return :heading(if angle.is_blank() { none } else { read_angle(angle) })
    }

    return :polar(read_length(unicode.trim(length).trim_prefix("@"), unit), read_angle(angle))
  }

  :distance(read_length(text, unit))
}

pub fn read_length(text: Str, default_unit: Unit) -> Length fails Refusal {
  claim if meant_length(text, default_unit) is some(meant) {
    succeeds and result == meant
  } else {
    fails
  }

  (dividend, divisor) = split_division(text)
  divide(read_undivided_length(dividend, default_unit), divisor)
}

// Reads degrees. The angle is kept as it's typed, since turning by -90 isn't turning by 270.
pub fn read_angle(text: Str) -> Angle fails Refusal {
  claim if meant_angle(text) is some(meant) { succeeds and result == meant } else { fails }

  (dividend, divisor) = split_division(text)
  divide(read_number(unicode.trim(dividend).trim_suffix("°"), angle_places), divisor)
}

// Returns the measurement's own text, and its divisor, which is 1 if there's no slash.
fn split_division(text: Str) -> (Str, Divisor) fails Refusal {
  (dividend, some(digits)) = text.cut('/') else return (text, 1)
  (dividend, read_divisor(digits))
}

fn read_divisor(text: Str) -> Divisor fails Refusal {
  claim if meant_divisor(text) is some(meant) {
    succeeds and result == meant
  } else {
    fails :unreadable
  }

  digits = unicode.trim(text)
  proof digits_are_decimal(digits)
  number = digits.parse_digits(10) else fail :unreadable
  Divisor.of(number) else fail :unreadable
}

// What's typed is never rounded, so a division that leaves a remainder is refused.
fn divide(dividend: Dividend, divisor: Divisor) -> Length fails Refusal {
  if dividend % divisor != 0 { fail :too_precise }
  Length.of(dividend / divisor) else fail :out_of_range
}

fn read_undivided_length(text: Str, default_unit: Unit) -> Dividend fails Refusal {
  claim if meant_undivided_length(text, default_unit) is some(meant) {
    succeeds and result == meant
  } else {
    fails
  }

  // A French keyboard types digits with Caps Lock on, so a unit often comes in capitals.
  trimmed = unicode.trim(text).lower_ascii()

  // Meters come last in the table, since the other symbols end in "m" too.
  for unit in Unit.all {
    if trimmed.strip_suffix(unit.symbol) is some(number) { return read_number(number, unit.places) }
  }

  read_number(trimmed, default_unit.places)
}

// Returns the number times 10 to the power of `places`. The trim has to know Unicode, since French
// puts a no-break space before a unit.
fn read_number(text: Str, places: Size) -> Dividend fails Refusal {
  claim if meant_number(text, places) is some(meant) { succeeds and result == meant } else { fails }

  number = unicode.trim(text)
  if number.strip_prefix("-") is some(digits) { return -read_unsigned(digits, places) }
  read_unsigned(number.trim_prefix("+"), places)
}

fn read_unsigned(number: [u8], places: Size) -> Dividend fails Refusal {
  claim if meant_unsigned(number, places) is some(meant) {
    succeeds and result == meant
  } else {
    fails
  }

  // A comma or a point, wherever it is, starts the decimals.
  claim if succeeds {
    every at in 0..number.size {
      if number[at] is ',' | '.' { is_exactly(result, number[..at], number[at + 1..], places) }
    }
  }

  claim if succeeds and not number.has(',') and not number.has('.') {
    is_exactly(result, number, [], places)
  }

  claim every at in 0..number.size {
    if number[at] is ',' | '.' and can_be_read(number[..at], number[at + 1..], places) { succeeds }
  }

  claim if can_be_read(number, [], places) { succeeds }

  mark = number.find_where(byte => byte is ',' | '.') else return scale_digits(number, [], places)
  scale_digits(number[..mark], number[mark + 1..], places)
}

// Moves the decimal mark `places` digits to the right.
fn scale_digits(whole: [u8], decimals: [u8], places: Size) -> Dividend fails Refusal {
  claim if succeeds { is_exactly(result, whole, decimals, places) }
  claim succeeds == can_be_read(whole, decimals, places)

  if whole.is_empty() and decimals.is_empty() { fail :unreadable }
  if not whole.all(byte => byte.is_digit()) { fail :unreadable }
  if not decimals.all(byte => byte.is_digit()) { fail :unreadable }
  if decimals[min(places, decimals.size)..].any(digit => digit != '0') { fail :too_precise }

  proof places_only_add(whole, decimals, 0, places)
  var total: Dividend = 0
  for at, digit in whole {
    invariant total == digits_value(whole[..at])

    proof digits_only_add(whole, at + 1)
    total = append_digit(total, digit)
  }

  for place in 0..places {
    invariant total == shifted_value(whole, decimals, place)

    proof places_only_add(whole, decimals, place + 1, places)
    total = append_digit(total, decimals.get(place) else '0')
  }

  total
}

fn append_digit(total: Dividend, digit: u8) -> Dividend fails Refusal {
  Dividend.of(i128(total) * 10 + Int(digit) - '0') else fail :out_of_range
}

// Writes a length exactly, with a decimal comma, as in "4,2 m". It can be typed back in.
export fn length_text(length: Int, unit: Unit) -> Text {
  "{decimal_text(length, unit.places)} {unit.symbol}"
}

// Writes an angle exactly, with a decimal comma, as in "22,5°". It can be typed back in.
export fn angle_text(angle: Angle) -> Text { "{decimal_text(angle, angle_places)}°" }

fn decimal_text(number: Int, places: Size) -> Text {
  digits = "{number}".trim_prefix("-").pad_start(places + 1, '0')
  var text: Text = if number < 0 { "-" } else { "" }
  text.add(digits.first_bytes(digits.size - places))
  var decimals = digits.last_bytes(places)
  while decimals.strip_suffix("0") is some(shorter) { decimals = shorter }
  if not decimals.is_empty() { text.add(",{decimals}") }
  text
}
