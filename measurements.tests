test "a comma is a decimal comma" {
  expect read_entry("3,5", :meters) == :distance(3_500_000)
  expect read_entry("3,5;2,25", :meters) == :absolute(Point { x: 3_500_000, y: 2_250_000 })
  expect read_entry("@3,5;-,5", :meters) == :relative(3_500_000, -500_000)
  expect read_entry(each("@3,5<22,5", " 3,5 < 22,5° "), :meters) == :polar(3_500_000, 22_500_000)
}

test "an angle alone is a heading" {
  expect read_entry("<-90", :meters) == :heading(-90_000_000)
  expect read_entry(" < ", :meters) == :heading(none)
}

test "coordinates with a comma between them are refused" {
  expect read_entry(each("@3,5", "3, 5", "3.5,2", "3,5,2", "3,5,2,5"), :meters) fails :unreadable
}

test "text with no clear meaning is refused" {
  text = each(
    "",
    ",",
    "-",
    "m",
    "--1",
    "-+1",
    "1 500",
    "1.500,5",
    "1e3",
    "2m50",
    "3 ft",
    "1;",
    ";1",
    "1;2;3",
    "1;2<3",
    "1<",
    "1<2<3",
    "@<30",
    "1;@2",
    "30°",
    "<30m",
    "٣",
  )
  expect read_entry(text, :meters) fails :unreadable
}

test "a length can name its unit" {
  text =
    each("4,2m", "4.2 m", "420cm", "420CM", "+4200", "4200, mm", "4,2\u{202f}m", "4,2\u{a0}m\u{a0}")
  expect read_length(text, :millimeters) == 4_200_000
}

test "any kind of space may come before, between and after an entry's parts" {
  parts = each("@ 3,5 m ; -4 cm", "3,5 ; 4", "@ 3,5 m < 30 °", "3,5 < 30", "3,5 mm", "< 30", "<")
  space = each(" ", "\t", "\u{a0}", "\u{202f}")
  expect read_entry(" {parts} ".replace(" ", space), :meters)
    == read_entry(parts.replace(" ", ""), :meters)
}

test "nothing is rounded" {
  expect read_length("0,000001", :meters) == 1
  expect read_length("0,100000000000000000000000", :meters) == 100_000
  expect read_length("0,0000011", :meters) fails :too_precise
  expect read_length("1,0005", :millimeters) fails :too_precise
  expect read_angle("33,3333333") fails :too_precise
}

test "a number beyond the drawing is refused" {
  expect read_length("4000000000", :meters) == max_length
  expect read_length("4000000000,000001", :meters) fails :out_of_range
  expect read_length("9".repeat(100), :meters) fails :out_of_range
  expect read_entry("0;1000000000,000001", :meters) fails :out_of_range
}

test "a slash divides just the measurement before it" {
  expect read_entry("7,35/2", :meters) == :distance(3_675_000)
  expect read_entry("9;-3/4", :meters) == :absolute(Point { x: 9_000_000, y: -750_000 })
  expect read_entry("@+9/2;3", :meters) == :relative(4_500_000, 3_000_000)
  expect read_entry("10/4<90", :meters) == :polar(2_500_000, 90_000_000)
  expect read_entry("@10<90°/4", :meters) == :polar(10_000_000, 22_500_000)
  expect read_entry("<-720/2", :meters) == :heading(-360_000_000)
}

test "any kind of space may come around a slash" {
  space = each("", " ", "\t", "\u{a0}", "\u{202f}")
  expect read_length("45 CM / 3 ".replace(" ", space), :meters) == 150_000
  expect read_angle("90 ° / 4 ".replace(" ", space)) == 22_500_000
}

test "a divisor is a whole number from 1 to 1000" {
  expect read_length(each("2/1", "2000/1000", "14/007", "4/{"0".repeat(100)}2"), :meters)
    == 2_000_000
}

test "anything else after a slash is unreadable" {
  divisor = each(
    "",
    " ",
    "0",
    "1001",
    "-2",
    "+2",
    "2,",
    "2.0",
    "2m",
    "2°",
    "2/2",
    "/2",
    "1 0",
    "1e1",
    "1_0",
    "٢",
    "18446744073709551618",
  )
  text = "{each("1001", "0,0000001", "9".repeat(100))}/{divisor}"
  expect read_length(text, :meters) fails :unreadable
  expect read_angle(text) fails :unreadable
}

test "a slash needs a measurement of the right kind before it" {
  text = each("/", "/2", "-/2", "m/2", "@4/2", "90°/2", "</2", "<4m/2", "/2<30", "4;/2", "@/2;4")
  expect read_entry(text, :meters) fails :unreadable
}

test "a quotient is never rounded" {
  expect read_length("0,000003/3", :meters) == 1
  expect read_length(
    each("10/3", "-10/3", "0,000001/2", "1 mm/16", "0,0000005/1"),
    :meters,
  ) fails :too_precise
  expect read_entry(
    each("10/3;0", "@0;10/3", "10/3<0", "1<360/7", "<360/7"),
    :meters,
  ) fails :too_precise
}

test "the edge of the drawing applies to the quotient" {
  corner = Point { x: geometry.max_coordinate, y: -geometry.max_coordinate }
  expect read_entry("2000000000/2;-1000000000000/1000", :meters) == :absolute(corner)
  expect read_entry("2000000000,000002/2;0", :meters) fails :out_of_range
  expect read_length("4000000000000/1000", :meters) == max_length
  expect read_angle("-4000000000000/1000") == -max_length

  text =
    each("4000000000000", "8000000000,000002/2", "4000000000000,001/1000", "{"9".repeat(100)}/9")
  expect read_length(text, :meters) fails :out_of_range
  expect read_angle(text) fails :out_of_range
}

test "a multiple divides back exactly, and its neighbors are refused" (
  quotient: Length,
  divisor: Divisor,
  extra: u16,
  unit: Unit,
) {
  remainder = Int(extra) % divisor
  whole = quotient * divisor
  expect read_length("{length_text(whole, unit)}/{divisor}", :meters) == quotient
  expect read_angle("{angle_text(whole)}/{divisor}") == quotient
  if remainder == 0 { return }
  neighbor = if whole > 0 { whole - remainder } else { whole + remainder }
  expect read_length("{length_text(neighbor, unit)}/{divisor}", :meters) fails :too_precise
  expect read_angle("{angle_text(neighbor)}/{divisor}") fails :too_precise
}

test "measurements are written with a decimal comma" {
  expect length_text(4_200_000, :meters) == "4,2 m"
  expect length_text(-50, :centimeters) == "-0,005 cm"
  expect length_text(0, :millimeters) == "0 mm"
  expect length_text(Int.min_value(), :meters) == "-9223372036854,775808 m"
  expect angle_text(90_000_000) == "90°"
}

test "what's written reads back the same" (length: Length, written: Unit, default: Unit) {
  text = length_text(length, written)
  expect read_entry(text, default) == :distance(length)
  expect read_entry(text.replace(",", "."), default) == :distance(length)
  expect read_angle(angle_text(length)) == length
}

test "digits are worth what their places say" (meters: u16, millimeters: u16) {
  decimals = Int(millimeters) % 1000
  text = "{meters},{decimals.zero_pad(3)}"
  expect read_length(text, :meters) == Int(meters) * 1_000_000 + decimals * 1000
}
