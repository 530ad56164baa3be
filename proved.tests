import ./samples { helper, line }

test "the law on typed coordinates applies to a real session" {
  var prompter = Prompter.new(:meters)
  prompter.start(line())
  clicks = each(true, false)
  expect type_coordinates(edit prompter, "0;0", Point { x: 0, y: 0 }, clicks) is none
  group = type_coordinates(edit prompter, "4,2;3", Point { x: 4_200_000, y: 3_000_000 }, clicks)
  expect group?.edits.size == 1
}

test "so does the law on helpers" {
  var prompter = Prompter.new(:meters)
  prompter.start(line())
  middle = Call.start(helper(:middle))
  first: List<Call> = [middle, :set_text("0;0".bytes), :enter, :set_text("2;2".bytes), :enter]
  second: List<Call> = [middle, :set_text("2;0".bytes), :enter, :set_text("4;8".bytes)]
  last = each(Call.click, Call.enter, Call.cancel)
  (groups, is_finished) = use_helpers(edit prompter, first + second + [last, last])
  expect prompter.depth() == 0 and is_finished == (last is not :cancel)
  expect groups.size == if is_finished { 1 } else { 0 }
}
