import ./samples { line }

test "the law on typed coordinates applies to a real session" {
  var prompter = Prompter.new(:meters)
  prompter.start(line())
  clicks = each(true, false)
  expect type_coordinates(edit prompter, "0;0", Point { x: 0, y: 0 }, clicks) is none
  group = type_coordinates(edit prompter, "4,2;3", Point { x: 4_200_000, y: 3_000_000 }, clicks)
  expect group?.edits.size == 1
}
