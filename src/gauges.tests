import ./dive { empty_sea }

test "the battery's bar empties as its clock runs down" {
  var dive = empty_sea(), frame = Frame.new((80, 1))
  for _ in 0..60 * sea.ticks_per_second { dive.tick() }
  draw_supplies(edit frame, dive)
  expect frame.text().trim()
    == "Battery ███████████████░░░░░ 3:00    Jars [ ][ ][ ][ ][ ]    Score 0"
}
