const white = tint(255.0, 255.0, 255.0)

// Each dot is a centimeter.
fn small_picture() -> Picture { Picture.new(3, 2, vec(0.0, 0.0), vec(6.0, 8.0)) }

fn Picture.lines(self) -> List<Text> {
  var frame = Frame.new((@columns, @rows))
  @paint(edit frame, _ => white)
  frame.text().lines().map(line => copy line.trim_end())
}

test "up in the sea is up on the screen" {
  var picture = small_picture()
  picture.path([vec(0.5, 7.5), vec(0.5, 0.5), vec(5.5, 0.5)], white)
  expect picture.lines() == ["⡇", "⣇⣀⣀"]
}

test "a line is cut off at the edges, and doesn't wrap round" {
  var picture = small_picture()
  picture.line(vec(-9.5, 7.5), vec(20.5, 7.5), white)
  picture.line(vec(5.5, -9.5), vec(5.5, 0.5), white)
  expect picture.lines() == ["⠉⠉⠉", "  ⢀"]
}

test "a full veil hides a line, and no veil leaves it alone" {
  var blank = small_picture(), lined = small_picture()
  lined.line(vec(0.5, 7.5), vec(5.5, 7.5), white)
  lined.veil(white, _ => 0.0)
  expect lined.lines()[0] == "⠉⠉⠉"
  lined.veil(white, _ => 1.0)
  blank.veil(white, _ => 1.0)
  expect lined.lines() == blank.lines()
}

test "the background gives way in each character that's drawn over" {
  var picture = small_picture()
  picture.line(vec(0.5, 7.5), vec(5.5, 7.5), white)
  picture.recede()
  picture.dot(vec(2.5, 4.5), white)
  expect picture.lines()[0] == "⠉⡀⠉"
}
