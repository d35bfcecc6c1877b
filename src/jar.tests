test "a point goes to the jar's frame and back" {
  upright = Jar { base: vec(50.0, 20.0), facing: vec(0.0, 1.0) }
  expect upright.to_local(vec(47.0, 30.0)) == vec(10.0, 3.0)
  expect upright.to_sea(vec(10.0, 3.0)) == vec(47.0, 30.0)
}

test "a body goes in by the mouth, as far as the base" {
  expect (slide(vec(40.0, 0.0), vec(-40.0, 0.0), 5.0) - vec(5.02, 0.0)).length() < 1e-9
}

test "no speed takes a body through the base or a side" {
  expect slide(vec(-20.0, 0.0), vec(200.0, 0.0), 4.5).x < -4.5
  expect slide(vec(10.0, 20.0), vec(10.0, -200.0), 4.5).y > 13.0
  expect slide(vec(10.0, 0.0), vec(10.0, -200.0), 4.5).y > -4.0
}

test "a lip guides in a body that's a little off line" {
  inside = slide(vec(30.0, 5.5), vec(5.0, 5.5), 5.0)
  expect inside.x < 10.0 and inside.y < 3.5
}

test "a body is inside only when none of it sticks out" {
  expect encloses(vec(14.0, 3.5), 5.0) and encloses(vec(5.0, -3.5), 5.0)
  expect not encloses(each(vec(14.01, 0.0), vec(4.99, 0.0), vec(9.0, 3.51), vec(9.0, -3.51)), 5.0)
}

test "a body that rests in a corner is inside" {
  expect encloses(slide(vec(10.0, 0.0), vec(-10.0, each(-20.0, 20.0)), 6.0), 6.0)
}

test "a body that passes by is one that the glass wouldn't have moved" {
  radius = each(4.5, 6.0)
  var spots = List<Vec>()
  for gap in [radius - 0.5, radius + 0.01, radius + 0.03] {
    for x in [-gap, 9.0, 19.0 + gap] {
      for y in [-8.5 - gap, -8.5, 0.0, 8.5, 8.5 + gap] { spots.push(vec(x, y)) }
    }
  }

  for from in spots {
    clear_by = max((from.x - 9.5).abs() - 9.5, from.y.abs() - 8.5) - radius
    expect passes_by(from, from, radius) == (clear_by > 0.02)
    for to in spots.filter(spot => passes_by(from, spot, radius)) {
      expect (slide(from, to, radius) - to).length() < 1e-9
    }
  }
}

test "the shortest move into the jar goes straight through the glass" {
  for (center, needed) in [
    (vec(9.0, 3.0), 0.0),
    (vec(20.0, -3.5), 6.0),
    (vec(-10.0, 0.0), 15.0),
    (vec(9.0, 20.5), 17.0),
    (vec(17.0, -7.5), 5.0),
    (vec(-7.0, 8.5), 13.0),
  ] {
    expect move_to_enclose(center, 5.0) == needed
  }
}
