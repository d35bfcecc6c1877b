// A salp is under the jar's sloping side, and the base is to its right, where the gap is narrower.
fn wedging(center: Vec) -> Jar {
  slope = Jar { base: vec(0.0, 0.0), facing: sea.heading(160.0) }
  Jar { ..slope, base: center - slope.to_sea(vec(12.0, 13.02)) }
}

test "an animal that's carried into a wedge is only shoved by the glass, which it never enters" {
  start = vec(100.0, 1.8)
  (before, after) = (wedging(start), wedging(start - vec(0.0, 0.2)))
  expect not is_pinned(Creature { species: :salp, position: start }, before, after)
  end = landing(:salp, start, start + vec(4.0, 0.0), before, after)
  expect (end - start).length() < 0.2 and after.to_local(end).y.is_near(13.02, 1e-9)
}

test "an animal with no room to be shoved is pinned, until the jar lifts" {
  animal = Creature { species: :salp, position: vec(100.0, 1.6) }
  at = wedging(animal.position)
  expect is_pinned(animal, at, wedging(animal.position - vec(0.0, 0.2)))
  expect not is_pinned(animal, at, each(at, wedging(animal.position + vec(0.0, 0.2))))
}
