fn Arm.run(edit self, seconds: Int) {
  for _ in 0..seconds * sea.ticks_per_second { @tick() }
}

test "a straight arm points the jar up" {
  jar = Arm.new(0.0, 0.0, 0.0).pose().jar
  expect (jar.mouth() - vec(80.0, 78.0)).length() < 1e-9
}

test "the jar's facing has length 1, as its frame needs" (shoulder: i8, elbow: i16, wrist: i16) {
  facing = Arm.new(F64(shoulder), F64(elbow), F64(wrist)).pose().jar.facing
  expect facing.length_squared().is_near(1.0, 1e-12) and facing.max_abs_component() <= 1.0
}

test "a lever goes up to its top notch, and the other key stops it" {
  var arm = Arm.new()
  for expected in [-1, -2, -3, -3] {
    arm.push_lever(:elbow, :clockwise)
    expect arm.motor(:elbow).lever == expected
  }

  arm.push_lever(:elbow, :anticlockwise)
  expect arm.motor(:elbow).lever == 0
}

test "a joint turns at its notch's speed, and leaves the others alone" {
  joint = each(Joint.all)
  var arm = Arm.new(0.0, 0.0, 0.0)
  arm.push_lever(joint, :anticlockwise)
  arm.run(4)
  arm.stop()
  arm.run(2)
  for other in Joint.all {
    expected = if other == joint { 4.0 * joint.speeds[1] } else { 0.0 }
    expect arm.motor(other).angle.is_near(expected, 0.01)
  }
}

test "a joint lets go of its lever at its end stop" {
  var arm = Arm.new(0.0, 0.0, 0.0)
  arm.push_lever(:wrist, :clockwise)
  arm.run(12)
  expect arm.motor(:wrist).lever == 0 and arm.motor(:wrist).angle.is_near(-135.0, 1.0)
}

test "the arm stays within its end stops and above the seabed" (pushes: List<(Joint, Turn)>) {
  var arm = Arm.new()
  for (joint, turn) in pushes.first_items(20) {
    for _ in 0..top_notch { arm.push_lever(joint, turn) }
    for _ in 0..40 {
      arm.tick()
      expect Joint.all.all(each => arm.motor(each).angle.abs() <= each.end_stop)
      expect arm.pose().elbow.y >= 0.0 and arm.pose().jar.corners().all(corner => corner.y >= 0.0)
    }
  }
}
