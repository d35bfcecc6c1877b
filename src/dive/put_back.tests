import ../onlooker
import ../pilot { with_jars }

test "putting back empties only the latest jar, and leaves all else in the sea as it was" {
  var dive = with_jars(Dive.new(1), [:salp, :glass_squid, :moon_jelly, :sea_angel]).dive
  for _ in 0..3 { dive.arm.push_lever(:wrist, :anticlockwise) }
  for _ in 0..8 { dive.tick() }
  for score in [90, 80, 20, 0] {
    before = copy dive
    latest = before.specimens[before.specimens.size - 1].animal
    dive.put_back()
    expect dive.score() == score and dive.specimens == before.specimens[..before.specimens.size - 1]
    expect dive.free[..7] + dive.free[8..] == before.free
    expect dive.free[7] == Creature { ..latest, position: dive.free[7].position }
    expect (dive.in_jar_frame()[7] - vec(29.0, 0.0)).length() < 1e-9
    expect onlooker.is_same(Dive { ..dive, free: before.free, specimens: before.specimens }, before)
  }
}

fn Dive.ignores_put_back(self) -> Bool {
  var trial = copy self
  trial.put_back()
  onlooker.is_same(trial, self)
}

test "nothing is put back from empty jars, while the lid opens after a miss, or after the dive" {
  expect Dive.new(1).ignores_put_back()
  var dive = with_jars(Dive.new(1), [:salp]).dive
  expect dive.shut_lid() == :missed
  for _ in 0..lid_ticks {
    expect dive.ignores_put_back()
    dive.tick()
  }

  expect not dive.ignores_put_back()
  if each(false, true) { dive.surface() } else { dive.ticks = battery_ticks }
  expect dive.ignores_put_back()
}

test "a specimen is put back nearer if 10 cm out is too far into the seabed, or above the sea" {
  // The jar points straight down or straight up, and the last has just enough room.
  (held, out, height) = each(
    (Arm.new(0.0, -120.0, -60.0), 5.0, 3.5),
    (Arm.new(0.0, -138.0, -42.0), 0.0, 3.39),
    (Arm.new(50.0, -50.0, 0.0), 3.0, 72.07),
    (Arm.new(0.0, -106.0, -74.0), 10.0, 3.21),
  )

  var dive = with_jars(empty_sea(held), [:moon_jelly]).dive
  dive.put_back()
  expect dive.specimens.is_empty()
  expect (dive.free[0].position - vec(held.pose().jar.base.x, height)).length() < 0.01
  expect dive.in_jar_frame()[0].x.is_near(19.0 + out, 1e-9)
}

test "a specimen stays sealed if an edge leaves it no room even at the mouth" {
  held = each(Arm.new(0.0, -140.0, -40.0), Arm.new(10.0, -10.0, 0.0))
  expect with_jars(empty_sea(held), [:moon_jelly]).dive.ignores_put_back()
}

// Returns arms at even steps from end stop to end stop, apart from those that the seabed rules out.
fn reachable_arms() -> List<Arm> {
  var arms = List<Arm>()
  for shoulder in -100..=100 by 20 {
    for elbow in -155..=155 by 31 {
      for wrist in -135..=135 by 15 { arms.push(Arm.new(F64(shoulder), F64(elbow), F64(wrist))) }
    }
  }

  arms.filter(held => held.pose().jar.corners().all(corner => corner.y >= 0.0))
}

test "wherever the jar is, B puts a specimen outside it, as far out as has room, or does nothing" {
  stocked = with_jars(empty_sea(), [each(Species.all)]).dive
  var shortened = 0, refused = 0
  for held in reachable_arms() {
    var dive = Dive { ..stocked, arm: held }
    at_mouth = Creature { ..stocked.specimens[0].animal, position: held.pose().jar.mouth() }
    if dive.ignores_put_back() {
      refused += 1
      for out in 0..=10 {
        position = at_mouth.position + held.pose().jar.facing * F64(out)
        expect past_edge(Creature { ..at_mouth, position }) > 3.0
      }

      continue
    }

    dive.put_back()
    (animal, local) = (dive.free[0], dive.in_jar_frame()[0])
    expect local.x >= 19.0 - 1e-9
    expect local.y.abs() < 1e-9 and past_edge(animal) <= 3.0 and dive.is_clear_of_glass(animal)
    expect not dive.would_catch()
    if local.x.is_near(29.0, 1e-9) { continue }

    shortened += 1
    further = Creature { ..animal, position: animal.position + held.pose().jar.facing }
    expect local.x < 29.0 and past_edge(further) > 3.0
    dive.tick()
    expect past_edge(dive.free[0]) <= 3.0 and dive.is_clear_of_glass(dive.free[0])

    // The edge has now moved it back into the sea, but not so far that it can be sealed again.
    expect not dive.would_catch()
  }

  expect shortened >= 100 and refused >= 10
}
