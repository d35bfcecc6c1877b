import ./sea { vec }
import ./water { Paddle }

const animal = vec(82.0, 38.0)
const jar_on_right = Jar { base: vec(115.0, 38.0), facing: vec(-1.0, 0.0) }
const jar_on_left = Jar { base: vec(49.0, 38.0), facing: vec(1.0, 0.0) }

fn running_right(speed: F64) -> Water {
  var water = Water.still()
  for _ in 0..10 {
    water.tick([-8.0, -4.0, 0.0, 4.0, 8.0].map(y => Paddle {
      position: animal + vec(0.0, y),
      velocity: vec(speed, 0.0),
    }))
  }

  water
}

fn Track.at_animal(self) -> Current {
  @currents.get(field.cell_at(animal)) else panic("the animal's cell has no current")
}

test "the same current helps or spoils, by which side the jar is on" {
  water = running_right(10.0)
  carried = water.velocity(field.cell_at(animal)).x * tick_seconds
  var helped = Track.new(), spoiled = Track.new()
  helped.record(animal, :drifting, water, jar_on_right)
  spoiled.record(animal, :drifting, water, jar_on_left)
  expect helped.at_animal().effect is :helped and helped.toward == carried and helped.away == 0.0
  expect spoiled.at_animal().effect is :pushed_away
    and spoiled.away == carried
    and spoiled.toward == 0.0
}

test "a cell keeps its fastest current, and so does the peak" {
  (slow, fast) = (running_right(5.0), running_right(20.0))
  var track = Track.new()
  for water in [slow, fast, slow] { track.record(animal, :drifting, water, jar_on_right) }
  fastest = fast.velocity(field.cell_at(animal))
  expect track.at_animal().velocity == fastest and track.peak?.speed == fastest.length()
}

test "a current that caused a dart spoiled the catch, even if it ran toward the jar" {
  var track = Track.new()
  track.record(animal, :starting_dart, running_right(5.0), jar_on_right)
  track.record(animal, :darting, running_right(20.0), jar_on_right)
  expect track.at_animal().effect is :startled and track.darts == [animal]
}

test "far from the jar, only a dart or a fast current is recorded" {
  far = Jar { ..jar_on_left, base: vec(10.0, 38.0) }
  var track = Track.new()
  track.record(animal, :drifting, Water.still(), far)
  expect track.trail.is_empty() and track.currents.is_empty() and track.peak is none
  track.record(animal, :starting_dart, Water.still(), far)
  expect track.darts == [animal]
  track.record(animal, :drifting, running_right(10.0), far)
  expect track.away > 0.0
}
