import random
import ./dive { Dive, add_animal, add_animal_at }
import ./pilot { push_any_lever }
import ./sea { vec }
import ./water { Paddle }

const animal = vec(82.0, 38.0)
const jar_on_right = Jar { base: vec(115.0, 38.0), facing: vec(-1.0, 0.0) }
const jar_on_left = Jar { base: vec(49.0, 38.0), facing: vec(1.0, 0.0) }

fn running_right(speed: F64) -> Water {
  var water = Water.still()
  for _ in 0..10 {
    water.tick([-8.0, -4.0, 0.0, 4.0, 8.0].map(y => Paddle {
      position: animal + vec(0.0, y),
      velocity: vec(speed, 0.0),
    }))
  }

  water
}

// Records a tick in which nothing held the animal back.
fn Track.drift(edit self, activity: Activity, water: Water, at: Jar) {
  @record(animal, water.velocity(field.cell_at(animal)) * tick_seconds, activity, water, at)
}

fn Track.at_animal(self) -> Current {
  @currents.get(field.cell_at(animal)) else panic("the animal's cell has no current")
}

test "the same current helps or spoils, by which side the jar is on" {
  water = running_right(10.0)
  carried = water.velocity(field.cell_at(animal)).x * tick_seconds
  var helped = Track.new(), spoiled = Track.new()
  helped.drift(:drifting, water, jar_on_right)
  spoiled.drift(:drifting, water, jar_on_left)
  expect helped.at_animal().effect is :helped and helped.toward == carried and helped.away == 0.0
  expect spoiled.at_animal().effect is :pushed_away
    and spoiled.away == carried
    and spoiled.toward == 0.0
}

test "a cell keeps its fastest current, and so does the peak" {
  (slow, fast) = (running_right(5.0), running_right(20.0))
  var track = Track.new()
  for water in [slow, fast, slow] { track.drift(:drifting, water, jar_on_right) }
  fastest = fast.velocity(field.cell_at(animal))
  expect track.at_animal().velocity == fastest and track.peak?.speed == fastest.length()
}

test "a current that caused a dart spoiled the catch, even if it ran toward the jar" {
  water = running_right(5.0)
  tolerance = water.flow(field.cell_at(animal)).change / 2.0
  var track = Track.new()
  track.drift(:starting_dart(tolerance), water, jar_on_right)
  track.drift(:darting, running_right(20.0), jar_on_right)
  expect track.at_animal().effect is :startled and track.darts == [animal]
}

test "a change that only equals the tolerance isn't blamed, though a greater one beside it is" {
  water = running_right(10.0)
  cells = field.cell_at(animal).with_neighbors().sorted_by(cell => water.flow(cell).change)
  var track = Track.new()
  track.drift(:starting_dart(water.flow(cells[0]).change), water, jar_on_right)
  expect track.currents[cells[0]].effect is :helped and track.currents[cells[8]].effect is :startled
}

test "far from the jar, only a dart or a fast current is recorded" {
  far = Jar { ..jar_on_left, base: vec(10.0, 38.0) }
  var track = Track.new()
  track.drift(:drifting, Water.still(), far)
  expect track.trail.is_empty() and track.currents.is_empty() and track.peak is none
  track.drift(:starting_dart(0.6), Water.still(), far)
  expect track.darts == [animal]
  track.drift(:drifting, running_right(10.0), far)
  expect track.away > 0.0
}

// One tick in the life of an animal, as seen from outside the dive.
data Sighting { position: Vec, step: Vec, jar: Jar, water: Water, is_startled: Bool }

fn Sighting.velocity(self) -> Vec { @water.velocity(field.cell_at(@position)) }

fn Sighting.toward_jar(self, motion: Vec) -> F64 {
  motion.dot((@jar.base + @jar.facing * 9.5 - @position).normalize_or_zero())
}

// Returns how far toward the jar both the animal and its water went, which is negative for away.
fn Sighting.carried(self) -> F64 {
  (by_water, by_animal) = (@toward_jar(@velocity()) / 20.0, @toward_jar(@step))
  if by_water * by_animal <= 0.0 { return 0.0 }
  if by_water.abs() < by_animal.abs() { by_water } else { by_animal }
}

// Plays 20 seconds of random keys, and returns the ticks that NOTES.md says one animal's map
// covers.
fn watch(edit dive: Dive, index: Size, seed: Int) -> List<Sighting> {
  var rng = random.new(seed), covered = List<Sighting>()
  for _ in 0..400 {
    if rng.chance(0.2) { push_any_lever(edit dive.arm, edit rng) }

    (position, motion) = (dive.free[index].position, dive.free[index].motion)
    dive.tick()
    is_startled = motion is :drifting and dive.free[index].motion is not :drifting
    step = dive.free[index].position - position
    seen = Sighting { position, step, jar: dive.arm.pose().jar, water: dive.water, is_startled }
    if (position - seen.jar.mouth()).length() <= 28.0
        or is_startled
        or motion is not :drifting
        or seen.velocity().length() >= 1.5 {
      covered.push(seen)
    }
  }

  covered
}

// Returns the current that mattered most in a cell, of all that ran there with the animal beside
// it.
fn telling_current(covered: [Sighting], cell: Cell, tolerance: F64) -> Current? {
  var ran = List<Current>()
  for seen in covered {
    own = field.cell_at(seen.position)
    if (own.column - cell.column).abs() > 1 or (own.row - cell.row).abs() > 1 { continue }
    velocity = seen.water.velocity(cell)
    drift: Effect = if seen.toward_jar(velocity) > 0.0 { :helped } else { :pushed_away }
    is_to_blame = seen.is_startled and seen.water.flow(cell).change > tolerance
    ran.push(Current { velocity, effect: if is_to_blame { :startled } else { drift } })
  }

  if ran.any(current => current.effect is :startled) {
    ran.retain(current => current.effect is :startled)
  }

  ran.sorted_by(current => -current.velocity.length()).first()
}

test "each animal's track agrees with what an onlooker saw of the dive" {
  set_time_limit(120s)
  var darts = 0, uncovered_ticks = 0
  for site in 0..4 {
    for index in 0..7 {
      var dive = Dive.new(site)
      covered = watch(edit dive, index, site)
      (track, tolerance) = (dive.free[index].track, dive.free[index].species.tolerance)
      expect track.darts == covered.filter(seen => seen.is_startled).map(seen => seen.position)

      gains = covered.map(seen => seen.carried())
      expect track.toward.is_near(gains.sum(gain => max(gain, 0.0)), 1e-9)
      expect track.away.is_near(gains.sum(gain => max(-gain, 0.0)), 1e-9)
      for cell in field.all_cells() {
        expect track.currents.get(cell) == telling_current(covered, cell, tolerance)
      }

      for point in track.darts {
        expect track.currents[field.cell_at(point)].effect is :startled
      }

      var trail = List<Vec>()
      for seen in covered {
        if trail.last_items(1).all(last => (seen.position - last).length() >= 1.0) {
          trail.push(seen.position)
        }
      }

      expect track.trail == trail
      expect track.peak == covered.min_by(seen => -seen.velocity().length()).map(seen => Peak {
        speed: seen.velocity().length(),
        jar: seen.jar,
        velocities: field.all_cells().map(cell => (cell, seen.water.velocity(cell))),
      })

      darts += track.darts.size
      uncovered_ticks += 400 - covered.size
    }
  }

  expect darts >= 5 and uncovered_ticks >= 1000
}

// A tide, with animals on every side of the jar and within it, and in the corners of the sea.
fn hemmed_in(site: Int) -> Dive {
  var dive = Dive.new(site)
  for local in [vec(-5.0, 0.0), vec(9.0, 13.5), vec(9.0, -13.5), vec(5.0, 0.0), vec(24.0, 8.5)] {
    add_animal(edit dive, :salp, local)
  }

  for corner in [vec(5.0, 5.0), vec(155.0, 5.0), vec(5.0, 71.0), vec(155.0, 71.0)] {
    add_animal_at(edit dive, :salp, corner)
  }

  dive
}

test "a current is credited with no more than an animal really moved, and all of a free drift" {
  set_time_limit(120s)
  var held_ticks = 0, free_ticks = 0
  for site in 0..9 {
    var dive = hemmed_in(site), rng = random.new(site)
    for _ in 0..400 {
      // The pilot is idle in a third of these dives.
      if rng.chance(0.1 * F64(site % 3)) { push_any_lever(edit dive.arm, edit rng) }

      before = dive.free.map(was => (was.position, was.track.toward, was.track.away))
      dive.tick()
      at = dive.arm.pose().jar
      for index, (start, toward, away) in before {
        now = dive.free[index]
        step = now.position - start
        nearer = step.dot((at.middle() - start).normalize_or_zero())
        (helped, spoiled) = (now.track.toward - toward, now.track.away - away)
        expect 0.0 <= helped <= max(nearer, 0.0) + 1e-9
        expect 0.0 <= spoiled <= max(-nearer, 0.0) + 1e-9

        if (start - at.mouth()).length() > 28.0 { continue }
        drift = dive.flow_at(start).velocity / 20.0
        if (step - drift).length() < 1e-12 {
          expect (helped - spoiled).is_near(nearer, 1e-9)
          free_ticks += 1
        } else if step.length() < drift.length() / 2.0 {
          held_ticks += 1
        }
      }
    }
  }

  expect held_ticks >= 500 and free_ticks >= 500
}

test "a dart is blamed on the three cells that changed too much, and not on the six calm ones" {
  var dive = Dive.new(1)
  for _ in 0..20 { dive.tick() }
  for _ in 0..3 { dive.arm.push_lever(:shoulder, :clockwise) }
  for _ in 0..3 { dive.tick() }
  dive.surface()

  angel = dive.free.first_where(free => free.species is :sea_angel) else panic("a site has one")
  expect angel.darts == 1
  own = field.cell_at(angel.track.darts[0])

  // These go from left to right, starting with the row below.
  effects = own.with_neighbors().map(cell => angel.track.currents[cell].effect)
  expect effects[..3] == [:helped, :startled, :startled]
  expect effects[3..6] == [:helped, :startled, :helped]
  expect effects[6..] == [:helped, :helped, :helped]
}
