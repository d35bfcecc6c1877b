import ./arm { Joint }
import ./autopilot
import ./pilot { push_any_lever, with_jars }
import ./water { Paddle }

// Only this module can set up a dive, so other modules' tests do it through its pub helpers.
pub fn empty_sea(start: Arm = Arm.new()) -> Dive {
  Dive { ..Dive.new(0), arm: start, water: Water.still(), free: [] }
}

// Adds an animal at a point in the sea.
pub fn add_animal_at(edit dive: Dive, species: Species, position: Vec) {
  dive.free.push(Creature { id: dive.free.size + dive.specimens.size, species, position })
}

// Adds an animal at a point in the jar's frame.
pub fn add_animal(edit dive: Dive, species: Species, local: Vec) {
  add_animal_at(edit dive, species, dive.arm.pose().jar.to_sea(local))
}

pub fn move_to(edit dive: Dive, index: Size, local: Vec) {
  dive.free[index].position = dive.arm.pose().jar.to_sea(local)
}

fn Dive.raise_clouds(edit self, positions: [Vec]) {
  clouds = positions.map(position => Paddle { position, velocity: vec(100.0, 0.0) })
  for _ in 0..5 { @silt.tick(Water.still(), clouds) }
}

// Raises a small cloud at a point in the jar's frame.
pub fn add_silt(edit dive: Dive, local: Vec) {
  dive.raise_clouds([dive.arm.pose().jar.to_sea(local)])
}

// Fills the whole sea with silt that can't be seen through.
pub fn fill_with_silt(edit dive: Dive) {
  dive.raise_clouds(field.all_cells().map(cell => cell.middle()))
}

fn Dive.in_jar_frame(self) -> List<Vec> {
  @free.map(animal => @arm.pose().jar.to_local(animal.position))
}

fn Dive.run(edit self, seconds: Int) {
  for _ in 0..seconds * sea.ticks_per_second { @tick() }
}

fn Dive.greatest_change(self) -> F64 {
  field.all_cells().map(cell => @water.flow(cell).change).max() else panic("the sea has cells")
}

test "every joint stirs the water even at a creep, and an arm at rest doesn't" {
  var dive = Dive.new(1)
  dive.run(1)
  expect dive.greatest_change() == 0.0
  dive.arm.push_lever(each(Joint.all), :clockwise)
  dive.run(1)
  expect dive.greatest_change() > 0.05
}

fn Dive.thrash(edit self, edit rng: Rng) {
  for joint in Joint.all {
    turn = if rng.chance(0.5) { arm.Turn.clockwise } else { arm.Turn.anticlockwise }
    for _ in 0..=arm.top_notch { @arm.push_lever(joint, turn) }
  }
}

test "however the arm thrashes, the water never outruns it" {
  var dive = Dive.new(1), rng = random.new(each(0..3))
  for _ in 0..40 {
    dive.thrash(edit rng)
    dive.run(1)
    expect field.all_cells().all(cell => dive.water.velocity(cell).length() < 120.0)
  }
}

test "each animal drifts with the water in its own cell" {
  var dive = Dive.new(each(0..5))
  before = dive.free
  dive.tick()
  for index, animal in before {
    moved = dive.free[index].position - animal.position
    velocity = dive.water.velocity(field.cell_at(animal.position))
    expect moved.length() > 0.0 and (moved - velocity * 0.05).length() < 1e-9
  }
}

test "nothing darts while the arm is still" {
  var dive = Dive.new(each(0..3))
  dive.run(30)
  expect dive.free.all(animal => animal.darts == 0)
}

fn is_within_glass(local: Vec) -> Bool { 0.0 < local.x < 19.0 and local.y.abs() < 8.5 }

// Ticks, and returns how many animals went in or out of the jar, which must all be by its mouth.
fn Dive.tick_counting_crossings(edit self) -> Size {
  before = @in_jar_frame()
  @tick()
  var crossings = 0
  for index, after in @in_jar_frame() {
    if is_within_glass(before[index]) != is_within_glass(after) {
      expect max(before[index].x, after.x) >= 19.0 and min(before[index].x, after.x) > 10.0
      crossings += 1
    }
  }

  crossings
}

test "however the arm thrashes, animals get in and out only by the mouth" {
  var crossings = 0
  for site in 0..20 {
    var dive = Dive.new(site), rng = random.new(site)
    add_animal(edit dive, :salp, vec(8.0, 0.0))
    add_animal(edit dive, :moon_jelly, vec(26.0, 0.0))
    for side in [-14.0, 14.0] { add_animal(edit dive, :salp, vec(10.0, side)) }
    for tick in 0..120 {
      if tick % 30 == 0 { dive.thrash(edit rng) }
      crossings += dive.tick_counting_crossings()
    }
  }

  expect crossings >= 10
}

test "the battery lasts four minutes, and then nothing moves or is caught" {
  var dive = empty_sea()
  dive.run(239)
  expect dive.ending() is none
  dive.run(1)
  expect dive.ending() == :battery_flat
  add_animal(edit dive, :salp, vec(8.0, 0.0))
  dive.arm.push_lever(:wrist, :clockwise)
  pose = dive.arm.pose()
  dive.run(1)
  expect dive.shut_lid() == :not_ready and dive.arm.pose() == pose
}

test "the dive ends when the fifth jar has been stowed" {
  var dive = with_jars(empty_sea(), Species.all, ticks_each: 40).dive
  expect dive.ending() == :jars_full and dive.score() == 160
  add_animal(edit dive, :salp, vec(8.0, 0.0))
  expect dive.shut_lid() == :not_ready
}

// The shoulder will swing the jar mouth first at an animal that's 16 cm ahead of it.
pub fn stalking(species: Species, notch: Int) -> Dive {
  var dive = empty_sea(Arm.new(50.0, 0.0, -102.0))
  add_animal_at(edit dive, species, arm.shoulder_mount + sea.heading(95.0) * 45.0)
  for _ in 0..notch { dive.arm.push_lever(:shoulder, :clockwise) }
  dive
}

// Gives up after 15 seconds, or when the animal darts.
fn Dive.close_in(edit self) {
  while @ticks < 300 and not @would_catch() and @free[0].darts == 0 { @tick() }
}

test "a creep catches any species without frightening it" {
  species = each(Species.all)
  var dive = stalking(species, 1)
  dive.close_in()
  expect dive.free[0].darts == 0 and dive.shut_lid() == :caught(species)
}

test "a sweep can catch a moon jelly, but frightens a glass squid" {
  var placid = stalking(:moon_jelly, 2), jumpy = stalking(:glass_squid, 2)
  placid.close_in()
  jumpy.close_in()
  expect placid.would_catch() and jumpy.free[0].darts == 1
}

test "a rush frightens any species before it's inside" {
  var dive = stalking(each(Species.all), 3)
  dive.close_in()
  expect dive.free[0].darts == 1 and not dive.would_catch()
}

test "a dart heads straight away from the jar's base" {
  var dive = stalking(:glass_squid, 3)
  dive.close_in()
  away = (dive.free[0].position - dive.arm.pose().jar.base).normalize_or_zero()
  expect dive.free[0].motion is :darting(direction, _) and (direction - away).length() < 1e-9
}

test "a sweep of the arm behind an animal wafts it toward the jar" {
  var dive = empty_sea(Arm.new(50.0, -30.0, -100.0))
  start = vec(65.0, 34.0)
  add_animal_at(edit dive, :salp, start)
  for _ in 0..2 { dive.arm.push_lever(:shoulder, :clockwise) }
  dive.run(4)
  dive.arm.stop()
  dive.run(5)
  mouth = dive.arm.pose().jar.mouth()
  expect dive.free[0].darts == 0
  expect (dive.free[0].position - mouth).length() < (start - mouth).length() - 8.0
  expect dive.free[0].track.toward > dive.free[0].track.away + 3.0
}

test "over a whole dive, a patient pilot fills jars and a hasty one doesn't" {
  set_time_limit(120s)
  site = each(1, 8)
  var patient = Dive.new(site), hasty = Dive.new(site)
  autopilot.fly(edit patient, 1)
  autopilot.fly(edit hasty, 3)
  expect patient.specimens.size >= 3 and hasty.specimens.size <= 1
}

fn Dive.cloudy_cells(self) -> Int {
  field.all_cells().count(cell => @silt.is_cloudy(cell.middle()))
}

test "a rush raises silt, which then settles" {
  var dive = stalking(:salp, 3)
  dive.run(2)
  dive.arm.stop()
  expect dive.cloudy_cells() > 20
  dive.run(20)
  expect dive.cloudy_cells() == 0
}

test "a sweep raises silt only near the seabed, and a creep doesn't even there" {
  (shoulder, notch, raises_silt) = each((20.0, 2, false), (-35.0, 2, true), (-60.0, 1, false))
  var dive = empty_sea(Arm.new(shoulder, 0.0, 0.0))
  for _ in 0..notch { dive.arm.push_lever(:shoulder, :clockwise) }
  dive.run(7)
  expect (dive.cloudy_cells() > 0) == raises_silt
}

test "a specimen's track shows the bow wave pushing it away, up to where it was sealed" {
  var dive = stalking(:moon_jelly, 2)
  dive.close_in()
  expect dive.shut_lid() == :caught(:moon_jelly)
  sealed = dive.specimens[0].animal
  expect sealed.track.away > sealed.track.toward + 5.0
  expect sealed.track.trail.last() is some(last) and (last - sealed.position).length() < 2.0
}

test "an animal that the tide holds against the glass isn't helped any further than it went" {
  set_time_limit(120s)
  var dive = Dive.new(17), traveled = 0.0
  angel = dive.free.find_where(animal => animal.species is :sea_angel) else panic("a site has one")
  while dive.ending() is none {
    before = dive.free[angel].position
    dive.tick()
    traveled += (dive.free[angel].position - before).length()
  }

  helped = dive.free[angel].track.toward
  expect traveled < 10.0 and 0.0 < helped <= traveled
}

test "every dart is on its animal's track" {
  var dive = Dive.new(1), rng = random.new(1)
  for _ in 0..10 {
    dive.thrash(edit rng)
    dive.run(1)
  }

  expect dive.free.any(animal => animal.darts > 1)
  expect dive.free.all(animal => animal.track.darts.size == animal.darts)
}

// Returns how far the body reaches past the nearest edge, which is negative if it's clear of that.
fn past_edge(animal: Creature) -> F64 {
  from_middle = (animal.position - vec(80.0, 38.0)).abs()
  max(from_middle.x - 80.0, from_middle.y - 38.0) + animal.species.radius
}

fn Dive.is_clear_of_glass(self, animal: Creature) -> Bool {
  local = @arm.pose().jar.to_local(animal.position)
  from_side = vec(local.x - local.x.clamp(0.0, 19.0), local.y.abs() - 8.5)
  from_base = vec(local.x, max(local.y.abs() - 8.5, 0.0))
  min(from_side.length(), from_base.length()) >= animal.species.radius
}

// Turning the shoulder clockwise will bring the jar down on an animal that lies on the seabed.
pub fn cornering(species: Species) -> Dive {
  var dive = empty_sea(Arm.new(-78.0, 0.0, -7.0))
  add_animal_at(edit dive, species, vec(133.0, species.radius))
  dive
}

test "the arm stops before it buries an animal in the seabed, and can then back off" {
  var dive = cornering(each(Species.all))
  for _ in 0..each(1, 2) { dive.arm.push_lever(:shoulder, :clockwise) }
  while dive.arm.motor(:shoulder).lever != 0 {
    dive.tick()
    expect past_edge(dive.free[0]) <= 3.0 and dive.is_clear_of_glass(dive.free[0])
  }

  expect past_edge(dive.free[0]) > 2.0
  dive.arm.push_lever(:shoulder, :anticlockwise)
  dive.run(3)
  expect dive.arm.motor(:shoulder).lever == 1 and past_edge(dive.free[0]) < 1e-9
}

test "an edge stops a darting animal, with all of it still in the sea" {
  (position, direction) = each(
    (vec(10.0, 40.0), vec(-1.0, 0.0)),
    (vec(150.0, 40.0), vec(1.0, 0.0)),
    (vec(20.0, 10.0), vec(0.0, -1.0)),
    (vec(20.0, 66.0), vec(0.0, 1.0)),
  )

  var dive = empty_sea()
  add_animal_at(edit dive, :salp, position)
  dive.free[0].motion = :darting(direction, 20)
  dive.run(1)
  expect past_edge(dive.free[0]).is_near(0.0, 1e-9)
}

// Animals line the seabed and the top of the sea, where the jar can squeeze them.
fn crowded_edges() -> Dive {
  var dive = empty_sea()
  for index in 0..15 {
    species = Species.all[index % 5]
    for y in [species.radius, sea.height - species.radius] {
      add_animal_at(edit dive, species, vec(10.0 + 10.0 * F64(index), y))
    }
  }

  dive
}

test "random keys never squeeze an animal into the glass, or more than 3 cm past an edge" {
  set_time_limit(120s)
  var hard_squeezes = 0
  for seed in 0..16 {
    var dive = crowded_edges(), rng = random.new(seed)
    for _ in 0..600 {
      if rng.chance(0.2) { push_any_lever(edit dive.arm, edit rng) }

      _ = dive.tick_counting_crossings()
      expect dive.free.all(animal => past_edge(animal) <= 3.0 and dive.is_clear_of_glass(animal))
      hard_squeezes += dive.free.count(animal => past_edge(animal) > 2.5)
    }
  }

  expect hard_squeezes >= 10
}
