import ./autopilot
import ./pilot { with_jars }
import ./water { Paddle }

// Only this module can set up a dive, so other modules' tests do it through its pub helpers.
pub fn empty_sea(start: Arm = Arm.new()) -> Dive {
  Dive { ..Dive.new(0), arm: start, water: Water.still(), free: [] }
}

// Adds an animal at a point in the sea.
pub fn add_animal_at(edit dive: Dive, species: Species, position: Vec) {
  dive.free.push(Creature { id: dive.free.size + dive.specimens.size, species, position })
}

// Adds an animal at a point in the jar's frame.
pub fn add_animal(edit dive: Dive, species: Species, local: Vec) {
  add_animal_at(edit dive, species, dive.arm.pose().jar.to_sea(local))
}

pub fn move_to(edit dive: Dive, index: Size, local: Vec) {
  dive.free[index].position = dive.arm.pose().jar.to_sea(local)
}

fn Dive.raise_clouds(edit self, positions: [Vec]) {
  clouds = positions.map(position => Paddle { position, velocity: vec(100.0, 0.0) })
  for _ in 0..5 { @silt.tick(Water.still(), clouds) }
}

// Raises a small cloud at a point in the jar's frame.
pub fn add_silt(edit dive: Dive, local: Vec) {
  dive.raise_clouds([dive.arm.pose().jar.to_sea(local)])
}

// Fills the whole sea with silt that can't be seen through.
pub fn fill_with_silt(edit dive: Dive) {
  dive.raise_clouds(field.all_cells().map(cell => cell.middle()))
}

fn Dive.in_jar_frame(self) -> List<Vec> {
  @free.map(animal => @arm.pose().jar.to_local(animal.position))
}

fn Dive.run(edit self, seconds: Int) {
  for _ in 0..seconds * sea.ticks_per_second { @tick() }
}

test "the battery lasts four minutes, and then nothing moves or is caught" {
  var dive = empty_sea()
  dive.run(239)
  expect dive.ending() is none
  dive.run(1)
  expect dive.ending() == :battery_flat
  add_animal(edit dive, :salp, vec(8.0, 0.0))
  dive.arm.push_lever(:wrist, :clockwise)
  pose = dive.arm.pose()
  dive.run(1)
  expect dive.shut_lid() == :not_ready and dive.arm.pose() == pose
}

test "the dive ends when the fifth jar has been stowed" {
  var dive = with_jars(empty_sea(), Species.all, ticks_each: 40).dive
  expect dive.ending() == :jars_full and dive.score() == 160
  add_animal(edit dive, :salp, vec(8.0, 0.0))
  expect dive.shut_lid() == :not_ready
}

// The shoulder will swing the jar mouth first at an animal that's 16 cm ahead of it.
pub fn stalking(species: Species, notch: Int) -> Dive {
  var dive = empty_sea(Arm.new(50.0, 0.0, -102.0))
  add_animal_at(edit dive, species, arm.shoulder_mount + sea.heading(95.0) * 45.0)
  for _ in 0..notch { dive.arm.push_lever(:shoulder, :clockwise) }
  dive
}

// Gives up after 15 seconds, or when the animal darts.
fn Dive.close_in(edit self) {
  while @ticks < 300 and not @would_catch() and @free[0].darts == 0 { @tick() }
}

test "a creep catches any species without frightening it" {
  species = each(Species.all)
  var dive = stalking(species, 1)
  dive.close_in()
  expect dive.free[0].darts == 0 and dive.shut_lid() == :caught(species)
}

test "a sweep can catch a moon jelly, but frightens a glass squid" {
  var placid = stalking(:moon_jelly, 2), jumpy = stalking(:glass_squid, 2)
  placid.close_in()
  jumpy.close_in()
  expect placid.would_catch() and jumpy.free[0].darts == 1
}

test "a rush frightens any species before it's inside" {
  var dive = stalking(each(Species.all), 3)
  dive.close_in()
  expect dive.free[0].darts == 1 and not dive.would_catch()
}

test "a dart heads straight away from the jar's base" {
  var dive = stalking(:glass_squid, 3)
  dive.close_in()
  away = (dive.free[0].position - dive.arm.pose().jar.base).normalize_or_zero()
  expect dive.free[0].motion is :darting(direction, _) and (direction - away).length() < 1e-9
}

test "a sweep of the arm behind an animal wafts it toward the jar" {
  var dive = empty_sea(Arm.new(50.0, -30.0, -100.0))
  start = vec(65.0, 34.0)
  add_animal_at(edit dive, :salp, start)
  for _ in 0..2 { dive.arm.push_lever(:shoulder, :clockwise) }
  dive.run(4)
  dive.arm.stop()
  dive.run(5)
  mouth = dive.arm.pose().jar.mouth()
  expect dive.free[0].darts == 0
  expect (dive.free[0].position - mouth).length() < (start - mouth).length() - 8.0
  expect dive.free[0].track.toward > dive.free[0].track.away + 3.0
}

test "over a whole dive, a patient pilot fills jars and a hasty one doesn't" {
  set_time_limit(120s)
  site = each(1, 8)
  var patient = Dive.new(site), hasty = Dive.new(site)
  autopilot.fly(edit patient, 1)
  autopilot.fly(edit hasty, 3)
  expect patient.specimens.size >= 3 and hasty.specimens.size <= 1
}

fn Dive.cloudy_cells(self) -> Int {
  field.all_cells().count(cell => @silt.is_cloudy(cell.middle()))
}

test "a rush raises silt, which then settles" {
  var dive = stalking(:salp, 3)
  dive.run(2)
  dive.arm.stop()
  expect dive.cloudy_cells() > 20
  dive.run(20)
  expect dive.cloudy_cells() == 0
}

test "a sweep raises silt only near the seabed, and a creep doesn't even there" {
  (shoulder, notch, raises_silt) = each((20.0, 2, false), (-35.0, 2, true), (-60.0, 1, false))
  var dive = empty_sea(Arm.new(shoulder, 0.0, 0.0))
  for _ in 0..notch { dive.arm.push_lever(:shoulder, :clockwise) }
  dive.run(7)
  expect (dive.cloudy_cells() > 0) == raises_silt
}

test "a specimen's track shows the bow wave pushing it away, up to where it was sealed" {
  var dive = stalking(:moon_jelly, 2)
  dive.close_in()
  expect dive.shut_lid() == :caught(:moon_jelly)
  sealed = dive.specimens[0].animal
  expect sealed.track.away > sealed.track.toward + 5.0
  expect sealed.track.trail.last() is some(last) and (last - sealed.position).length() < 2.0
}

// Returns how far the body reaches past the nearest edge, which is negative if it's clear of that.
fn past_edge(animal: Creature) -> F64 {
  from_middle = (animal.position - vec(80.0, 38.0)).abs()
  max(from_middle.x - 80.0, from_middle.y - 38.0) + animal.species.radius
}

fn Dive.is_clear_of_glass(self, animal: Creature) -> Bool {
  local = @arm.pose().jar.to_local(animal.position)
  from_side = vec(local.x - local.x.clamp(0.0, 19.0), local.y.abs() - 8.5)
  from_base = vec(local.x, max(local.y.abs() - 8.5, 0.0))
  min(from_side.length(), from_base.length()) >= animal.species.radius
}

// Turning the shoulder clockwise will bring the jar down on an animal that lies on the seabed.
pub fn cornering(species: Species) -> Dive {
  var dive = empty_sea(Arm.new(-78.0, 0.0, -7.0))
  add_animal_at(edit dive, species, vec(133.0, species.radius))
  dive
}
