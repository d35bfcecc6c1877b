import ../arm { Joint }
import ../pilot { push_any_lever }

fn Dive.greatest_change(self) -> F64 {
  field.all_cells().map(cell => @water.flow(cell).change).max() else panic("the sea has cells")
}

test "every joint stirs the water even at a creep, and an arm at rest doesn't" {
  var dive = Dive.new(1)
  dive.run(1)
  expect dive.greatest_change() == 0.0
  dive.arm.push_lever(each(Joint.all), :clockwise)
  dive.run(1)
  expect dive.greatest_change() > 0.05
}

fn Dive.thrash(edit self, edit rng: Rng) {
  for joint in Joint.all {
    turn = if rng.chance(0.5) { arm.Turn.clockwise } else { arm.Turn.anticlockwise }
    for _ in 0..=arm.top_notch { @arm.push_lever(joint, turn) }
  }
}

test "however the arm thrashes, the water never outruns it" {
  var dive = Dive.new(1), rng = random.new(each(0..3))
  for _ in 0..40 {
    dive.thrash(edit rng)
    dive.run(1)
    expect field.all_cells().all(cell => dive.water.velocity(cell).length() < 120.0)
  }
}

test "each animal drifts with the water in its own cell" {
  var dive = Dive.new(each(0..5))
  before = dive.free
  dive.tick()
  for index, animal in before {
    moved = dive.free[index].position - animal.position
    velocity = dive.water.velocity(field.cell_at(animal.position))
    expect moved.length() > 0.0 and (moved - velocity * 0.05).length() < 1e-9
  }
}

test "nothing darts while the arm is still" {
  var dive = Dive.new(each(0..3))
  dive.run(30)
  expect dive.free.all(animal => animal.darts == 0)
}

test "every dart is on its animal's track" {
  var dive = Dive.new(1), rng = random.new(1)
  for _ in 0..10 {
    dive.thrash(edit rng)
    dive.run(1)
  }

  expect dive.free.any(animal => animal.darts > 1)
  expect dive.free.all(animal => animal.track.darts.size == animal.darts)
}

test "an animal that the tide holds against the glass isn't helped any further than it went" {
  set_time_limit(120s)
  var dive = Dive.new(17), traveled = 0.0
  angel = dive.free.find_where(animal => animal.species is :sea_angel) else panic("a site has one")
  while dive.ending() is none {
    before = dive.free[angel].position
    dive.tick()
    traveled += (dive.free[angel].position - before).length()
  }

  helped = dive.free[angel].track.toward
  expect traveled < 10.0 and 0.0 < helped <= traveled
}

fn is_within_glass(local: Vec) -> Bool { 0.0 < local.x < 19.0 and local.y.abs() < 8.5 }

// Ticks, and returns how many animals went in or out of the jar, which must all be by its mouth.
fn Dive.tick_counting_crossings(edit self) -> Size {
  before = @in_jar_frame()
  @tick()
  var crossings = 0
  for index, after in @in_jar_frame() {
    if is_within_glass(before[index]) != is_within_glass(after) {
      expect max(before[index].x, after.x) >= 19.0 and min(before[index].x, after.x) > 10.0
      crossings += 1
    }
  }

  crossings
}

test "however the arm thrashes, animals get in and out only by the mouth" {
  var crossings = 0
  for site in 0..20 {
    var dive = Dive.new(site), rng = random.new(site)
    add_animal(edit dive, :salp, vec(8.0, 0.0))
    add_animal(edit dive, :moon_jelly, vec(26.0, 0.0))
    for side in [-14.0, 14.0] { add_animal(edit dive, :salp, vec(10.0, side)) }
    for tick in 0..120 {
      if tick % 30 == 0 { dive.thrash(edit rng) }
      crossings += dive.tick_counting_crossings()
    }
  }

  expect crossings >= 10
}

test "the arm stops before it buries an animal in the seabed, and can then back off" {
  var dive = cornering(each(Species.all))
  for _ in 0..each(1, 2) { dive.arm.push_lever(:shoulder, :clockwise) }
  while dive.arm.motor(:shoulder).lever != 0 {
    dive.tick()
    expect past_edge(dive.free[0]) <= 3.0 and dive.is_clear_of_glass(dive.free[0])
  }

  expect past_edge(dive.free[0]) > 2.0
  dive.arm.push_lever(:shoulder, :anticlockwise)
  dive.run(3)
  expect dive.arm.motor(:shoulder).lever == 1 and past_edge(dive.free[0]) < 1e-9
}

test "an edge stops a darting animal, with all of it still in the sea" {
  (position, direction) = each(
    (vec(10.0, 40.0), vec(-1.0, 0.0)),
    (vec(150.0, 40.0), vec(1.0, 0.0)),
    (vec(20.0, 10.0), vec(0.0, -1.0)),
    (vec(20.0, 66.0), vec(0.0, 1.0)),
  )

  var dive = empty_sea()
  add_animal_at(edit dive, :salp, position)
  dive.free[0].motion = :darting(direction, 20)
  dive.run(1)
  expect past_edge(dive.free[0]).is_near(0.0, 1e-9)
}

// Animals line the seabed and the top of the sea, where the jar can squeeze them.
fn crowded_edges() -> Dive {
  var dive = empty_sea()
  for index in 0..15 {
    species = Species.all[index % 5]
    for y in [species.radius, sea.height - species.radius] {
      add_animal_at(edit dive, species, vec(10.0 + 10.0 * F64(index), y))
    }
  }

  dive
}

test "random keys never squeeze an animal into the glass, or more than 3 cm past an edge" {
  set_time_limit(120s)
  var hard_squeezes = 0
  for seed in 0..16 {
    var dive = crowded_edges(), rng = random.new(seed)
    for _ in 0..600 {
      if rng.chance(0.2) { push_any_lever(edit dive.arm, edit rng) }

      _ = dive.tick_counting_crossings()
      expect dive.free.all(animal => past_edge(animal) <= 3.0 and dive.is_clear_of_glass(animal))
      hard_squeezes += dive.free.count(animal => past_edge(animal) > 2.5)
    }
  }

  expect hard_squeezes >= 10
}
