// One dive: everything in the sea, and how it moves on in each tick.
part dive/lid, dive/put_back, dive/site

import random { Rng }
import ./arm { Arm }
import ./barriers { is_in_bounds }
import ./creature { Creature, Id, Species }
import ./field { Cell }
import ./jar { Jar }
import ./sea { Vec, vec }
import ./silt { Silt }
import ./snow { Snow }
import ./stirring
import ./track { Activity }
import ./water { Flow, Water }

pub const jar_count = 5
pub const battery_ticks = 4 * 60 * sea.ticks_per_second

// A sealed jar. `ticks` is when in the dive its lid shut, and `jar` is where.
pub data Specimen { animal: Creature, jar: Jar, ticks: Size, is_silty: Bool }

pub type Ending = battery_flat | jars_full | surfaced

// `lid_wait` is the number of ticks until the lid is open. `squeezed_at` is what `ticks` was just
// after a squeeze last stopped the arm.
pub type Dive {
  pub arm: Arm,
  pub readonly water: Water,
  pub readonly snow: Snow,
  pub readonly silt: Silt = Silt.clear(),
  pub readonly free: List<Creature>,
  pub readonly specimens: List<Specimen> = [],
  pub readonly lid_wait: Size = 0,
  pub readonly ticks: Size = 0,
  pub readonly squeezed_at: Size? = none,
  has_surfaced: Bool = false,
}
  claim @specimens.size <= jar_count and @ticks <= battery_ticks
  claim if @squeezed_at is some(then) { then <= @ticks }
  // Every catch was made while there was some battery left.
  claim every sealed in @specimens { sealed.ticks < battery_ticks }
  // No sealed jar has any of its animal sticking out.
  claim every sealed in @specimens { fits(sealed.animal, sealed.jar) }
  claim every animal in @free { is_in_bounds(animal.species, animal.position) }
  // Whatever is caught or put back, the free animals are in the order that they began in.
  claim every later in 0..@free.size {
    every earlier in 0..later { @free[earlier].id <= @free[later].id }
  }
  // The report counts as many darts as its map is given to mark.
  claim every animal in @free { animal.track.darts.size == animal.darts }
  claim every sealed in @specimens { sealed.animal.track.darts.size == sealed.animal.darts }

pub fn Dive.flow_at(self, point: Vec) -> Flow { @water.flow(field.cell_at(point)) }

// What the claims mean by "wholly inside": a body of the animal's own radius, at its own place,
// is past neither the base, the mouth nor a side. It shares no test with the code that it judges.
pub spec fn fits(animal: Creature, at: Jar) -> Bool {
  offset = animal.position - at.base
  along = offset.dot(at.facing)
  across = offset.dot(at.facing.perpendicular())
  radius = animal.species.radius
  along - radius >= 0.0
    and along + radius <= jar.depth
    and across - radius >= -jar.half_width
    and across + radius <= jar.half_width
}

// Returns none while the dive goes on, which it does until the last jar has been stowed.
pub fn Dive.ending(self) -> Ending? {
  claim if @ticks == battery_ticks { result is not none }
  claim if @ticks < battery_ticks and @specimens.size < jar_count and not @has_surfaced {
    result is none
  }

  if @specimens.size == jar_count and @lid_wait == 0 { return :jars_full }
  if @ticks == battery_ticks { return :battery_flat }
  if @has_surfaced { :surfaced } else { none }
}

pub fn Dive.surface(edit self) {
  // It ends the dive, and leaves all that the report tells as it was.
  claim @ending() is not none
  claim identical(self, Dive { ..old self, has_surfaced: @has_surfaced })

  @has_surfaced = true
}

pub fn Dive.score(self) -> Int {
  claim result
    == @specimens.sum(sealed => sealed.animal.species.points / if sealed.is_silty { 2 } else { 1 })

  @specimens.sum(sealed => sealed.points())
}

pub fn Specimen.points(self) -> Int {
  if @is_silty { @animal.species.points / 2 } else { @animal.species.points }
}

// Says whether an animal obeyed the water in its own cell for a tick, while the jar moved from
// `before` to `after`. One that was drifting starts a dart exactly when that water's change exceeds
// its tolerance. Either way it goes with that water, as far as the glass and the edges let it. One
// that was already darting starts no new dart, and gets nearer the end of that one.
spec fn follows_own_water(
  was: Creature,
  now: Creature,
  water: Water,
  before: Jar,
  after: Jar,
) -> Bool {
  opaque
  own = water.flow(field.cell_at(was.position))
  is_startled = own.change > was.species.tolerance
  goal = was.position + own.velocity * sea.tick_seconds
  if was.motion is :darting(_, ticks_left) {
    return now.darts == was.darts
      and (now.motion is :drifting or (now.motion is :darting(_, fewer) and fewer < ticks_left))
  }

  (now.motion is :darting(_, _)) == is_startled
    and now.darts == was.darts + (if is_startled { 1 } else { 0 })
    and identical(now.position, barriers.landing(was.species, was.position, goal, before, after))
}

// A new dart goes on the animal's track, at the place where it was startled, and no other does.
spec fn records_dart(was: Creature, now: Creature) -> Bool {
  if now.darts == was.darts { return identical(now.track.darts, was.track.darts) }
  now.darts == was.darts + 1 and identical(now.track.darts, was.track.darts + [was.position])
}

// A cell takes the blame for a dart only as that begins, and only if its own change exceeds the
// animal's tolerance. The animal's own cell always does, and no cell is ever let off.
spec fn blames_fairly(was: Creature, now: Creature, water: Water) -> Bool {
  opaque
  has_darted = now.darts > was.darts
  (not has_darted or now.track.blames(field.cell_at(was.position))) and every cell: Cell {
    if was.track.blames(cell) {
      now.track.blames(cell)
    } else if now.track.blames(cell) {
      has_darted and water.flow(cell).change > was.species.tolerance
    }
  }
}

// Returns where the jar would be after a tick in an empty sea, where only the levers, the end stops
// and the seabed decide that. Only claims call this.
fn unhindered(driven: Arm) -> Jar {
  var trial = copy driven
  trial.tick()
  trial.pose().jar
}

pub fn Dive.tick(edit self) {
  claim every index, was in old @free { index < @free.size and records_dart(was, @free[index]) }
  claim if (old self).ending() is none {
    every index, was in old @free {
      index < @free.size and blames_fairly(was, @free[index], @water)
    }
  }

  claim if (old self).ending() is none {
    every index, was in old @free {
      index < @free.size
        and follows_own_water(was, @free[index], @water, (old @arm).pose().jar, @arm.pose().jar)
    }
  }

  // A squeeze is recorded exactly when the jar was about to move, and that would pin an animal. The
  // jar then stays put, and otherwise nothing holds it back.
  spec start = (old @arm).pose().jar
  spec goal = unhindered(old @arm)
  spec would_pin = any animal in old @free { barriers.is_pinned(animal, start, goal) }
  claim if (old self).ending() is none {
    @squeezed_at == (if would_pin and goal != start { some(@ticks) } else { old @squeezed_at })
      and identical(@arm.pose().jar, if would_pin { start } else { goal })
  }

  // Only the lid catches anything, and no animal comes or goes by itself.
  claim identical(@specimens, old @specimens)
  claim @free.size == (old @free).size
  claim every index in 0..@free.size { @free[index].species == (old @free)[index].species }
  claim every index in 0..@free.size { @free[index].id == (old @free)[index].id }

  // A replay finds the darts that the report counts.
  claim if (old self).ending() is none {
    every index, was in old @free {
      index < @free.size and @free[index].has_just_darted() == (@free[index].darts > was.darts)
    }
  }

  // The battery runs down until the dive is over, and then nothing changes.
  claim if (old self).ending() is none {
    @ticks == old @ticks + 1
  } else {
    identical(self, old self)
  }

  if @ending() is not none { return }
  before = @arm.pose()
  is_stopped = move_arm(edit @arm, @free)
  after = @arm.pose()
  var pushes = stirring.paddles(before, after)
  if @lid_wait > lid_ticks - stirring.squirt_ticks { pushes += stirring.squirt(after.jar) }
  @water.tick(pushes)
  @snow.tick(@water)
  @silt.tick(@water, pushes)
  for edit animal in @free { move_animal(edit animal, @water, before.jar, after.jar) }

  if @lid_wait > 0 { @lid_wait -= 1 }
  @ticks += 1
  if is_stopped { @squeezed_at = @ticks }
}

// Returns whether a squeeze stopped the arm, which it can't if the jar wasn't going to move.
fn move_arm(edit driven: Arm, animals: [Creature]) -> Bool {
  spec start = (old driven).pose().jar
  spec goal = unhindered(old driven)
  spec would_pin = any animal in animals { barriers.is_pinned(animal, start, goal) }
  claim result == (would_pin and goal != start)
  claim identical(driven.pose().jar, if would_pin { start } else { goal })

  // The jar either stays where it is, or leaves every animal room to get out of its way.
  claim identical(driven.pose().jar, start)
    or every animal in animals { not barriers.is_pinned(animal, start, driven.pose().jar) }

  var moved = copy driven
  moved.tick()
  (before, after) = (driven.pose().jar, moved.pose().jar)
  if animals.any(animal => barriers.is_pinned(animal, before, after)) {
    driven.halt()
    after != before
  } else {
    driven = moved
    false
  }
}

fn move_animal(edit animal: Creature, water: Water, before: Jar, after: Jar) {
  claim animal.species == old animal.species and animal.id == old animal.id
  claim animal.has_just_darted() == (animal.darts > old animal.darts)
  claim records_dart(old animal, animal)
  claim blames_fairly(old animal, animal, water)
  claim follows_own_water(old animal, animal, water, before, after)
  claim if is_in_bounds(animal.species, old animal.position) {
    is_in_bounds(animal.species, animal.position)
  }

  start = animal.position
  was_darting = animal.motion is :darting(_, _)
  animal.tick(water.flow(field.cell_at(start)), after.base)
  animal.position = barriers.landing(animal.species, start, animal.position, before, after)

  activity: Activity = if was_darting {
    :darting
  } else if animal.motion is :drifting {
    :drifting
  } else {
    :starting_dart(animal.species.tolerance)
  }

  animal.track.record(start, animal.position - start, activity, water, after)
}
