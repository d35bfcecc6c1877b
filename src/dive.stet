// One dive: everything in the sea, how the dive ends and what it scores. What starts it or moves it
// on is in the parts.
part dive/lid, dive/put_back, dive/site, dive/terms, dive/tick

import random { Rng }
import ./arm { Arm }
import ./barriers { is_in_bounds }
import ./creature { Creature, Id, Species }
import ./field { Cell }
import ./jar { Jar }
import ./sea { Vec, vec }
import ./silt { Silt }
import ./snow { Snow }
import ./stirring
import ./track { Activity }
import ./water { Flow, Water }

pub const jar_count = 5
pub const battery_ticks = 4 * 60 * sea.ticks_per_second

// A sealed jar. `ticks` is when in the dive its lid shut, and `jar` is where.
pub data Specimen { animal: Creature, jar: Jar, ticks: Size, is_silty: Bool }

pub type Ending = battery_flat | jars_full | surfaced

// `lid_wait` is the number of ticks until the lid is open. `squeezed_at` is what `ticks` was just
// after a squeeze last stopped the arm.
pub type Dive {
  pub arm: Arm,
  pub readonly water: Water,
  pub readonly snow: Snow,
  pub readonly silt: Silt = Silt.clear(),
  pub readonly free: List<Creature>,
  pub readonly specimens: List<Specimen> = [],
  pub readonly lid_wait: Size = 0,
  pub readonly ticks: Size = 0,
  pub readonly squeezed_at: Size? = none,
  has_surfaced: Bool = false,
}
  claim @specimens.size <= jar_count and @ticks <= battery_ticks
  claim if @squeezed_at is some(then) { then <= @ticks }
  // Every catch was made while there was some battery left.
  claim every sealed in @specimens { sealed.ticks < battery_ticks }
  // A jar is stowed in just the time that the lid takes to open after its catch.
  claim @lid_wait <= lid_ticks and every sealed in @specimens {
    sealed.ticks + lid_ticks <= @ticks or sealed.ticks + lid_ticks == @ticks + @lid_wait
  }
  // No sealed jar has any of its animal sticking out.
  claim every sealed in @specimens { fits(sealed.animal, sealed.jar) }
  claim every animal in @free { is_in_bounds(animal.species, animal.position) }
  // Whatever is caught or put back, the free animals are in the order that they began in.
  claim every later in 0..@free.size {
    every earlier in 0..later { @free[earlier].id <= @free[later].id }
  }
  // The report counts as many darts as its map is given to mark.
  claim every animal in @free { animal.track.darts.size == animal.darts }
  claim every sealed in @specimens { sealed.animal.track.darts.size == sealed.animal.darts }

pub fn Dive.flow_at(self, point: Vec) -> Flow { @water.flow(field.cell_at(point)) }

// Returns none while the dive goes on, which it does until the last jar has been stowed.
pub fn Dive.ending(self) -> Ending? {
  claim if @ticks == battery_ticks { result is not none }
  claim if @ticks < battery_ticks and @specimens.size < jar_count and not @has_surfaced {
    result is none
  }

  if @specimens.size == jar_count and @lid_wait == 0 { return :jars_full }
  if @ticks == battery_ticks { return :battery_flat }
  if @has_surfaced { :surfaced } else { none }
}

pub fn Dive.surface(edit self) {
  // It ends the dive, and leaves all that the report tells as it was.
  claim @ending() is not none
  claim identical(self, Dive { ..old self, has_surfaced: @has_surfaced })

  @has_surfaced = true
}

pub fn Dive.score(self) -> Int {
  claim result
    == @specimens.sum(sealed => sealed.animal.species.points / if sealed.is_silty { 2 } else { 1 })

  @specimens.sum(sealed => sealed.points())
}

pub fn Specimen.points(self) -> Int {
  if @is_silty { @animal.species.points / 2 } else { @animal.species.points }
}
