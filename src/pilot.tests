// What a pilot does in the tests of several modules.
import random { Rng }
import ./app { App }
import ./arm { Arm, Joint, Turn }
import ./creature { Species }
import ./dive { Dive, add_animal, lid_ticks }
import ./sea { vec }

// Keys, each with the number of ticks after which it's typed.
pub type Script = List<(Size, Text)>

// At site 1, this brings the jar round the glass squid, which is wholly inside from tick 281.
pub const approach: Script = [(0, "sd"), (140, "f"), (190, "d")]

// The squid's jar has been stowed by tick 320.
pub const squid_catch: Script = approach + [(290, "\r ")]

// Runs the dive on, with no screen, until it has had this many ticks.
pub fn skip_to(edit app: App, ticks: Size) {
  while app.dive.ticks < ticks { app.tick() }
}

pub fn push_any_lever(edit driven: Arm, edit rng: Rng) {
  driven.push_lever(Joint.all[rng.below(3)], Turn.all[rng.below(2)])
}

// Adds an animal that's wholly inside the jar, and shuts the lid on it.
pub fn seal(edit staged: Dive, species: Species) {
  expect staged.ending() is none
  add_animal(edit staged, species, vec(9.0, 0.0))
  expect staged.shut_lid() == :caught(species)
}

// Returns the game once a new animal of each species has been sealed in turn, with `ticks_each`
// ticks after every catch.
pub fn with_jars(take start: Dive, catches: [Species], ticks_each: Size = lid_ticks) -> App {
  var app = App { site: 1, dive: start, stage: :diving }
  for species in catches {
    seal(edit app.dive, species)
    for _ in 0..ticks_each { app.tick() }
  }

  app
}
