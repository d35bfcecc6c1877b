// Plays dives for tests, and keeps every frame whole, as the game can't afford to.
import random { Rng }
import ./app { App }
import ./arm { Joint }
import ./creature { Species }
import ./dive { Dive, add_animal }
import ./pilot { push_any_lever }
import ./sea { vec }

// `app` is the game at its report.
pub data Witnessed { app: App, frames: List<Dive> }

// More animals start in and around the jar, so that random keys often catch and nearly catch them.
fn crowded(edit rng: Rng) -> App {
  site = u32(rng.below(9999))
  var app = App { ..App.new(site), stage: :diving }
  for x in [7.0, 12.0, 15.0, 22.0, 30.0] {
    add_animal(edit app.dive, Species.all[rng.below(5)], vec(x, 4.0 * rng.float() - 2.0))
  }

  app
}

// Presses one frame's keys, of which there are often several. Enter is likelier as an animal darts.
fn fumble(edit app: App, edit rng: Rng, haste: F64) {
  while rng.chance(haste) { push_any_lever(edit app.dive.arm, edit rng) }

  if rng.chance(0.03) { app.dive.arm.stop() }
  is_flustered = app.dive.free.any(animal => animal.has_just_darted())
  if rng.chance(if is_flustered { 0.3 } else { 0.03 }) { _ = app.dive.shut_lid() }
}

// Presses B, often more than once, and often with an Enter just after.
fn regret(edit app: App, edit rng: Rng) {
  if not rng.chance(0.02 * F64(app.dive.specimens.size.pow(2))) { return }
  for _ in 0..=rng.below(3) {
    app.dive.put_back()
    if rng.chance(0.3) { _ = app.dive.shut_lid() }
  }
}

// Plays random keys, and surfaces after `ticks` unless the jars fill.
pub fn random_dive(seed: Int, ticks: Size, puts_back: Bool) -> Witnessed {
  var rng = random.new(seed), frames = List<Dive>()
  var app = crowded(edit rng)
  haste = 0.02 + 0.2 * rng.float()
  while app.stage is :diving {
    // A rush and then a long rest leave the animals to the eddies.
    if app.dive.ticks == 79 - 8 * (seed % 4) {
      for joint in Joint.all {
        for _ in 0..4 { app.dive.arm.push_lever(joint, :anticlockwise) }
      }
    }

    if 80 <= app.dive.ticks < 150 { app.dive.arm.stop() } else { fumble(edit app, edit rng, haste) }
    if puts_back { regret(edit app, edit rng) }
    if app.dive.ticks == ticks {
      app.surface()
    } else {
      frames.push(app.dive)
      app.tick()
    }
  }

  frames.push(app.dive)
  Witnessed { app, frames }
}

// Compares all but the snow's generator, which has no `==`.
pub fn is_same(a: Dive, b: Dive) -> Bool {
  (a.ticks, a.arm, a.lid_wait, a.squeezed_at, a.ending())
      == (b.ticks, b.arm, b.lid_wait, b.squeezed_at, b.ending())
    and a.water == b.water
    and a.silt == b.silt
    and a.snow.specks == b.snow.specks
    and a.free == b.free
    and a.specimens == b.specimens
}
