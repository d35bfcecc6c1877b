// What the line under the scene tells the pilot.
import ./app { App }
import ./creature { Creature, Species }
import ./dive { Dive }
import ./field
import ./sea

const squeeze_notice_ticks = 2 * sea.ticks_per_second

pub type Mood = calm | uneasy | darting

pub type Notice =
  | sealed(Species)
  | missed
  | press_enter
  | squeezed
  | nearest(species: Species, alarm: F64, mood: Mood)
  | nearest_in_silt
  | empty_sea

// Tries the lid on a copy of the dive. Only claims call this.
fn lid_fills_a_jar(dive: Dive) -> Bool {
  var trial = copy dive
  _ = trial.shut_lid()
  trial.specimens.size > dive.specimens.size
}

// Says what the lid just did or would do now, or that a squeeze just stopped the arm, or else how
// the animal that's nearest the jar is.
pub fn of(app: App) -> Notice {
  // The pilot is told to press Enter exactly when that would catch something.
  claim (result is :press_enter) == (app.stage is :diving and lid_fills_a_jar(app.dive))

  // A squeeze is told of for 40 ticks, unless the prompt or the lid's news is showing.
  spec is_recent = app.dive.squeezed_at is some(then) and then <= app.dive.ticks < then + 40
  claim (result is :squeezed) == (is_recent and result is not :press_enter | :sealed(_) | :missed)
  claim (result is :sealed(_) | :missed) == (app.dive.lid_wait > 0)

  if app.dive.lid_wait > 0 {
    return if app.dive.stowing() is some(caught) { :sealed(caught.animal.species) } else { :missed }
  }

  if app.stage is :diving and app.dive.would_catch() { return :press_enter }
  if app.dive.squeezed_at is some(then) and app.dive.ticks - then < squeeze_notice_ticks {
    return :squeezed
  }

  mouth = app.dive.arm.pose().jar.mouth()
  nearest =
    app.dive.free.min_by(animal => (animal.position - mouth).length()) else return :empty_sea
  about(nearest, app.dive)
}

fn about(animal: Creature, dive: Dive) -> Notice {
  // The gauge reads the same water that would make this animal dart.
  claim if result is :nearest(species, reading, shown_mood) {
    species == animal.species
      and identical(reading, animal.alarm(dive.water.flow(field.cell_at(animal.position))))
      and (shown_mood is :darting) == (animal.motion is :darting(_, _))
  }

  claim (result is :nearest(_, _, _)) == not dive.silt.is_cloudy(animal.position)

  if dive.silt.is_cloudy(animal.position) { return :nearest_in_silt }
  alarm = animal.alarm(dive.flow_at(animal.position))
  mood: Mood = if animal.motion is :darting(_, _) {
    :darting
  } else if alarm > 0.5 {
    :uneasy
  } else {
    :calm
  }

  :nearest(animal.species, alarm, mood)
}
