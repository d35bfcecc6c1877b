// What's kept of every frame of a dive: enough to play it again, and to find its moments.
import ./arm { Arm }
import ./creature { Id }
import ./dive { Dive, lid_ticks }
import ./jar

// How far an animal would have had to move to be wholly inside.
pub data Gap { animal: Id, length: F64 }

// What the lid did in a frame, or could have. A miss keeps every free animal's gap, since a tie
// goes by the list, whose order isn't known until the dive is over.
pub type Lid = idle | could_catch(Id) | missed(List<Gap>) | sealed(animal: Id, points: Int)

// `darted` has the animals whose darts began in the tick that led to this frame. `arm` has the
// levers as the frame's keys left them. `kept` counts the specimens from earlier frames that are
// still in their jars.
pub data Note { darted: List<Id>, arm: Arm, kept: Size, lid: Lid }

pub fn Note.of(dive: Dive) -> Note {
  kept = dive.specimens.count(sealed => sealed.ticks < dive.ticks)
  Note { darted: darted_in(dive), arm: dive.arm, kept, lid: lid_in(dive) }
}

pub fn Note.has_shut_lid(self) -> Bool { @lid is :missed(_) | :sealed(_, _) }

pub fn Note.could_catch(self, animal: Id) -> Bool {
  @lid is :could_catch(inside) and inside == animal
}

fn has_just_shut_lid(dive: Dive) -> Bool { dive.lid_wait == lid_ticks }

fn darted_in(dive: Dive) -> List<Id> {
  claim every id: Id {
    result.has(id)
      == (dive.free.any(animal => animal.id == id and animal.has_just_darted())
        or (dive.specimens.last() is some(sealed)
          and sealed.ticks == dive.ticks
          and sealed.animal.id == id
          and sealed.animal.has_just_darted()))
  }

  var darted = List<Id>()
  for animal in dive.free {
    if animal.has_just_darted() { darted.push(animal.id) }
  }

  // An animal can be sealed in the very frame that it darts.
  if has_just_shut_lid(dive)
      and dive.stowing() is some(sealed)
      and sealed.animal.has_just_darted() {
    darted.push(sealed.animal.id)
  }

  darted
}

fn lid_in(dive: Dive) -> Lid {
  spec is_catch = dive.specimens.last() is some(sealed) and sealed.ticks == dive.ticks
  claim (result is :sealed(_, _)) == is_catch
  claim (result is :missed(_)) == (dive.lid_wait >= lid_ticks and not is_catch)
  claim (result is :could_catch(_)) == (dive.would_catch() and not is_catch)
  claim if result is :could_catch(animal) { dive.catchable() == animal }
  claim if result is :sealed(animal, points) {
    dive.specimens.last() is some(sealed)
      and animal == sealed.animal.id
      and points == sealed.points()
  }

  if dive.catchable() is some(animal) { return :could_catch(animal) }
  if not has_just_shut_lid(dive) { return :idle }
  if dive.stowing() is some(sealed) { return :sealed(sealed.animal.id, sealed.points()) }
  at = dive.arm.pose().jar
  :missed(dive.free.map(animal => Gap {
    animal: animal.id,
    length: jar.move_to_enclose(at.to_local(animal.position), animal.species.radius),
  }))
}
