// Shutting the lid, and what that catches.
part of dive

// The lid snaps shut at once, and then takes this long to open, on the same jar or the next.
pub const lid_ticks = 30

pub type Snap = caught(Species) | missed | not_ready

pub fn is_wholly_inside(animal: Creature, at: Jar) -> Bool {
  claim result == fits(animal, at)

  jar.encloses(at.to_local(animal.position), animal.species.radius)
}

// Says whether the dive is on and the lid is open, as both shutting it and putting back need.
fn Dive.can_use_jar(self) -> Bool {
  claim result
    == (@lid_wait == 0
      and @specimens.size < jar_count
      and @ticks < battery_ticks
      and not @has_surfaced)

  @lid_wait == 0 and @ending() is none
}

// Returns the index of the animal that the lid would catch, which is the deepest of those that are
// wholly inside.
fn deepest_inside(animals: [Creature], at: Jar) -> Size? {
  claim if result is some(index) { index < animals.size and fits(animals[index], at) }
  claim if result is some(index) {
    every animal in animals {
      if fits(animal, at) {
        at.to_local(animals[index].position).x <= at.to_local(animal.position).x
      }
    }
  }

  claim if result is none {
    every animal in animals { not fits(animal, at) }
  }

  var deepest: Size? = none
  for index, animal in animals {
    // The prover finds this by itself, but takes far longer.
    invariant if deepest is some(best) {
      best < index and fits(animals[best], at) and every seen in animals[..index] {
        if fits(seen, at) {
          at.to_local(animals[best].position).x <= at.to_local(seen.position).x
        }
      }
    } else {
      every seen in animals[..index] { not fits(seen, at) }
    }

    if not is_wholly_inside(animal, at) { continue }
    if deepest is some(best)
        and at.to_local(animals[best].position).x <= at.to_local(animal.position).x {
      continue
    }

    deepest = index
  }

  deepest
}

// Returns the animal that shutting the lid now would catch.
pub fn Dive.catchable(self) -> Id? {
  claim (result is not none)
    == (@can_use_jar() and @free.any(animal => fits(animal, @arm.pose().jar)))

  if not @can_use_jar() { return none }
  @free[try deepest_inside(@free, @arm.pose().jar)].id
}

pub fn Dive.would_catch(self) -> Bool { @catchable() is not none }

pub fn Dive.shut_lid(edit self) -> Snap {
  spec at = (old @arm).pose().jar

  // An open lid catches something exactly when an animal is wholly inside.
  claim (result is :caught(_))
    == ((old self).can_use_jar() and (old @free).any(animal => fits(animal, at)))

  // A catch moves one animal that was wholly inside from the sea to a new jar, and no other.
  claim if result is :caught(species) {
    any index in 0..(old @free).size {
      fits((old @free)[index], at)
        and (old @free)[index].species == species
        and identical(@free, (old @free)[..index] + (old @free)[index + 1..])
        and @specimens.size == (old @specimens).size + 1
        and identical(@specimens[..(old @specimens).size], (old @specimens)[..])
        and identical(@specimens[(old @specimens).size].animal, (old @free)[index])
    }
  }

  // It's the animal that a replay says could have been caught.
  claim if result is :caught(_) {
    @specimens.last() is some(sealed) and (old self).catchable() == sealed.animal.id
  }

  // The jar's label says when and where the lid shut, and whether its animal was in silt.
  claim if result is :caught(_) {
    @specimens.last() is some(sealed)
      and sealed.ticks == old @ticks
      and identical(sealed.jar, at)
      and sealed.is_silty == (old @silt).is_cloudy(sealed.animal.position)
  }

  claim if result is not :caught(_) {
    identical(@free, old @free) and identical(@specimens, old @specimens)
  }

  // A jar is then being stowed exactly if this was a catch.
  claim if result is not :not_ready { (@stowing() is not none) == (result is :caught(_)) }

  // The lid neither drains the battery nor tops it up.
  claim @ticks == old @ticks

  // A squeeze's two seconds run on behind the lid's news.
  claim @squeezed_at == old @squeezed_at

  if not @can_use_jar() { return :not_ready }
  @lid_wait = lid_ticks
  shut_at = @arm.pose().jar
  index = deepest_inside(@free, shut_at) else return :missed
  animal = @free.remove(index)
  @specimens.push(Specimen {
    animal,
    jar: shut_at,
    ticks: @ticks,
    is_silty: @silt.is_cloudy(animal.position),
  })

  :caught(animal.species)
}

// Returns what the lid just caught, until it's open again. If the lid is opening and this is none,
// it missed.
pub fn Dive.stowing(self) -> read Specimen? {
  sealed = try @specimens.last()
  if @ticks - sealed.ticks < lid_ticks { sealed } else { none }
}
