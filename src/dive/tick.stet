// How the arm, the water and the animals move on in each tick.
part of dive

pub fn Dive.tick(edit self) {
  spec is_on = (old self).ending() is none
  spec start = (old @arm).pose().jar

  // The battery runs down until the dive is over, and then nothing changes.
  claim if is_on { @ticks == old @ticks + 1 } else { identical(self, old self) }

  // Only the lid catches anything, and no animal comes or goes by itself.
  claim identical(@specimens, old @specimens)
  claim @free.size == (old @free).size

  // A squeeze is recorded exactly when the jar was about to move, and that would pin an animal. The
  // jar then stays put, and otherwise nothing holds it back.
  spec goal = unhindered(old @arm)
  spec would_pin = any animal in old @free { barriers.is_pinned(animal, start, goal) }
  claim if is_on {
    @squeezed_at == (if would_pin and goal != start { some(@ticks) } else { old @squeezed_at })
      and identical(@arm.pose().jar, if would_pin { start } else { goal })
  }

  // Each animal obeys its own water, and its map and the replay are told truly of any dart.
  claim if is_on {
    every index, was in old @free {
      index < @free.size
        and is_same_animal(was, @free[index])
        and follows_own_water(was, @free[index], @water, start, @arm.pose().jar)
        and records_dart(was, @free[index])
        and blames_fairly(was, @free[index], @water)
        and shows_new_dart(was, @free[index])
    }
  }

  if @ending() is not none { return }
  before = @arm.pose()
  is_stopped = move_arm(edit @arm, @free)
  after = @arm.pose()
  var pushes = stirring.paddles(before, after)
  if @lid_wait > lid_ticks - stirring.squirt_ticks { pushes += stirring.squirt(after.jar) }
  @water.tick(pushes)
  @snow.tick(@water)
  @silt.tick(@water, pushes)
  for edit animal in @free { move_animal(edit animal, @water, before.jar, after.jar) }

  if @lid_wait > 0 { @lid_wait -= 1 }
  @ticks += 1
  if is_stopped { @squeezed_at = @ticks }
}

// Returns whether a squeeze stopped the arm, which it can't if the jar wasn't going to move.
fn move_arm(edit driven: Arm, animals: [Creature]) -> Bool {
  spec start = (old driven).pose().jar
  spec goal = unhindered(old driven)
  spec would_pin = any animal in animals { barriers.is_pinned(animal, start, goal) }
  claim result == (would_pin and goal != start)
  claim identical(driven.pose().jar, if would_pin { start } else { goal })

  // The jar either stays where it is, or leaves every animal room to get out of its way.
  claim identical(driven.pose().jar, start)
    or every animal in animals { not barriers.is_pinned(animal, start, driven.pose().jar) }

  var moved = copy driven
  moved.tick()
  (before, after) = (driven.pose().jar, moved.pose().jar)
  if animals.any(animal => barriers.is_pinned(animal, before, after)) {
    driven.halt()
    after != before
  } else {
    driven = moved
    false
  }
}

fn move_animal(edit animal: Creature, water: Water, before: Jar, after: Jar) {
  claim is_same_animal(old animal, animal)
  claim follows_own_water(old animal, animal, water, before, after)
  claim records_dart(old animal, animal)
  claim blames_fairly(old animal, animal, water)
  claim shows_new_dart(old animal, animal)
  claim if is_in_bounds(animal.species, old animal.position) {
    is_in_bounds(animal.species, animal.position)
  }

  start = animal.position
  was_darting = animal.motion is :darting(_, _)
  animal.tick(water.flow(field.cell_at(start)), after.base)
  animal.position = barriers.landing(animal.species, start, animal.position, before, after)

  activity: Activity = if was_darting {
    :darting
  } else if animal.motion is :drifting {
    :drifting
  } else {
    :starting_dart(animal.species.tolerance)
  }

  animal.track.record(start, animal.position - start, activity, water, after)
}
