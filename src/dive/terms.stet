// The terms that the dive's claims are stated in. The game runs none of this, and none of it may be
// merged with the code that it judges, or one slip would change both.
part of dive

// What the claims mean by "wholly inside": a body of the animal's own radius, at its own place,
// is past neither the base, the mouth nor a side. It shares no test with the code that it judges.
pub spec fn fits(animal: Creature, at: Jar) -> Bool {
  offset = animal.position - at.base
  along = offset.dot(at.facing)
  across = offset.dot(at.facing.perpendicular())
  radius = animal.species.radius
  along - radius >= 0.0
    and along + radius <= jar.depth
    and across - radius >= -jar.half_width
    and across + radius <= jar.half_width
}

// Returns where the jar would be after a tick in an empty sea, where only the levers, the end stops
// and the seabed decide that. Only claims call this.
fn unhindered(driven: Arm) -> Jar {
  var trial = copy driven
  trial.tick()
  trial.pose().jar
}

spec fn is_same_animal(was: Creature, now: Creature) -> Bool {
  now.species == was.species and now.id == was.id
}

// Says whether an animal obeyed the water in its own cell for a tick, while the jar moved from
// `before` to `after`. One that was drifting starts a dart exactly when that water's change exceeds
// its tolerance. Either way it goes with that water, as far as the glass and the edges let it. One
// that was already darting starts no new dart, and gets nearer the end of that one.
spec fn follows_own_water(
  was: Creature,
  now: Creature,
  water: Water,
  before: Jar,
  after: Jar,
) -> Bool {
  opaque
  own = water.flow(field.cell_at(was.position))
  is_startled = own.change > was.species.tolerance
  goal = was.position + own.velocity * sea.tick_seconds
  if was.motion is :darting(_, ticks_left) {
    return now.darts == was.darts
      and (now.motion is :drifting or (now.motion is :darting(_, fewer) and fewer < ticks_left))
  }

  (now.motion is :darting(_, _)) == is_startled
    and now.darts == was.darts + (if is_startled { 1 } else { 0 })
    and identical(now.position, barriers.landing(was.species, was.position, goal, before, after))
}

// A new dart goes on the animal's track, at the place where it was startled, and no other does.
spec fn records_dart(was: Creature, now: Creature) -> Bool {
  if now.darts == was.darts { return identical(now.track.darts, was.track.darts) }
  now.darts == was.darts + 1 and identical(now.track.darts, was.track.darts + [was.position])
}

// A cell takes the blame for a dart only as that begins, and only if its own change exceeds the
// animal's tolerance. The animal's own cell always does, and no cell is ever let off.
spec fn blames_fairly(was: Creature, now: Creature, water: Water) -> Bool {
  opaque
  has_darted = now.darts > was.darts
  (not has_darted or now.track.blames(field.cell_at(was.position))) and every cell: Cell {
    if was.track.blames(cell) {
      now.track.blames(cell)
    } else if now.track.blames(cell) {
      has_darted and water.flow(cell).change > was.species.tolerance
    }
  }
}

// A replay finds just the darts that the report counts.
spec fn shows_new_dart(was: Creature, now: Creature) -> Bool {
  now.has_just_darted() == (now.darts > was.darts)
}
