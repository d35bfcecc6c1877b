// What stops an animal: the jar's glass and the sea's edges. The glass never gives way. An edge
// gives a little when an animal is squeezed between the two, and after that the arm has to stop.
import ./creature { Creature, Species }
import ./jar { Jar }
import ./sea { Vec, vec }

// How far the glass can press a body past an edge. It's less than any radius, so an animal's center
// is always in the sea, and has a cell of its own.
const edge_give = 3.0

// A specimen is put back with its center at most this many centimeters out from the mouth.
const max_release_distance = 10

// Returns the nearest place to `center` where all of the body is in the sea.
pub fn within_sea(species: Species, center: Vec) -> Vec {
  margin = vec(species.radius, species.radius)
  center.max(margin).min(vec(sea.width, sea.height) - margin)
}

// No part of the body is more than 3 cm past an edge of the sea.
pub spec fn is_in_bounds(species: Species, center: Vec) -> Bool {
  opaque
  inset = species.radius - 3.0
  inset <= center.x <= sea.width - inset and inset <= center.y <= sea.height - inset
}

pub fn has_room(species: Species, center: Vec) -> Bool {
  claim result == is_in_bounds(species, center)

  margin = species.radius - edge_give
  margin <= center.x <= sea.width - margin and margin <= center.y <= sea.height - margin
}

pub proof fn center_stays_in_sea(species: Species, center: Vec) {
  require is_in_bounds(species, center)

  claim 0.0 <= center.x < sea.width and 0.0 <= center.y < sea.height
}

// Returns where a specimen is put back. If an edge leaves it no room there, it comes nearer along
// the jar's middle line, and not straight off the edge, which could put it in the glass. Returns
// none if there's no room even at the mouth.
pub fn release_point(species: Species, at: Jar) -> Vec? {
  claim if result is some(center) { is_in_bounds(species, center) }

  // It's at the middle of the mouth or further out, and never any way inside the jar.
  claim if result is some(center) {
    any out in 0..=10 { identical(center, past_mouth(at, out)) }
  }

  // It's as many whole centimeters out as are in bounds, up to 10, and is none only if none are.
  claim every out in 0..=10 {
    if is_in_bounds(species, past_mouth(at, out)) {
      result is some(center)
        and any further in out..=10 { identical(center, past_mouth(at, further)) }
    }
  }

  for out in reverse 0..=max_release_distance {
    center = at.to_sea(vec(jar.depth + F64(out), 0.0))
    if has_room(species, center) { return center }
  }

  none
}

spec fn past_mouth(at: Jar, centimeters: Int) -> Vec {
  at.to_sea(vec(jar.depth + F64(centimeters), 0.0))
}

// Says whether this move of the jar would press the animal further than an edge gives.
pub fn is_pinned(animal: Creature, before: Jar, after: Jar) -> Bool {
  shoved = along_glass(animal.species, animal.position, animal.position, before, after)
  not has_room(animal.species, shoved)
}

// Returns where an animal ends up if it heads from `start` for `goal` while the jar moves.
pub fn landing(species: Species, start: Vec, goal: Vec, before: Jar, after: Jar) -> Vec {
  claim if is_in_bounds(species, start) { is_in_bounds(species, result) }

  // Away from the jar and the edges, nothing holds it back.
  spec radius = species.radius
  claim if jar.passes_by(before.to_local(start), after.to_local(goal), radius)
      and radius < goal.x < sea.width - radius
      and radius < goal.y < sea.height - radius {
    identical(result, goal)
  }

  slid = along_glass(species, start, within_sea(species, goal), before, after)
  if has_room(species, slid) { return slid }

  // It's wedged, so only the glass moves it. If there's no room even for that, then it's pinned, so
  // the jar has been stopped and it can stay where it is.
  shoved = along_glass(species, start, start, before, after)
  if has_room(species, shoved) { shoved } else { start }
}

fn along_glass(species: Species, start: Vec, goal: Vec, before: Jar, after: Jar) -> Vec {
  (from, to) = (before.to_local(start), after.to_local(goal))
  if jar.passes_by(from, to, species.radius) { return goal }
  after.to_sea(jar.slide(from, to, species.radius))
}
