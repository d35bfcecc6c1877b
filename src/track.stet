// The record of what the water did to one animal, from which its map is drawn after the dive.
import ./field { Cell }
import ./jar { Jar }
import ./sea { Vec, tick_seconds }
import ./water { Water }

// An animal is tracked while it's this near the jar's mouth, or darting, or in water that's
// faster than any tide.
const tracking_range = 28.0
const tracking_speed = 1.5

const trail_spacing = 1.0

// A current helped if it ran toward the jar, and spoiled the catch if it ran away or caused a dart.
pub type Effect = helped | pushed_away | startled

pub data Current { velocity: Vec, effect: Effect }

// The whole sea at the moment when the animal was in its fastest water.
pub data Peak { speed: F64, jar: Jar, velocities: List<(Cell, Vec)> }

// `currents` has the one that mattered most in each cell that was the animal's own, or one of the
// eight round that, while it was tracked. `toward` and `away` add up how far the water in its own
// cell really carried it, toward the jar and away from it.
pub type Track {
  pub readonly trail: List<Vec> = [],
  pub readonly darts: List<Vec> = [],
  pub readonly currents: Map<Cell, Current> = Map(),
  pub readonly peak: Peak? = none,
  pub readonly toward: F64 = 0.0,
  pub readonly away: F64 = 0.0,
}
  // A map is drawn only if there's a peak, so no dart or trail is recorded without one.
  claim if @peak is none { @darts.is_empty() and @trail.is_empty() }

// What an animal was doing in a tick. `tolerance` is the change in the water that it would have put
// up with.
pub type Activity = drifting | starting_dart(tolerance: F64) | darting

pub fn Track.new() -> Track { Track {} }

// Says whether the map blames a dart on the water in this cell.
pub spec fn Track.blames(self, cell: Cell) -> Bool {
  @currents.get(cell) is some(current) and current.effect is :startled
}

// Records one tick, in which the animal moved by `step` from `position`.
pub fn Track.record(
  edit self,
  position: Vec,
  step: Vec,
  activity: Activity,
  water: Water,
  at: Jar,
) {
  claim identical(
    @darts,
    if activity is :starting_dart(_) { old @darts + [position] } else { old @darts },
  )

  claim every cell: Cell {
    @blames(cell)
      == ((old self).blames(cell)
        or (activity is :starting_dart(tolerance)
          and field.cell_at(position).with_neighbors().has(cell)
          and water.flow(cell).change > tolerance))
  }

  own = field.cell_at(position)
  speed = water.velocity(own).length()
  is_near = (position - at.mouth()).length() <= tracking_range
  if not is_near and activity is :drifting and speed < tracking_speed { return }

  if not (@peak is some(peak) and peak.speed >= speed) {
    @peak = Peak {
      speed,
      jar: at,
      velocities: field.all_cells().map(cell => (cell, water.velocity(cell))),
    }
  }

  if activity is :starting_dart(_) { @darts.push(position) }
  if not (@trail.last() is some(last) and (position - last).length() < trail_spacing) {
    @trail.push(position)
  }

  to_jar = (at.middle() - position).normalize_or_zero()

  // The glass, an edge or a dart can keep the animal from going as far as its water did.
  (drift, moved) = (water.velocity(own).dot(to_jar) * tick_seconds, step.dot(to_jar))
  @toward += max(min(drift, moved), 0.0)
  @away += max(min(-drift, -moved), 0.0)

  for cell in own.with_neighbors() {
    velocity = water.velocity(cell)
    effect: Effect = if activity is :starting_dart(tolerance)
        and water.flow(cell).change > tolerance {
      :startled
    } else if velocity.dot(to_jar) > 0.0 {
      :helped
    } else {
      :pushed_away
    }

    @keep_weightier(cell, Current { velocity, effect })
  }
}

// A current that caused a dart matters more than any that didn't, and after that the faster one.
pub fn Current.weight(self) -> (Bool, F64) { (@effect is :startled, @velocity.length()) }

// Puts this current in the cell, unless the one that's there matters as much.
fn Track.keep_weightier(edit self, cell: Cell, current: Current) {
  claim every other: Cell {
    @blames(other) == ((old self).blames(other) or (other == cell and current.effect is :startled))
  }

  if @currents.get(cell) is some(known) and known.weight() >= current.weight() { return }
  @currents[cell] = current
}
