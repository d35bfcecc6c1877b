// The animals, and what makes them drift or dart.
import ./sea { Vec, tick_seconds, vec }
import ./track { Track }
import ./water { Flow }

// An animal's body is a circle of its `radius`. `tolerance` is the greatest change in the water's
// velocity that it will put up with.
pub table Species | title: Str    | radius: F64 | tolerance: F64 | points: Int {
  moon_jelly      | "Moon jelly"  | 6.0         | 4.0            | 10
  salp            | "Salp"        | 4.5         | 2.8            | 20
  comb_jelly      | "Comb jelly"  | 5.0         | 1.8            | 30
  sea_angel       | "Sea angel"   | 4.5         | 1.2            | 40
  glass_squid     | "Glass squid" | 5.5         | 0.6            | 60
}

// A dart starts at this speed, and slows steadily to nothing.
const dart_speed = 36.0
const dart_ticks = 20

type DartTicks = Int where 1 <= it <= dart_ticks
pub type Motion = drifting | darting(direction: Vec, ticks_left: DartTicks)

// Tells the animals of one dive apart, since a catch changes their order.
pub type Id = Size

pub data Creature {
  id: Id = 0,
  species: Species,
  position: Vec,
  motion: Motion = :drifting,
  darts: Size = 0,
  track: Track = Track.new(),
}

// Returns how near the animal is to darting, which it does above 1.
pub fn Creature.alarm(self, flow: Flow) -> F64 {
  // It's the share of its tolerance that the change has used up.
  claim if 0.0 <= flow.change <= 1e6 { (result * @species.tolerance - flow.change).abs() <= 1e-6 }

  flow.change / @species.tolerance
}

// Says whether a dart began in the animal's latest tick.
pub fn Creature.has_just_darted(self) -> Bool {
  @motion is :darting(_, left) and left == dart_ticks
}

// Moves the animal on by one tick. `flow` is the water in its own cell, and it darts away from
// `threat`.
pub fn Creature.tick(edit self, flow: Flow, threat: Vec) {
  // It starts a dart exactly when it's drifting and the change exceeds its tolerance.
  spec is_startled = old @motion is :drifting and flow.change > (old @species).tolerance
  claim @darts == old @darts + if is_startled { 1 } else { 0 }
  claim if is_startled { @motion is :darting(_, _) }
  claim @has_just_darted() == is_startled

  // A calm animal goes where the water takes it, and nowhere else.
  claim if old @motion is :drifting and not is_startled {
    @motion is :drifting and identical(@position, old @position + flow.velocity * tick_seconds)
  }

  // Every dart ends.
  claim if old @motion is :darting(_, before) {
    @motion is :drifting or (@motion is :darting(_, after) and after < before)
  }

  claim @species == old @species and @id == old @id

  @position += flow.velocity * tick_seconds
  match @motion {
    :drifting => if flow.change > @species.tolerance {
      @motion = :darting((@position - threat).normalize() else vec(0.0, 1.0), dart_ticks)
      @darts += 1
    }
    :darting(direction, ticks_left) => {
      @position += direction * (dart_speed * F64(ticks_left) / F64(dart_ticks) * tick_seconds)
      @motion = if ticks_left > 1 { :darting(direction, ticks_left - 1) } else { :drifting }
    }
  }
}
