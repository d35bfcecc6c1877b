// How the arm and the lid push on the water.
import ./arm { Pose }
import ./jar { Jar }
import ./sea { vec }
import ./water { Paddle }

// Shutting the lid squirts water out of the mouth, at this speed for this many ticks.
const squirt_speed = 9.0
pub const squirt_ticks = 5

// Returns the pushes of an arm that moves from one pose to the other in a tick.
pub fn paddles(before: Pose, after: Pose) -> List<Paddle> {
  starts = before.surface()
  ends = after.surface()
  List.filled_by(ends.size, index => Paddle {
    position: ends[index],
    velocity: (ends[index] - starts[index]) / sea.tick_seconds,
  })
}

pub fn squirt(at: Jar) -> List<Paddle> {
  [-4.0, 0.0, 4.0].map(y => Paddle {
    position: at.to_sea(vec(jar.depth, y)),
    velocity: at.facing * squirt_speed,
  })
}
