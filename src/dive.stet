// One dive: everything in the sea, and how it moves on in each tick.
import random
import ./arm { Arm, Pose }
import ./sea
import ./snow { Snow }
import ./water { Paddle, Water }

pub type Dive { pub arm: Arm, pub readonly water: Water, pub readonly snow: Snow }

pub fn Dive.new(site: Int) -> Dive {
  var rng = random.new(site)
  Dive { arm: Arm.new(), water: Water.with_tide(edit rng), snow: Snow.new(random.stream(site, 1)) }
}

pub fn Dive.tick(edit self) {
  before = @arm.pose()
  @arm.tick()
  @water.tick(paddles(before, @arm.pose()))
  @snow.tick(@water)
}

fn paddles(before: Pose, after: Pose) -> List<Paddle> {
  starts = before.surface()
  ends = after.surface()
  List.filled_by(ends.size, index => Paddle {
    position: ends[index],
    velocity: (ends[index] - starts[index]) / sea.tick_seconds,
  })
}
