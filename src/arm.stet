// The arm has three joints, each driven by a lever. A terminal doesn't say when a key is released,
// so a lever stays where it's put, and its joint keeps turning.
import ./jar { Jar }
import ./sea { Vec, vec }

pub const shoulder_mount = vec(80.0, 13.0)
pub const upper_arm_length = 25.0
pub const forearm_length = 21.0

// Angles are in degrees anticlockwise from straight, and the shoulder's is from upright. `speeds`
// has the degrees a second for each notch of the lever.
pub table Joint | end_stop: F64 | speeds: [F64; 4] {
  shoulder      | 100.0         | [0.0, 5.0, 13.0, 40.0]
  elbow         | 155.0         | [0.0, 7.0, 19.0, 55.0]
  wrist         | 135.0         | [0.0, 14.0, 36.0, 110.0]
}

pub table Turn  | sign: Int {
  anticlockwise | 1
  clockwise     | -1
}

pub const top_notch = 3

// A notch of a lever. Anticlockwise is positive.
pub type Lever = Int where -top_notch <= it <= top_notch

// How fast a lever drives its joint, whichever way.
pub type Pace = Int where 0 <= it <= top_notch

pub const pace_names = ["still", "creep", "sweep", "rush"]

// A motor makes up this share of the gap to its lever's speed in each tick.
const motor_response = 0.3

pub data Motor { angle: F64, speed: F64 = 0.0, lever: Lever = 0 }

pub type Arm { motors: [Motor; 3] }

pub data Pose { elbow: Vec, jar: Jar }

pub fn Arm.new(shoulder: F64 = 55.0, elbow: F64 = -120.0, wrist: F64 = -25.0) -> Arm {
  Arm { motors: [Motor { angle: shoulder }, Motor { angle: elbow }, Motor { angle: wrist }] }
}

pub fn Arm.motor(self, joint: Joint) -> Motor { @motors[Int(joint)] }

// Moves a lever up a notch, or stops its joint if that's turning the other way.
pub fn Arm.push_lever(edit self, joint: Joint, turn: Turn) {
  edit motor = @motors[Int(joint)]
  if motor.lever * turn.sign < 0 {
    motor.lever = 0
  } else if motor.lever.abs() < top_notch {
    motor.lever += turn.sign
  }
}

pub fn Arm.stop(edit self) {
  for edit motor in @motors { motor.lever = 0 }
}

// Lets go of every lever, and unlike `stop`, doesn't coast.
pub fn Arm.halt(edit self) {
  for edit motor in @motors { motor = Motor { angle: motor.angle } }
}

pub fn Arm.pose(self) -> Pose {
  upper_arm = 90.0 + @motor(:shoulder).angle
  forearm = upper_arm + @motor(:elbow).angle
  elbow = shoulder_mount + sea.heading(upper_arm) * upper_arm_length
  wrist = elbow + sea.heading(forearm) * forearm_length
  Pose { elbow, jar: Jar { base: wrist, facing: sea.heading(forearm + @motor(:wrist).angle) } }
}

// A joint that would pass its end stop, or press the jar into the seabed, lets go of its lever.
pub fn Arm.tick(edit self) {
  for joint in Joint.all {
    before = @motor(joint)
    wanted = joint.speeds[before.lever.abs()] * F64(before.lever.sign())
    speed = before.speed + (wanted - before.speed) * motor_response
    angle = before.angle + speed * sea.tick_seconds
    @motors[Int(joint)] = Motor { ..before, angle, speed }
    if angle.abs() > joint.end_stop or @pose().jar.corners().any(corner => corner.y < 0.0) {
      @motors[Int(joint)] = Motor { angle: before.angle }
    }
  }
}

// The jar is full of water, which it shoves this far ahead of its mouth.
const bow_wave = 4.0

// Returns the points that drag on the water: along the arm, round the glass and across the bow
// wave. The same index is the same spot in every pose.
pub fn Pose.surface(self) -> List<Vec> {
  corners = @jar.corners()
  var points = spread(shoulder_mount, @elbow, 4) + spread(@elbow, @jar.base, 4)
  for index in 1..corners.size { points += spread(corners[index - 1], corners[index], 4) }
  points + spread(corners[0], corners[3], 3).map(point => point + @jar.facing * bow_wave)
}

fn spread(from: Vec, to: Vec, count: Size) -> List<Vec> {
  List.filled_by(count, index => from.mix(to, (F64(index) + 0.5) / F64(count)))
}
