// The jar at the end of the arm. A point in its own frame has x along it, from the base to the
// mouth, and y across it from the middle.
import ./sea { Vec, vec }

pub const depth = 19.0
pub const half_width = 8.5

const outline = [
  vec(depth, half_width),
  vec(0.0, half_width),
  vec(0.0, -half_width),
  vec(depth, -half_width),
]

// Where the jar is. `facing` has length 1, and points out of the mouth.
pub data Jar { base: Vec, facing: Vec }

pub fn Jar.to_sea(self, local: Vec) -> Vec { @base + local.rotate(@facing) }

pub fn Jar.middle(self) -> Vec { @to_sea(vec(depth / 2.0, 0.0)) }

pub fn Jar.mouth(self) -> Vec { @to_sea(vec(depth, 0.0)) }

pub fn Jar.to_local(self, point: Vec) -> Vec {
  offset = point - @base
  vec(offset.dot(@facing), offset.dot(@facing.perpendicular()))
}

// The glass is drawn by `to_sea` and a catch is judged by `to_local`, so the two have to agree.
pub proof fn frames_agree(at: Jar, local: Vec) {
  require at.base.x.abs() <= 200.0, at.base.y.abs() <= 200.0
  require local.x.abs() <= 200.0, local.y.abs() <= 200.0
  require at.facing.x.abs() <= 1.0, at.facing.y.abs() <= 1.0
  require (at.facing.length_squared() - 1.0).abs() <= 1e-12

  claim (at.to_local(at.to_sea(local)).x - local.x).abs() <= 1e-9
  claim (at.to_local(at.to_sea(local)).y - local.y).abs() <= 1e-9
}

// Returns the corners of the glass, from one lip round to the other.
pub fn Jar.corners(self) -> List<Vec> { outline.map(corner => @to_sea(corner)) }

// Says whether a round body is wholly inside, given its center in the jar's frame.
pub fn encloses(center: Vec, radius: F64) -> Bool {
  require 0.0 <= radius <= half_width

  // Nothing within a radius of the center is past the base, the mouth or a side, beyond rounding.
  claim every offset: F64 {
    if result and -radius <= offset <= radius {
      -1e-9 <= center.x + offset <= depth + 1e-9 and (center.y + offset).abs() <= half_width + 1e-9
    }
  }

  // A body that has room to spare all round is never refused.
  spec reach = radius + 1e-9
  claim if reach <= center.x <= depth - reach and center.y.abs() <= half_width - reach { result }

  0.0 <= center.x - radius
    and center.x + radius <= depth
    and -half_width <= center.y - radius
    and center.y + radius <= half_width
}

// Returns the shortest move that would put a round body wholly inside, if there were no glass.
pub fn move_to_enclose(center: Vec, radius: F64) -> F64 {
  inside =
    center.max(vec(radius, radius - half_width)).min(vec(depth - radius, half_width - radius))
  (inside - center).length()
}

// A body is moved no more than this at a time, so that it can't jump a wall.
const slide_step = 1.0

// The glass holds a body this far off, so that rounding can't leave it touching.
const clearance = 0.02

// Says whether a round body keeps to one side of the whole jar as it goes between two points in the
// jar's frame, so that the glass can't touch it.
pub fn passes_by(from: Vec, to: Vec, radius: F64) -> Bool {
  reach = radius + clearance
  (low, high) = (from.min(to), from.max(to))
  high.x < -reach
    or low.x > depth + reach
    or high.y < -half_width - reach
    or low.y > half_width + reach
}

// Returns where a round body ends up if it heads from one point to another in the jar's frame, and
// slides along any glass that's in its way.
pub fn slide(from: Vec, to: Vec, radius: F64) -> Vec {
  steps = ((to - from).length() / slide_step).ceil().to_int_clamped(low: 1)
  var center = from
  for _ in 0..steps {
    center += (to - from) / F64(steps)
    for index in 1..outline.size {
      wall = nearest_on_wall(center, outline[index - 1], outline[index])
      if (center - wall).length() < radius + clearance {
        center = wall + (center - wall).normalize_or_zero() * (radius + clearance)
      }
    }
  }

  center
}

// Each wall runs along one of the frame's axes.
fn nearest_on_wall(point: Vec, start: Vec, end: Vec) -> Vec {
  point.max(start.min(end)).min(start.max(end))
}
