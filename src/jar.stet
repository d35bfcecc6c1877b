// The jar at the end of the arm. A point in its own frame has x along it, from the base to the
// mouth, and y across it from the middle.
import ./sea { Vec, vec }

pub const depth = 19.0
pub const half_width = 8.5

// Where the jar is. `facing` has length 1, and points out of the mouth.
pub data Jar { base: Vec, facing: Vec }

pub fn Jar.to_sea(self, local: Vec) -> Vec { @base + local.rotate(@facing) }

pub fn Jar.middle(self) -> Vec { @to_sea(vec(depth / 2.0, 0.0)) }

pub fn Jar.mouth(self) -> Vec { @to_sea(vec(depth, 0.0)) }

// Returns the corners of the glass, from one lip round to the other.
pub fn Jar.corners(self) -> List<Vec> {
  [
    vec(depth, half_width),
    vec(0.0, half_width),
    vec(0.0, -half_width),
    vec(depth, -half_width),
  ].map(corner => @to_sea(corner))
}
