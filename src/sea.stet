// The measures that every part of the game shares. Lengths are in centimeters, with x to the right
// and y up from the seabed, and speeds are in centimeters a second.
import vectors { Vec2 }

pub type Vec = Vec2<F64>

pub const width = 160.0
pub const height = 76.0

pub const ticks_per_second = 20
pub const tick_seconds = 1.0 / F64(ticks_per_second)

pub fn vec(x: F64, y: F64) -> Vec { Vec2 { x, y } }

// Returns a vector of length 1, turned this many degrees anticlockwise from the right.
pub fn heading(degrees: F64) -> Vec { vec(degrees.to_radians().cos(), degrees.to_radians().sin()) }
