// Silt, which fast water lifts from the seabed and fast movement shakes off the arm. It rides the
// currents, and hides what's in it until it settles.
import ./field { Cell, Field }
import ./sea { Vec, tick_seconds }
import ./water { Paddle, Water }

// Water above this speed lifts the seabed, and a paddle above that one sheds silt.
const scouring_speed = 5.5
const shedding_speed = 18.0

// How much murk each of those adds in a second, for each centimeter a second over its limit.
const scouring_rate = 0.9
const shedding_rate = 0.35

// A cloud loses this share of its silt each second.
const settling_rate = 0.12

// Nothing can be seen through murk of 1, but a cloud can be thicker than that, and so last longer.
const thickest = 2.5

pub type Silt { murk: Field }

pub fn Silt.clear() -> Silt { Silt { murk: Field.zero() } }

// Returns 0 for clear water, up to 1 for water that can't be seen through.
pub fn Silt.murk_at(self, point: Vec) -> F64 { min(@murk.sample(point), 1.0) }

pub fn Silt.is_cloudy(self, point: Vec) -> Bool { @murk_at(point) > 0.35 }

pub fn Silt.tick(edit self, water: Water, paddles: [Paddle]) {
  var raised = water.carry(@murk)
  for column in 0..field.columns {
    bed = Cell { column, row: 0 }
    excess = water.velocity(bed).length() - scouring_speed
    if excess > 0.0 {
      raised.add(bed.middle(), excess * scouring_rate * tick_seconds)
    }
  }

  for paddle in paddles {
    excess = paddle.velocity.length() - shedding_speed
    if excess > 0.0 {
      raised.add(paddle.position, excess * shedding_rate * tick_seconds)
    }
  }

  @murk = Field.of(
    (column, row) => min(raised.at(column, row), thickest) * (1.0 - settling_rate * tick_seconds)
  )
}
