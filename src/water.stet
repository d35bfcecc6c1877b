// The water, as a fluid that can't be squeezed. What's stored is its spin (vorticity), from which
// each tick works out a stream function, whose contours are the lines that the water runs along.
// So whatever is pushed away in front of the arm has to curl back round behind it.
import math { pi }
import random { Rng }
import ./field { Cell, Field, cell_size, columns, rows }
import ./sea { Vec, tick_seconds, vec }

// A current loses this share of its strength each second.
const damping = 0.35

// At this speed, a paddle makes up most of the gap between the water's velocity and its own in
// each tick. Below it, its grip falls with the square of its speed, which is what makes a creep so
// much gentler than a rush.
const full_grip_speed = 15.0

// The water's change is measured against its average over about this long.
const memory_seconds = 0.5

// Each solve starts from the last tick's answer, so a few rounds are enough.
const solver_rounds = 12
const over_relaxation = 1.7

// A piece of the arm, which drags on the water around it.
pub data Paddle { position: Vec, velocity: Vec }

// The water in one cell. `change` is how far its velocity is from its recent average.
pub data Flow { velocity: Vec, change: F64 }

// `tide`, `stirred` and `recent` are stream functions: the steady background current, what the arm
// has added to that, and the recent average of `stirred`.
pub type Water { tide: Field, spin: Field, stirred: Field, recent: Field }

pub fn Water.still() -> Water {
  Water { tide: Field.zero(), spin: Field.zero(), stirred: Field.zero(), recent: Field.zero() }
}

// The tide is a few slow gyres, which bring an animal that's out of reach back round.
pub fn Water.with_tide(edit rng: Rng) -> Water {
  whole = (rng.float() - 0.5) * 16.0
  halves = if rng.chance(0.5) { 18.0 } else { -18.0 }
  thirds = (rng.float() - 0.5) * 8.0
  tide = Field.of((column, row) => {
    across = pi * F64(column) / F64(columns)
    gyres = whole * across.sin() + halves * (2.0 * across).sin() + thirds * (3.0 * across).sin()
    gyres * (pi * F64(row) / F64(rows)).sin()
  })

  Water { ..Water.still(), tide }
}

fn velocity_in(stream: Field, cell: Cell) -> Vec {
  Cell { column, row } = cell
  rising = stream.at(column + 1, row + 1) - stream.at(column, row)
  falling = stream.at(column, row + 1) - stream.at(column + 1, row)
  vec(rising + falling, falling - rising) / (2.0 * cell_size)
}

pub fn Water.velocity(self, cell: Cell) -> Vec {
  velocity_in(@tide, cell) + velocity_in(@stirred, cell)
}

pub fn Water.flow(self, cell: Cell) -> Flow {
  change = (velocity_in(@stirred, cell) - velocity_in(@recent, cell)).length()
  Flow { velocity: @velocity(cell), change }
}

// Returns what the water makes of a field in one tick, by looking upstream from each corner.
pub fn Water.carry(self, carried: Field) -> Field {
  Field.of((column, row) => {
    carried.sample(field.corner_at(column, row) - @corner_velocity(column, row) * tick_seconds)
  })
}

fn Water.corner_velocity(self, column: Int, row: Int) -> Vec {
  (left, right) = (max(column - 1, 0), min(column, columns - 1))
  (below, above) = (max(row - 1, 0), min(row, rows - 1))
  rising =
    @velocity(Cell { column: left, row: below }) + @velocity(Cell { column: right, row: above })
  falling =
    @velocity(Cell { column: left, row: above }) + @velocity(Cell { column: right, row: below })
  (rising + falling) / 4
}

pub fn Water.tick(edit self, paddles: [Paddle]) {
  @recent = Field.of((column, row) => {
    before = @recent.at(column, row)
    before + (@stirred.at(column, row) - before) * tick_seconds / memory_seconds
  })

  carried = @carry(@spin)
  @spin = Field.of((column, row) => carried.at(column, row) * (1.0 - damping * tick_seconds))
  for paddle in paddles { @drag(paddle) }
  @solve()
}

fn Water.drag(edit self, paddle: Paddle) {
  grip = 1.0 - (-(paddle.velocity / full_grip_speed).length_squared()).exp()
  push = (paddle.velocity - @velocity(field.cell_at(paddle.position))) * grip

  // A push spins the water anticlockwise on its left, and clockwise on its right.
  left = push.normalize_or_zero().perpendicular() * cell_size
  strength = push.length() / (2.0 * cell_size)
  @spin.add(paddle.position + left, strength)
  @spin.add(paddle.position - left, -strength)
}

// The stream function stays 0 along the edges, so no water crosses them.
fn Water.solve(edit self) {
  for _ in 0..solver_rounds {
    for row in 1..rows {
      for column in 1..columns {
        beside = @stirred.at(column - 1, row) + @stirred.at(column + 1, row)
        around = beside + @stirred.at(column, row - 1) + @stirred.at(column, row + 1)
        balanced = (around + @spin.at(column, row) * cell_size * cell_size) / 4.0
        before = @stirred.at(column, row)
        @stirred.set(column, row, before + (balanced - before) * over_relaxation)
      }
    }
  }
}
