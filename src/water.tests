const middle = vec(82.0, 38.0)

fn Water.flow_at(self, point: Vec) -> Flow { @flow(field.cell_at(point)) }

fn Water.rest(edit self, seconds: Int) {
  for _ in 0..seconds * sea.ticks_per_second { @tick([]) }
}

// Moves an upright blade 12 cm to the right, and stops it in the middle of the sea.
fn after_stroke(speed: F64) -> Water {
  var water = Water.still(), x = -12.0
  while x < 0.0 {
    x += speed * tick_seconds
    water.tick([-4.0, 0.0, 4.0].map(y => Paddle {
      position: middle + vec(x, y),
      velocity: vec(speed, 0.0),
    }))
  }

  water
}

test "a stroke pushes the water ahead of it, which curls back at its sides" {
  water = after_stroke(12.0)
  expect water.flow_at(middle + vec(6.0, 0.0)).velocity.x > 0.5
  expect water.flow_at(middle + vec(-4.0, each(-14.0, 14.0))).velocity.x < -0.1
}

test "the same stroke made faster disturbs the water far more" {
  ahead = middle + vec(6.0, 0.0)
  (slow, fast) = (after_stroke(4.0).flow_at(ahead), after_stroke(40.0).flow_at(ahead))
  expect slow.velocity.x > 0.0 and fast.velocity.x > 10.0 * slow.velocity.x
  expect fast.change > 30.0 * slow.change
}

test "a current outlasts its stroke, and then dies away" {
  var water = after_stroke(12.0)
  water.rest(1)
  expect water.flow_at(middle).velocity.x > 1.0
  water.rest(25)
  expect water.flow_at(middle).velocity.length() < 0.01
}

test "as much water flows back across any line as flows forward" {
  var rng = random.new(1)
  water = Water { ..after_stroke(40.0), tide: Water.with_tide(edit rng).tide }
  for column in 0..columns {
    var net = 0.0
    for row in 0..rows { net += water.velocity(Cell { column, row }).x }
    expect net.abs() < 1e-9
  }
}

test "the tide is slow and never changes" (seed: u32, cell: Cell) {
  var rng = random.new(seed), water = Water.with_tide(edit rng)
  water.tick([])
  expect water.flow(cell).change == 0.0 and water.velocity(cell).length() < 1.5
}

test "a cell's change is how far its flow is from its own average over the last half second" {
  cell = field.cell_at(middle + each(vec(0.0, 0.0), vec(8.0, 4.0), vec(-4.0, -12.0)))
  var rng = random.new(1), water = Water.with_tide(edit rng), average = water.velocity(cell)
  for tick in 0..40 {
    average = average.mix(water.velocity(cell), 0.1)
    water.tick([Paddle { position: middle, velocity: sea.heading(F64(tick) * 9.0) * 20.0 }])
    flow = water.flow(cell)
    expect flow.velocity == water.velocity(cell)
    expect flow.change > 0.0 and flow.change.is_near((flow.velocity - average).length(), 1e-9)
  }
}
