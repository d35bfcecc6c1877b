import ./arm { Joint }
import ./field { Cell }

fn Dive.run(edit self, seconds: Int) {
  for _ in 0..seconds * sea.ticks_per_second { @tick() }
}

fn all_cells() -> List<Cell> {
  List.filled_by(field.columns * field.rows, index => Cell {
    column: index % field.columns,
    row: index / field.columns,
  })
}

fn Dive.greatest_change(self) -> F64 {
  all_cells().map(cell => @water.flow(cell).change).max() else panic("the sea has cells")
}

test "every joint stirs the water even at a creep, and an arm at rest doesn't" {
  var dive = Dive.new(1)
  dive.run(1)
  expect dive.greatest_change() == 0.0
  dive.arm.push_lever(each(Joint.all), :clockwise)
  dive.run(1)
  expect dive.greatest_change() > 0.05
}

test "however the arm thrashes, the water never outruns it" {
  var dive = Dive.new(1), rng = random.new(each(0..3))
  for _ in 0..40 {
    for joint in Joint.all {
      turn = if rng.chance(0.5) { arm.Turn.clockwise } else { arm.Turn.anticlockwise }
      for _ in 0..=arm.top_notch { dive.arm.push_lever(joint, turn) }
    }

    dive.run(1)
    expect all_cells().all(cell => dive.water.velocity(cell).length() < 120.0)
  }
}
