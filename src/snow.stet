// Marine snow: specks that ride the water, so that the player can see it move.
import random { Rng }
import ./field
import ./sea { Vec, vec }
import ./water { Water }

const speck_count = 110

// One speck is replaced in this many ticks, or they'd all end up along the edges.
const ticks_per_speck = 4

pub type Snow { pub readonly specks: List<Vec>, rng: Rng }

fn anywhere(edit rng: Rng) -> Vec { vec(rng.float() * sea.width, rng.float() * sea.height) }

pub fn Snow.new(take seeded: Rng) -> Snow {
  var rng = seeded, specks = List<Vec>()
  for _ in 0..speck_count { specks.push(anywhere(edit rng)) }
  Snow { specks, rng }
}

pub fn Snow.tick(edit self, water: Water) {
  for edit speck in @specks {
    speck += water.velocity(field.cell_at(speck)) * sea.tick_seconds
  }

  if @rng.below(ticks_per_speck) == 0 {
    index = @rng.below(@specks.size)
    @specks[index] = anywhere(edit @rng)
  }
}
