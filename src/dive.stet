// One dive: everything in the sea, and how it moves on in each tick.
import random { Rng }
import ./arm { Arm, Pose }
import ./creature { Creature, Species }
import ./field
import ./jar { Jar }
import ./sea { Vec }
import ./snow { Snow }
import ./water { Flow, Paddle, Water }

const population: [Species; 7] = [
  :moon_jelly,
  :moon_jelly,
  :salp,
  :comb_jelly,
  :comb_jelly,
  :sea_angel,
  :glass_squid,
]

pub type Dive {
  pub arm: Arm,
  pub readonly water: Water,
  pub readonly snow: Snow,
  pub readonly free: List<Creature>,
  pub readonly ticks: Size = 0,
}

// A site is a seed, which decides the tide and where the animals start.
pub fn Dive.new(site: Int) -> Dive {
  var rng = random.new(site)
  start = Arm.new()
  water = Water.with_tide(edit rng)
  free = scatter(edit rng, start.pose().jar)
  Dive { arm: start, water, snow: Snow.new(random.stream(site, 1)), free }
}

// Spreads the animals in a fan round the shoulder, within reach and clear of the jar.
fn scatter(edit rng: Rng, start: Jar) -> List<Creature> {
  var order = copy population, animals = List<Creature>()
  rng.shuffle(edit order)
  for index, species in order {
    outward = sea.heading(5.0 + 170.0 * (F64(index) + 0.3 + 0.4 * rng.float()) / F64(order.size))
    var position = arm.shoulder_mount + outward * (38.0 + 17.0 * rng.float())
    while (position - start.middle()).length() < jar.depth { position += outward }
    animals.push(Creature { species, position })
  }

  animals
}

pub fn Dive.flow_at(self, point: Vec) -> Flow { @water.flow(field.cell_at(point)) }

pub fn Dive.tick(edit self) {
  before = @arm.pose()
  @arm.tick()
  after = @arm.pose()
  @water.tick(paddles(before, after))
  @snow.tick(@water)
  for edit animal in @free { move_animal(edit animal, @water, before.jar, after.jar) }

  @ticks += 1
}

// The glass has the last word, so it can press an animal a little way past the edge of the sea.
fn move_animal(edit animal: Creature, water: Water, before: Jar, after: Jar) {
  from = before.to_local(animal.position)
  animal.tick(water.flow(field.cell_at(animal.position)), after.base)
  to = after.to_local(animal.within_sea())
  animal.position = after.to_sea(jar.slide(from, to, animal.species.radius))
}

fn paddles(before: Pose, after: Pose) -> List<Paddle> {
  starts = before.surface()
  ends = after.surface()
  List.filled_by(ends.size, index => Paddle {
    position: ends[index],
    velocity: (ends[index] - starts[index]) / sea.tick_seconds,
  })
}
