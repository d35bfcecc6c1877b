// How a site's dive begins.
part of dive

const population: [Species; 7] = [
  :moon_jelly,
  :moon_jelly,
  :salp,
  :comb_jelly,
  :comb_jelly,
  :sea_angel,
  :glass_squid,
]

// A site is a seed, which decides the tide and where the animals start.
pub fn Dive.new(site: Int) -> Dive {
  claim result.squeezed_at is none

  var rng = random.new(site)
  start = Arm.new()
  water = Water.with_tide(edit rng)
  free = scatter(edit rng, start.pose().jar)
  Dive { arm: start, water, snow: Snow.new(random.stream(site, 1)), free }
}

// Spreads the animals in a fan round the shoulder, within reach and clear of the jar.
fn scatter(edit rng: Rng, start: Jar) -> List<Creature> {
  claim every animal in result { is_in_bounds(animal.species, animal.position) }
  claim every index, animal in result { animal.id == index }
  claim every animal in result { animal.darts == 0 and animal.track.darts.is_empty() }

  var order = copy population, animals = List<Creature>()
  rng.shuffle(edit order)
  for index, species in order {
    outward = sea.heading(5.0 + 170.0 * (F64(index) + 0.3 + 0.4 * rng.float()) / F64(order.size))
    var position = arm.shoulder_mount + outward * (38.0 + 17.0 * rng.float())
    while (position - start.middle()).length() < jar.depth { position += outward }
    if not barriers.has_room(species, position) { panic("the fan lies within the sea") }
    animals.push(Creature { id: index, species, position })
  }

  animals
}
