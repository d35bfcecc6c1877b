const start = vec(50.0, 40.0)
const threat = vec(40.0, 40.0)
const calm = Flow { velocity: vec(0.0, 0.0), change: 0.0 }

test "a strong but steady current carries an animal without frightening it" {
  var animal = Creature { species: each(Species.all), position: start }
  for _ in 0..sea.ticks_per_second {
    animal.tick(Flow { ..calm, velocity: vec(30.0, -5.0) }, threat)
  }

  expect animal.darts == 0 and (animal.position - vec(80.0, 35.0)).length() < 1e-9
}

test "an animal bears a change equal to its tolerance, but no more" {
  species = each(Species.all)
  var animal = Creature { species, position: start }
  animal.tick(Flow { ..calm, change: species.tolerance }, threat)
  expect animal.motion is :drifting
  animal.tick(Flow { ..calm, change: species.tolerance + 0.001 }, threat)
  expect animal.motion is :darting(_, _)
}

test "a dart takes it about a jar's length from the threat, and then it drifts again" {
  var animal = Creature { species: :salp, position: start }
  animal.tick(Flow { ..calm, change: 9.0 }, threat)
  for _ in 0..dart_ticks { animal.tick(calm, threat) }
  expect animal.motion is :drifting and animal.darts == 1
  expect (animal.position - vec(68.9, 40.0)).length() < 1e-9
}

test "an animal that's right on the threat darts upward" {
  var animal = Creature { species: :salp, position: threat }
  animal.tick(Flow { ..calm, change: 9.0 }, threat)
  expect animal.motion == :darting(vec(0.0, 1.0), dart_ticks)
}
