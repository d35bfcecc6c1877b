test "the lid catches an animal that's wholly inside, whichever way the jar points" {
  var dive = empty_sea(Arm.new(each(-40.0, 10.0), each(-30.0, 70.0), each(-90.0, 0.0, 45.0)))
  species = each(Species.all)
  add_animal(edit dive, species, vec(18.99 - species.radius, 8.49 - species.radius))
  expect dive.shut_lid() == :caught(species)
  expect dive.free.is_empty() and dive.specimens.map(sealed => sealed.animal.species) == [species]
}

test "an animal that sticks out by a hair is missed, and the jar isn't used up" {
  var dive = empty_sea()
  species = each(Species.all)
  add_animal(edit dive, species, vec(19.01 - species.radius, 0.0))
  expect dive.shut_lid() == :missed
  expect dive.free.size == 1 and dive.specimens.is_empty()
}

test "of two that are inside, the jar keeps the deeper" {
  var dive = empty_sea()
  add_animal(edit dive, :salp, vec(13.0, 0.0))
  add_animal(edit dive, :sea_angel, vec(6.0, 0.0))
  add_animal(edit dive, :comb_jelly, vec(12.0, 0.0))
  expect dive.shut_lid() == :caught(:sea_angel)
  expect dive.free.map(animal => animal.species) == [:salp, :comb_jelly]
}

test "the lid has to open before it can shut again" {
  var dive = empty_sea()
  expect dive.shut_lid() == :missed
  for _ in 1..lid_ticks { dive.tick() }
  add_animal(edit dive, :salp, vec(8.0, 0.0))
  expect dive.shut_lid() == :not_ready
  dive.tick()
  expect dive.shut_lid() == :caught(:salp)
}

test "a miss squirts the animal away from the jar" {
  var dive = empty_sea()
  add_animal(edit dive, :moon_jelly, vec(18.0, 0.0))
  _ = dive.shut_lid()
  dive.run(3)
  expect dive.in_jar_frame()[0].x > 22.0
}

test "a specimen that's sealed in with silt is worth half" {
  var dive = empty_sea()
  add_silt(edit dive, vec(9.5, 0.0))
  add_animal(edit dive, :comb_jelly, vec(9.5, 0.0))
  expect dive.shut_lid() == :caught(:comb_jelly) and dive.score() == 15
}
