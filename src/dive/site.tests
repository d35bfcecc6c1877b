test "every animal starts in the sea, clear of the jar" (site: u32) {
  dive = Dive.new(site)
  expect dive.free.map(animal => Int(animal.species)).sorted() == [0, 0, 1, 2, 2, 3, 4]
  for animal in dive.free {
    expect animal.position == barriers.within_sea(animal.species, animal.position)
    expect (animal.position - dive.arm.pose().jar.middle()).length() >= jar.depth
  }
}
