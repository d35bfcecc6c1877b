// Putting a specimen back in the sea.
part of dive

// Returns the latest specimen to the sea, if there is one, the dive is on, the lid is open and
// there's room for it outside the jar.
pub fn Dive.put_back(edit self) {
  spec jars = old @specimens
  spec at = (old @arm).pose().jar
  spec is_allowed = old @lid_wait == 0
    and (old self).ending() is none
    and jars.last() is some(newest)
    and barriers.release_point(newest.animal.species, at) is not none
  claim if not is_allowed { identical(self, old self) }

  // The fifth catch is final.
  claim if jars.size == jar_count { identical(self, old self) }

  // It empties the latest jar and no other, and takes off just the points that it earned.
  claim if is_allowed and jars.last() is some(latest) {
    identical(@specimens[..], jars[..jars.size - 1])
      and @score() == (old self).score() - latest.points()
  }

  // That animal joins the others, which stay as they were. It's drifting, and has all that it had.
  claim if is_allowed
      and jars.last() is some(latest)
      and barriers.release_point(latest.animal.species, at) is some(spot) {
    @free.size == (old @free).size + 1 and any row in 0..@free.size {
      identical(@free[..row] + @free[row + 1..], old @free)
        and identical(@free[row], Creature { ..latest.animal, position: spot, motion: :drifting })
    }
  }

  // It stirs no water, takes no time, and leaves the arm and the lid alone.
  claim identical(self, Dive { ..old self, free: @free, specimens: @specimens })

  if not @can_use_jar() { return }
  species = @specimens.last()?.animal.species else return
  position = barriers.release_point(species, @arm.pose().jar) else return
  sealed = @specimens.remove(@specimens.size - 1)

  // The report lists the free animals in this order, which is that of their ids.
  index = @free.find_where(other => other.id > sealed.animal.id) else @free.size
  @free.insert(index, Creature { ..sealed.animal, position, motion: :drifting })
}
