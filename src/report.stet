// The specimen list that a dive ends with.
import ./creature { Creature }
import ./dive { Dive, Ending, Specimen }
import ./time_format

pub type Entry = sealed(Specimen) | free(Creature)

// Lists every animal of the dive, with the specimens first, in the order that they were caught.
pub fn entries(dive: Dive) -> List<Entry> {
  claim result.size == dive.specimens.size + dive.free.size
  claim every row, caught in dive.specimens { identical(result[row], Entry.sealed(caught)) }
  claim every index, escaped in dive.free {
    identical(result[dive.specimens.size + index], Entry.free(escaped))
  }

  dive.specimens.map(specimen => Entry.sealed(specimen))
    + dive.free.map(animal => Entry.free(animal))
}

pub fn Entry.animal(self) -> read Creature {
  match self {
    :sealed(specimen) => specimen.animal
    :free(animal) => animal
  }
}

// Returns the entry's line in the list, which is `row` lines down.
pub fn Entry.line(self, row: Size) -> Text {
  claim if self is :sealed(caught) and caught.is_silty { result.ends_with("silty") }
  claim if self is :sealed(caught) and not caught.is_silty { result.ends_with("clear") }
  claim if self is :free(_) { result.ends_with("not caught") }

  title = @animal().species.title.pad_end(12)
  match self {
    :sealed(specimen) => {
      points = "{specimen.points()}".pad_start(3)
      "{row + 1} {title}{time_format.stopwatch(specimen.ticks)}{points} {if specimen.is_silty { "silty" } else { "clear" }}"
    }
    :free(_) => "- {title}not caught"
  }
}

table reason(ending: Ending) -> Str {
  :battery_flat => "The battery is flat."
  :jars_full    => "Every jar is full!"
  :surfaced     => "You surfaced early."
}

pub fn headline(site: u32, dive: Dive) -> Text {
  ending = dive.ending() else panic("only a dive that's over has a report")
  "{reason(ending)} Site {site}: {dive.specimens.size.with_noun("specimen", "specimens")}, {dive.score()} points."
}
