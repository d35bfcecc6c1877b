// These tests draw the maps of real dives, and read each one back a character at a time.
import ./autopilot
import ./dive { Dive, add_animal, empty_sea }
import ./jar { Jar }
import ./readback

// A column and a row.
type Spot = (Int, Int)

data Mark { symbol: Char, color: tui.Color }

// A map as it was drawn, and the part of the sea that it ought to show, at `scale` dots to a
// centimeter.
data Sheet { glyphs: Map<Spot, Mark>, size: Vec, middle: Vec, scale: F64 }

fn Sheet.of(entry: Entry, shown_jar: Jar, columns: Int, rows: Int, shows_streaks: Bool) -> Sheet {
  var frame = Frame.new((columns, rows)), glyphs = Map<Spot, Mark>()
  draw(edit frame, entry, shows_streaks)
  for glyph in readback.glyphs(frame) {
    if glyph.symbol != ' ' {
      glyphs[glyph.spot()] = Mark { symbol: glyph.symbol, color: glyph.style.color }
    }
  }

  var low = shown_jar.base, high = shown_jar.base
  for point in entry.animal().track.trail + shown_jar.corners() {
    (low, high) = (low.min(point), high.max(point))
  }

  size = vec(F64(columns), F64(rows))
  room = size * vec(2.0, 4.0) / (high - low + 16.0)
  Sheet { glyphs, size, middle: (low + high) / 2, scale: min(1.5, min(room.x, room.y)) }
}

fn Sheet.spot(self, point: Vec) -> Spot {
  place = @size / 2 + (point - @middle) * @scale / vec(2.0, -4.0)
  (whole(place.x), whole(place.y))
}

fn whole(x: F64) -> Int { x.floor().to_int() else panic("every place is finite") }

fn Sheet.dots_in(self, ink: Tint) -> List<Spot> {
  @glyphs.keys()
    .filter(spot => is_dots(@glyphs[spot]) and @glyphs[spot].color == picture.color_of(ink))
}

fn is_dots(glyph: Mark) -> Bool { glyph.symbol is '⠁'..='⣿' }

const compass = [
  (vec(1.0, 0.0), '→', '⇒'),
  (vec(-1.0, 0.0), '←', '⇐'),
  (vec(0.0, 1.0), '↑', '⇑'),
  (vec(0.0, -1.0), '↓', '⇓'),
  (vec(1.0, 1.0), '↗', '⇗'),
  (vec(-1.0, 1.0), '↖', '⇖'),
  (vec(1.0, -1.0), '↘', '⇘'),
  (vec(-1.0, -1.0), '↙', '⇙'),
]

// Returns all that should be on the map apart from dots. Each kind of mark hides those before it.
fn Sheet.due_marks(self, entry: Entry) -> Map<Spot, Mark> {
  record = entry.animal().track
  var marks = Map<Spot, Mark>()
  for mapped in record.currents.entry_list()
      .sorted_by(mapped => (mapped.value.effect is :startled, mapped.value.velocity.length())) {
    (_, helped, spoiled) = compass.max_by(
      way => way.0.normalize_or_zero().dot(mapped.value.velocity)
    ) else panic("the compass has points")
    marks[@spot(mapped.key.middle())] = if mapped.value.effect is :helped {
      inked(helped, helped_ink)
    } else {
      inked(spoiled, spoiled_ink)
    }
  }

  ink = sprite.ink_of(entry.animal().species)
  marks[@spot(record.trail[0])] = inked('o', ink)
  marks[@spot(record.trail[record.trail.size - 1])] = inked('@', ink)
  for point in record.darts { marks[@spot(point)] = inked('!', dart_ink) }
  marks
}

fn inked(symbol: Char, ink: Tint) -> Mark { Mark { symbol, color: picture.color_of(ink) } }

// Expects something drawn all along each line, and dots of this ink nowhere else.
fn Sheet.expect_lines(self, lines: [(Vec, Vec)], ink: Tint) {
  var crossed = Set<Spot>()
  for (from, to) in lines {
    steps = max(1, -whole(-(to - from).max_abs_component() * @scale))
    for step in 0..=steps { crossed.add(@spot(from.mix(to, F64(step) / F64(steps)))) }
  }

  expect not @dots_in(ink).is_empty() and @dots_in(ink).all(spot => crossed.has(spot))
  for (column, row) in crossed {
    if 0.0 <= F64(column) < @size.x and 0.0 <= F64(row) < @size.y {
      expect @glyphs.has((column, row))
    }
  }
}

fn expect_true_map(entry: Entry, peak: Peak, columns: Int, rows: Int, shows_streaks: Bool) {
  shown_jar = match entry {
    :sealed(specimen) => specimen.jar
    :free(_) => peak.jar
  }

  sheet = Sheet.of(entry, shown_jar, columns, rows, shows_streaks)
  expect sheet.glyphs.filter((_, glyph) => not is_dots(glyph)) == sheet.due_marks(entry)

  trail = Set.of(entry.animal().track.trail.map(point => sheet.spot(point)))
  marked = Set.of(sheet.due_marks(entry).keys())
  expect Set.of(sheet.dots_in(sprite.ink_of(entry.animal().species))) == trail.difference(marked)

  corners = shown_jar.corners()
  expect corners.all(corner => sheet.glyphs.has(sheet.spot(corner)))
  sheet.expect_lines([0, 1, 2].map(wall => (corners[wall], corners[wall + 1])), glass)

  if not shows_streaks {
    expect sheet.dots_in(eddy_ink).is_empty()
    return
  }

  var streaks = List<(Vec, Vec)>()
  for (cell, velocity) in peak.velocities {
    streak = velocity.normalize_or_zero() * min(1.5 * velocity.length().sqrt(), 4.0)
    if cell.column % 2 == cell.row % 2 { streaks.push((cell.middle(), cell.middle() + streak)) }
  }

  sheet.expect_lines(streaks, eddy_ink)
}

test "a map shows its track's darts, currents, trail, jar and eddies, and nothing else" {
  set_time_limit(120s)
  var symbols = Set<Char>(), moved_jars = 0
  for (site, notch) in [(1, 1), (8, 2)] {
    var dive = Dive.new(site)
    autopilot.fly(edit dive, notch)
    for entry in report.entries(dive) {
      peak = entry.animal().track.peak else continue

      // On the smallest, several cells share a character, as they do when a trail crosses the sea.
      for (columns, rows) in [(24, 8), (47, 20), (130, 51)] {
        for shows_streaks in [false, true] {
          expect_true_map(entry, peak, columns, rows, shows_streaks)
        }
      }

      for _, glyph in Sheet.of(entry, peak.jar, 47, 20, true).glyphs { symbols.add(glyph.symbol) }
      if entry is :sealed(specimen) and (specimen.jar.base - peak.jar.base).length() > 4.0 {
        moved_jars += 1
      }
    }
  }

  // These dives use every mark, and seal a specimen well away from its fastest water.
  expect symbols.has_all(Set.of("→←↑↓↗↖↘↙⇒⇐⇑⇓⇗⇖⇘⇙o@!".char_list())) and moved_jars > 0
}

test "on every side of the jar, a map is blank only out of the mouth's range, and says just that" {
  var dive = empty_sea()
  for x in -4..=12 {
    for y in -8..=8 { add_animal(edit dive, :salp, vec(F64(x), F64(y)) * 4.0) }
  }

  mouth = dive.arm.pose().jar.mouth()
  distances = dive.free.map(animal => (animal.position - mouth).length())
  dive.tick()
  for row, entry in report.entries(dive) {
    var frame = Frame.new((47, 20))
    draw(edit frame, entry, shows_streaks: true)
    if distances[row] <= 28.0 {
      expect frame.text().contains("@")
    } else {
      expect frame.text().trim() == "The jar's mouth never came near this one."
    }
  }
}
