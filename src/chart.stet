// The map of the currents that helped or spoiled one catch.
import extra/tui { Frame }
import ./picture { Picture, Tint, tint }
import ./report { Entry }
import ./sea { Vec, vec }
import ./sprite
import ./track { Effect, Peak }

pub const helped_ink = tint(110.0, 255.0, 120.0)
pub const spoiled_ink = tint(255.0, 105.0, 90.0)
pub const dart_ink = tint(255.0, 225.0, 90.0)
pub const eddy_ink = tint(52.0, 92.0, 124.0)
const glass = tint(205.0, 235.0, 245.0)
const paper = tint(4.0, 14.0, 28.0)

// The two kinds of arrow differ in shape as well as color. They go anticlockwise from the right.
const helped_arrows = ['→', '↗', '↑', '↖', '←', '↙', '↓', '↘']
const spoiled_arrows = ['⇒', '⇗', '⇑', '⇖', '⇐', '⇙', '⇓', '⇘']

const margin = 8.0

// In dots to a centimeter. Any closer, and the arrows are too far apart to read as a current.
const closest_zoom = 1.5

pub fn draw(edit frame: Frame, entry: Entry, shows_streaks: Bool) {
  animal = entry.animal()
  peak = animal.track.peak else {
    frame.put(1, 1, "The jar's mouth never came near this one.", tui.Style { dim: true })
    return
  }

  at = if entry is :sealed(specimen) { specimen.jar } else { peak.jar }
  var view = framing(frame, animal.track.trail + at.corners())
  if shows_streaks { draw_eddies(edit view, peak) }
  view.recede()
  view.path(at.corners(), glass)
  ink = sprite.ink_of(animal.species)
  for point in animal.track.trail { view.dot(point, ink) }

  // Where several cells share a character, the current that mattered most is drawn last.
  for mapped in animal.track.currents.entry_list().sorted_by(mapped => mapped.value.weight()) {
    (glyph, arrow_ink) = arrow(mapped.value.velocity, mapped.value.effect)
    view.mark(mapped.key.middle(), glyph, arrow_ink)
  }

  if animal.track.trail.first() is some(start) { view.mark(start, 'o', ink) }
  if animal.track.trail.last() is some(end) { view.mark(end, '@', ink) }
  for point in animal.track.darts { view.mark(point, '!', dart_ink) }
  view.paint(edit frame, _ => paper)
}

// Returns a picture that's zoomed in on these points.
fn framing(frame: Frame, points: [Vec]) -> Picture {
  var low = points[0], high = points[0]
  for point in points { (low, high) = (low.min(point), high.max(point)) }
  middle = (low + high) / 2
  reach = (high - middle + margin).max(vec(F64(frame.columns), F64(frame.rows * 2)) / closest_zoom)
  Picture.new(frame.columns, frame.rows, middle - reach, middle + reach)
}

fn arrow(velocity: Vec, effect: Effect) -> (Char, Tint) {
  eighths = (velocity.y.atan2(velocity.x).to_degrees() / 45.0).round().to_int()
    else panic("a current's speed is finite")
  match effect {
    :helped => (helped_arrows[eighths.floor_mod(8)], helped_ink)
    :pushed_away | :startled => (spoiled_arrows[eighths.floor_mod(8)], spoiled_ink)
  }
}

// Draws a short streak along the water in every other cell, which is longer where that was faster.
fn draw_eddies(edit view: Picture, peak: Peak) {
  for (cell, velocity) in peak.velocities {
    if (cell.column + cell.row) % 2 != 0 { continue }
    length = min(1.5 * velocity.length().sqrt(), 4.0)
    view.line(cell.middle(), cell.middle() + velocity.normalize_or_zero() * length, eddy_ink)
  }
}

test "an arrow points the way that the water ran, and its shape says what that did" {
  directions = [vec(3.0, 0.1), vec(0.0, 1.0), vec(-1.0, -0.01), vec(2.0, -2.0)]
  expect directions.map(velocity => arrow(velocity, :helped).0) == ['→', '↑', '←', '↘']
  expect directions.map(velocity => arrow(velocity, :pushed_away).0) == ['⇒', '⇑', '⇐', '⇘']
  expect arrow(vec(-1.0, 1.0), :startled) == ('⇖', spoiled_ink)
}
