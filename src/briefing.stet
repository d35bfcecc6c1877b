// The screen before the first dive: what to do, and a field guide to the animals.
import extra/tui { Frame, Style }
import ./creature { Creature, Species }
import ./dive { battery_ticks, jar_count }
import ./picture { Picture, tint }
import ./sea { vec }
import ./sprite
import ./time_format

const width = 80
const height = 22
const guide_row = 7
const portrait_columns = 15

const story = [
  "You have {time_format.clock(battery_ticks)} of battery and {jar_count} jars. Bring a jar round an animal until it's",
  "wholly inside and the glass turns green, and then shut the lid.",
  "Every move stirs the water. A sudden change makes an animal dart, and a rush",
  "raises silt. But a sweep behind an animal can waft it toward the jar.",
]

const controls = [
  "A S  shoulder      The left key turns a joint anticlockwise, and the right",
  "D F  elbow         one clockwise. Tap once to creep, twice to sweep and three",
  "J K  wrist         times to rush. It turns until you tap the other key.",
  "",
  "Space  stop the arm   Enter  shut the lid   B  put last catch back   P  pause",
]

table temperament(species: Species) -> Str {
  :moon_jelly  => "placid"
  :salp        => "easygoing"
  :comb_jelly  => "wary"
  :sea_angel   => "shy"
  :glass_squid => "skittish"
}

pub fn draw(edit frame: Frame, seconds: F64) {
  var page = Frame.new((width, height))
  page.put(28, 0, "SLOWLY TOWARD THE JELLY", Style { bold: true, color: :cyan })
  for row, line in story { page.put(2, 2 + row, line, Style {}) }
  for index, species in Species.all {
    draw_portrait(edit page, 2 + index * portrait_columns, species, seconds)
  }

  for row, line in controls { page.put(2, height - controls.size + row, line, Style {}) }
  frame.put_frame(max(frame.columns - width, 0) / 2, max(frame.rows - height, 0) / 2, page)
}

fn draw_portrait(edit page: Frame, column: Size, species: Species, seconds: F64) {
  var portrait = Frame.new((portrait_columns, 6))
  var view = Picture.new(portrait.columns, portrait.rows, vec(-6.5, -6.5), vec(6.5, 6.5))
  sprite.draw(edit view, Creature { species, position: vec(0.0, 0.0) }, seconds)
  view.paint(edit portrait, _ => tint(4.0, 18.0, 34.0))
  page.put_frame(column, guide_row, portrait)
  for row, caption in [species.title, temperament(species), "{species.points} points"] {
    page.put(
      column + (portrait_columns - caption.size) / 2,
      guide_row + portrait.rows + row,
      caption,
      Style { bold: row == 0 },
    )
  }
}
