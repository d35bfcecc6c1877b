// The instruments above and below the scene.
import extra/tui { Frame, Style }
import ./arm { Arm, Joint, Lever, pace_names }
import ./bindings
import ./dive { Dive, battery_ticks, jar_count }
import ./notice { Mood, Notice }
import ./picture
import ./sea
import ./sprite
import ./time_format

const low_battery_ticks = 30 * sea.ticks_per_second

const pace_colors: [tui.Color; 4] = [:usual, :green, :yellow, :red]
const lever_columns = [1, 30, 55]

// `share` is from 0 to 1, and more than that just fills the bar.
fn bar(share: F64, width: Size) -> Text {
  filled = (share * F64(width)).ceil().to_int_clamped(0, width)
  "█".repeat(filled) + "░".repeat(width - filled)
}

pub fn draw_supplies(edit frame: Frame, dive: Dive) {
  left = battery_ticks - dive.ticks
  charge = Style { color: if left <= low_battery_ticks { :red } else { :green } }
  frame.put(1, 0, "Battery ", Style {})
  frame.append("{bar(F64(left) / F64(battery_ticks), 20)} {time_format.clock(left)}", charge)
  frame.append("    Jars ", Style {})
  for sealed in dive.specimens {
    frame.append("[*]", Style { color: picture.color_of(sprite.ink_of(sealed.animal.species)) })
  }

  frame.append("[ ]".repeat(jar_count - dive.specimens.size), Style { dim: true })
  frame.append("    Score {dive.score()}", Style {})
}

table color_of(mood: Mood) -> tui.Color {
  :calm    => :green
  :uneasy  => :yellow
  :darting => :red
}

pub fn draw_notice(edit frame: Frame, shown: Notice) {
  good_news = Style { color: :green, bold: true }
  match shown {
    :sealed(species) => frame.put(1, 0, "{species.title} sealed.", good_news)
    :missed => frame.put(1, 0, "Missed: nothing was wholly inside.", Style { color: :red })
    :press_enter => frame.put(1, 0, "Wholly inside. Press Enter!", good_news)
    :squeezed => frame.put(1, 0, "Arm stopped: the jar is squeezing an animal. Back away.", Style {
      color: :yellow,
    })
    :nearest(species, alarm, mood) => {
      frame.put(1, 0, "Nearest: {species.title.pad_end(12)} alarm ", Style {})
      frame.append("{bar(alarm, 12)} {mood.name}", Style { color: color_of(mood) })
    }
    :nearest_in_silt => frame.put(
      1,
      0,
      "Nearest: something in the silt. Keep still, and it will settle.",
      Style { color: :yellow },
    )
    :empty_sea => {}
  }
}

pub fn draw_levers(edit frame: Frame, arm: Arm) {
  for index, joint in Joint.all {
    lever = arm.motor(joint).lever
    (anticlockwise, clockwise) = bindings.keys_of(joint)
    line = "{joint.name} {anticlockwise} {lever_gauge(lever)} {clockwise} {pace_names[lever.abs()]}"
    frame.put(lever_columns[index], 0, line, Style { color: pace_colors[lever.abs()] })
  }
}

fn lever_gauge(lever: Lever) -> Text {
  left = "<".repeat(max(lever, 0)).pad_start(3, '-')
  right = ">".repeat(max(-lever, 0)).pad_end(3, '-')
  "{left}|{right}"
}
