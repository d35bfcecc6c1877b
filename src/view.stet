// What the screen shows, and what each key does.
import extra/term_ui as ui
import extra/tui { Frame, Style }
import ./app { App }
import ./arm { Arm, Joint, Lever }
import ./scene
import ./sea

const tick = 1s / sea.ticks_per_second

// The keys that turn a joint anticlockwise and clockwise.
table keys_of(joint: Joint) -> (Char, Char) {
  :shoulder => ('A', 'S')
  :elbow    => ('D', 'F')
  :wrist    => ('J', 'K')
}

const pace_names = ["still", "creep", "sweep", "rush"]
const lever_columns = [1, 30, 55]

// This runs again after every key or timer, so it changes the state only inside a handler.
pub fn show(edit app: App) {
  ui.canvas((edit frame) => scene.draw(edit frame, app.dive))
  ui.canvas(height: :fixed(1), (edit frame) => draw_levers(edit frame, app.dive.arm))
  if ui.every("tick", tick) { app.dive.tick() }
  for joint in Joint.all {
    (anticlockwise, clockwise) = keys_of(joint)
    if is_typed(anticlockwise) { app.dive.arm.push_lever(joint, :anticlockwise) }
    if is_typed(clockwise) { app.dive.arm.push_lever(joint, :clockwise) }
  }

  if is_typed(' ') { app.dive.arm.stop() }
  if ui.is_pressed(:enter) { _ = app.dive.shut_lid() }
  if is_typed('Q') { ui.quit() }
}

// Caps Lock makes no difference.
fn is_typed(capital: Char) -> Bool {
  ui.is_pressed(:char(capital.lower_ascii())) or ui.is_pressed(:char(capital))
}

fn draw_levers(edit frame: Frame, arm: Arm) {
  for index, joint in Joint.all {
    lever = arm.motor(joint).lever
    (anticlockwise, clockwise) = keys_of(joint)
    line = "{joint.name} {anticlockwise} {lever_gauge(lever)} {clockwise} {pace_names[lever.abs()]}"
    frame.put(lever_columns[index], 0, line, Style { bold: lever != 0 })
  }
}

fn lever_gauge(lever: Lever) -> Text {
  left = "<".repeat(max(lever, 0)).pad_start(3, '-')
  right = ">".repeat(max(-lever, 0)).pad_end(3, '-')
  "{left}|{right}"
}
