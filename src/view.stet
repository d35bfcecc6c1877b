// What the screen shows, and what each key does.
import extra/term_ui as ui
import extra/tui { Frame, Style }
import ./app { App }
import ./arm { Joint }
import ./gauges
import ./scene
import ./sea

const tick = 1s / sea.ticks_per_second

// This runs again after every key or timer, so it changes the state only inside a handler.
pub fn show(edit app: App) {
  line((edit frame) => gauges.draw_supplies(edit frame, app.dive))
  ui.canvas((edit frame) => scene.draw(edit frame, app.dive))
  line((edit frame) => gauges.draw_notice(edit frame, app))
  line((edit frame) => gauges.draw_levers(edit frame, app.dive.arm))
  hint("Space stops the arm    Enter shuts the lid    Q quits")
  pilot(edit app)
}

fn pilot(edit app: App) {
  if ui.every("tick", tick) { app.dive.tick() }
  for joint in Joint.all {
    (anticlockwise, clockwise) = gauges.keys_of(joint)
    if is_typed(anticlockwise) { app.dive.arm.push_lever(joint, :anticlockwise) }
    if is_typed(clockwise) { app.dive.arm.push_lever(joint, :clockwise) }
  }

  if is_typed(' ') { app.dive.arm.stop() }
  if ui.is_pressed(:enter) { app.shut_lid() }
  if is_typed('Q') { ui.quit() }
}

// Caps Lock makes no difference.
fn is_typed(capital: Char) -> Bool {
  ui.is_pressed(:char(capital.lower_ascii())) or ui.is_pressed(:char(capital))
}

fn line(draw: fn(edit Frame)) {
  ui.canvas(height: :fixed(1), (edit frame) => draw(edit frame))
}

fn hint(keys: Str) { ui.label(" {keys}", style: Style { dim: true }) }
