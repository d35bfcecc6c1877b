// What the screen shows, and what each key does. The view runs again after every key or timer, so
// it changes the state only inside a handler.
import colors { ColorSupport }
import extra/term_ui as ui
import extra/tui { Frame, Style }
import ./app { App }
import ./arm { Joint }
import ./backlog { Backlog }
import ./bindings
import ./briefing
import ./chart
import ./commentary
import ./creature { Creature }
import ./gauges
import ./notice
import ./picture { Tint }
import ./replay { Replay }
import ./report
import ./scene
import ./sea
import ./sprite

const tick = 1s / sea.ticks_per_second

const min_columns = 80
const min_rows = 24

pub fn show(edit app: App, palette: ColorSupport) {
  // This runs on behind a replay, so that coming back to the report doesn't start it again.
  if not app.can_quit() and is_tick_due("quit wait") { app.tick_quit_wait() }

  ui.with_size((columns, rows) => {
    if columns < min_columns or rows < min_rows { return ask_for_room() }
    match app.stage {
      :briefing => welcome(edit app)
      :diving => diving(edit app, palette)
      :paused => paused(edit app, palette)
      :report => debriefing(edit app)
      :replaying(_) => replaying(edit app, palette)
    }
  })
}

// The dive waits meanwhile, since nothing here makes it tick.
fn ask_for_room() {
  ui.text("Please make the terminal at least {min_columns} by {min_rows}, or press Q to quit.")
  if is_typed('Q') { ui.quit() }
}

fn welcome(edit app: App) {
  // The timer's only job is to keep the animals pulsing.
  _ = ui.every("pulse", 100ms)
  seconds = ui.elapsed().float_seconds()
  ui.canvas((edit frame) => briefing.draw(edit frame, seconds))
  ui.label(
    "Press Enter to dive at site {app.site}, or Q to quit.",
    style: Style { bold: true },
    align: :center,
  )
  if ui.is_pressed(:enter) { app.stage = :diving }
  if is_typed('Q') { ui.quit() }
}

fn cockpit(app: App, palette: ColorSupport) {
  line((edit frame) => gauges.draw_supplies(edit frame, app.dive))
  ui.canvas((edit frame) => scene.draw(edit frame, app.dive, palette))
  line((edit frame) => gauges.draw_notice(edit frame, notice.of(app)))
  line((edit frame) => gauges.draw_levers(edit frame, app.dive.arm))
  hint("Tap again for faster   Space stops   Enter shuts lid   B puts back   P pauses")
}

fn diving(edit app: App, palette: ColorSupport) {
  cockpit(app, palette)
  if is_tick_due("tick") { app.tick() }
  for joint in Joint.all {
    (anticlockwise, clockwise) = bindings.keys_of(joint)
    if is_typed(anticlockwise) { app.dive.arm.push_lever(joint, :anticlockwise) }
    if is_typed(clockwise) { app.dive.arm.push_lever(joint, :clockwise) }
  }

  if is_typed(' ') { app.dive.arm.stop() }
  if ui.is_pressed(:enter) { _ = app.dive.shut_lid() }
  if is_typed('B') { app.dive.put_back() }

  // Q is next to the shoulder's keys, so it mustn't end a dive by itself.
  if is_typed('P') or is_typed('Q') or ui.is_pressed(:escape) { app.stage = :paused }
}

fn paused(edit app: App, palette: ColorSupport) {
  cockpit(app, palette)
  ui.dialog("paused", "Paused", width: :fixed(38), () => {
    ui.label("P carries on    E ends the dive")
    if is_typed('P') or ui.is_pressed(:escape) { app.stage = :diving }
    if is_typed('E') { app.surface() }
  })
}

// None of the keys that work the arm does anything here, since a dive can end in mid-keystroke.
fn debriefing(edit app: App) {
  entries = report.entries(app.dive)
  ui.label(" {report.headline(app.site, app.dive)}", style: Style { bold: true })
  ui.row(height: :fill, () => {
    ui.column(width: :fixed(31), () => {
      ui.panel("Specimens", height: :fixed(entries.size + 2), () => {
        app.selected =
          ui.list("specimens", entries.size, app.selected, row => ui.label(entries[row].line(row)))
      })

      ui.panel(
        "Key",
        height: :fill,
        () => chart_key(entries[app.selected].animal(), app.shows_streaks),
      )
    })

    chosen = entries[app.selected]
    ui.panel(
      "Currents round the {chosen.animal().species.title.lower_ascii()}",
      width: :fill,
      () => {
        ui.canvas((edit frame) => chart.draw(edit frame, chosen, app.shows_streaks))
      },
    )
  })

  hint("↑ ↓ choose   V replay   W streaks   R dive here again   N next site   Q quit")
  if is_typed('V') { app.open_replay() }
  if is_typed('W') { app.shows_streaks = not app.shows_streaks }
  if is_typed('R') { app.dive_at(app.site) }
  if is_typed('N') { app.dive_at(app.site +% 1) }
  if is_typed('Q') and app.can_quit() { ui.quit() }
}

fn replaying(edit app: App, palette: ColorSupport) {
  // Whatever the keys, the dive that the report tells of is left alone.
  claim identical(app, App { ..old app, stage: app.stage, selected: app.selected })

  if edit app.stage is :replaying(watched) { watch(edit watched, palette) }
  if is_typed('V') or is_typed('Q') or ui.is_pressed(:escape) { app.close_replay() }
}

fn watch(edit watched: Replay, palette: ColorSupport) {
  line((edit frame) => gauges.draw_supplies(edit frame, watched.shown))
  ui.canvas((edit frame) => scene.draw(edit frame, watched.shown, palette, watched.followed().id))
  ui.label(" {commentary.moment_line(watched.followed().species, watched.moment())}")
  line((edit frame) => gauges.draw_levers(edit frame, watched.shown.arm))
  space = if watched.is_playing { "stop" } else { "play" }
  hint("Replay:  Space {space}  ← → 1 s  , . frame  ↑ ↓ moment  Tab animal  V/Q/Esc back")

  if watched.is_playing and is_tick_due("play") { watched.tick() }
  if is_typed(' ') { watched.play_or_stop() }
  if ui.is_pressed(:left) { watched.step(-sea.ticks_per_second) }
  if ui.is_pressed(:right) { watched.step(sea.ticks_per_second) }
  if is_typed(',') { watched.step(-1) }
  if is_typed('.') { watched.step(1) }
  if ui.is_pressed(:up) { watched.previous_moment() }
  if ui.is_pressed(:down) { watched.next_moment() }
  if ui.is_pressed(:tab) { watched.follow_next() }
}

fn chart_key(animal: Creature, shows_streaks: Bool) {
  key_line("→", chart.helped_ink, "helped: {animal.track.toward.to_fixed(0)} cm toward jar")
  key_line("⇒", chart.spoiled_ink, "spoiled: {animal.track.away.to_fixed(0)} cm away")
  key_line("!", chart.dart_ink, "darted {animal.darts.with_noun("time", "times")}")
  ui.label("")
  key_line("o", sprite.ink_of(animal.species), "start of its track")
  key_line("@", sprite.ink_of(animal.species), "end of its track")
  if shows_streaks { key_line("⠔", chart.eddy_ink, "the water at its fastest") }
}

fn key_line(symbol: Str, ink: Tint, meaning: Str) {
  line((edit frame) => {
    frame.put(0, 0, symbol, Style { color: picture.color_of(ink) })
    frame.put(2, 0, meaning, Style {})
  })
}

// A tick is left out while the terminal is still taking a frame, so that none goes by unseen.
fn is_tick_due(timer: Str) -> Bool { ui.every(timer, tick) and Backlog.is_empty() }

// Caps Lock makes no difference.
fn is_typed(capital: Char) -> Bool {
  ui.is_pressed(:char(capital.lower_ascii())) or ui.is_pressed(:char(capital))
}

fn line(draw: fn(edit Frame)) {
  ui.canvas(height: :fixed(1), (edit frame) => draw(edit frame))
}

fn hint(keys: Str) { ui.label(" {keys}", style: Style { dim: true }) }
