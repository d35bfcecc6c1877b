// Runs the view with no terminal, for the tests in this folder. Time passes in one of two ways:
// `wait` draws every tick, as the real game does, and `skip_to` draws none, so it's much quicker.
import colors { ColorSupport }
import extra/term_ui as ui
import extra/tui { Frame }
import ../app { App }
import ../dive { Dive }
import ../picture { Tint, tint }
import ../pilot { Script }
import ../readback { Glyph }
import ../view

pub const tick = 50ms

pub const up = "\x1b[A"
pub const down = "\x1b[B"
pub const right = "\x1b[C"
pub const left = "\x1b[D"
pub const home_key = "\x1b[H"
pub const end_key = "\x1b[F"
pub const escape = "\x1b"

// The keys that a pilot may be about to press in a dive.
pub const dive_keys = ["a", "s", "d", "f", "j", "k", " ", "\r", "b", "p", "e", "q", "Q", escape]

pub const green_glass = tint(110.0, 255.0, 120.0)
pub const guide_ink = tint(84.0, 150.0, 150.0)

// `Game {}` is at the start of a dive at site 1.
pub data Game {
  app: App = App { ..App.new(1), stage: :diving },
  session: ui.Session = ui.Session.new((80, 24)),
  palette: ColorSupport = :true_color,
}

pub fn Game.at_briefing() -> Game { Game { app: App.new(1) } }

// Starts in a dive that the test has set up.
pub fn Game.in_dive(take staged: Dive) -> Game {
  Game { app: App { site: 1, dive: staged, stage: :diving } }
}

// Starts at the report of a dive at site 1, which the pilot ended after this many ticks.
pub fn Game.at_report(ticks: Size, typing: Script = []) -> Game {
  var game = Game {}
  game.skip_to(ticks, typing)
  game.surface()
  game
}

// Returns the text on the screen after these keys are typed.
pub fn Game.press(edit self, keys: Str) -> Text {
  @session.send_keys(keys)
  @screen()
}

// Returns the text on the screen after this long.
pub fn Game.wait(edit self, time: Duration) -> Text {
  var screen = @screen()
  for _ in 0..time.ms() / tick.ms() {
    @session.advance(tick)
    screen = @screen()
  }

  screen
}

// Runs the dive on until it has had this many ticks, and types the script's keys on the way.
pub fn Game.skip_to(edit self, ticks: Size, typing: Script = []) {
  for (due, keys) in typing {
    pilot.skip_to(edit @app, due)
    _ = @press(keys)
  }

  pilot.skip_to(edit @app, ticks)
}

// Ends the dive early, by its keys.
pub fn Game.surface(edit self) { expect @press("pe").contains("You surfaced early.") }

pub fn Game.frame(edit self) -> Frame {
  @session.render((edit provider) => with ui.View = edit provider {
    view.show(edit @app, @palette)
  })
}

pub fn Game.screen(edit self) -> Text { @frame().text() }

// Returns the line under the scene, in a dive or a replay.
pub fn Game.notice_line(edit self) -> Text { copy @screen().lines()[21].trim() }

pub fn is_gauge(line: Str) -> Bool { line.starts_with("Nearest: ") and line.contains(" alarm ") }

// Counts the characters that are in this ink.
pub fn Game.count_in(edit self, ink: Tint) -> Int { readback.glyphs_in(ink, @frame()).size }

// Returns all but the spaces that a terminal with this palette shows, once it's been sent the
// screen.
pub fn Game.drawn_in(edit self, palette: ColorSupport) -> List<Glyph> {
  @palette = palette
  sent = @frame()
  var display = tui.Display.new(tui.Modes { palette })
  var terminal = tui.Pane.new(sent.columns, sent.rows, 0)
  _ = terminal.push(display.draw(sent).bytes)
  readback.glyphs(terminal.frame(0)).filter(glyph => glyph.symbol != ' ')
}

// Returns the frame that the replay is at after these keys.
pub fn Game.frame_after(edit self, keys: Str) -> Size {
  _ = @press(keys)
  :replaying(watched) = @app.stage else panic("the replay isn't open")
  watched.frame()
}

// Returns the replay's frame and the line under the scene after these keys.
pub fn Game.told_after(edit self, keys: Str) -> (Size, Text) {
  (@frame_after(keys), @notice_line())
}

// Returns the scene's row and column that have the replay's opening bracket.
pub fn Game.bracket(edit self) -> (Int, Int)? {
  for row, line in @screen().lines()[1..21] {
    if line.char_list().find('[') is some(column) { return (row, column) }
  }

  none
}
