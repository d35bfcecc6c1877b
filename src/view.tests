// A Session runs the view with no terminal.

type Game { app: App = App.new(1), session: ui.Session = ui.Session.new((80, 24)) }

fn Game.screen(edit self) -> Text {
  @session.render((edit provider) => with ui.View = edit provider { show(edit @app) }).text()
}

// Returns the text on the screen after these keys are typed.
fn Game.press(edit self, keys: Str) -> Text {
  @session.send_keys(keys)
  @screen()
}

test "each pair of keys works its own lever, and Space stops them all" {
  var game = Game {}
  screen = game.press("aFFjjjj")
  expect screen.contains("shoulder A --<|--- S creep")
  expect screen.contains("elbow D ---|>>- F sweep")
  expect screen.contains("wrist J <<<|--- K rush")
  expect game.press(" ").count("---|---") == 3
}

fn Game.wait(edit self, time: Duration) -> Text {
  _ = @screen()
  for _ in 0..time.ms() / tick.ms() {
    @session.advance(tick)
    _ = @screen()
  }

  @screen()
}

test "the picture follows the arm" {
  var game = Game {}
  before = game.screen()
  _ = game.press("a")
  _ = game.wait(2s)
  expect game.press(" ") != before
}

test "the battery runs down as time passes" {
  var game = Game {}
  expect game.screen().contains("4:00")
  expect game.wait(2s).contains("3:58")
}

test "shutting the lid on nothing says so, and leaves the jars empty" {
  var game = Game {}
  screen = game.press("\r")
  expect screen.contains("Missed") and screen.contains("[ ][ ][ ][ ][ ]")
  expect game.wait(2s).contains("Nearest")
}
