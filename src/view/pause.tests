// What holds a dive up: a pause, or a terminal that's too small.
import ./harness { Game, escape }

test "pausing stops the battery, and Q only pauses" {
  var game = Game {}
  expect game.press(each("p", "qqq")).contains("Paused")
  expect game.wait(2s).contains("4:00") and not game.session.has_quit()
  _ = game.press("p")
  expect game.wait(2s).contains("3:58")
}

test "the dive waits while the terminal is too small" {
  var game = Game {}
  game.session.resize(each((79, 24), (80, 23), (30, 5)))
  expect game.wait(2s).contains("Please make")
  game.session.resize((80, 24))
  expect game.screen().contains("4:00")
}

test "Esc pauses a dive, and carries on with it" {
  var game = Game {}
  game.skip_to(40)
  expect game.press(escape).contains("Paused") and game.wait(2s).contains(" 3:58 ")
  expect not game.press(escape).contains("Paused") and game.wait(2s).contains(" 3:56 ")
}

test "while the terminal is too small, Q quits and a dive's other keys do nothing" {
  var game = Game {}
  game.session.resize((79, 24))
  expect game.screen().trim() == "Please make the terminal at least 80 by 24, or press Q to quit."
  _ = game.press("spe\r")
  game.session.resize((80, 24))
  screen = game.screen()
  expect game.app.stage is :diving and not screen.contains("Paused")
  expect screen.lines()[22].count("still") == 3 and game.app.dive.lid_wait == 0

  game.session.resize((79, 24))
  expect game.screen().contains("Please make") and not game.session.has_quit()
  _ = game.press("q")
  expect game.session.has_quit()
}
