// What holds a dive up: a pause, or a terminal that's too small.
import ./harness { Game }

test "pausing stops the battery, and Q only pauses" {
  var game = Game {}
  expect game.press(each("p", "qqq")).contains("Paused")
  expect game.wait(2s).contains("4:00") and not game.session.has_quit()
  _ = game.press("p")
  expect game.wait(2s).contains("3:58")
}

test "the dive waits while the terminal is too small" {
  var game = Game {}
  game.session.resize(each((79, 24), (80, 23), (30, 5)))
  expect game.wait(2s).contains("Please make")
  game.session.resize((80, 24))
  expect game.screen().contains("4:00")
}
