// What the pilot is told when a squeeze stops the arm.
import ../arm { Joint }
import ./harness { Game, is_gauge, tick }

const squeeze = "Arm stopped: the jar is squeezing an animal. Back away."

// Returns what the line under the scene says after each of the next ticks.
fn Game.next_notices(edit self, ticks: Size) -> List<Text> {
  var lines = List<Text>()
  for _ in 0..ticks {
    _ = @wait(tick)
    lines.push(@notice_line())
  }

  lines
}

// At site 1, the creeping elbow squeezes a salp against the seabed in tick 535.
fn just_squeezed() -> Game {
  var game = Game {}
  _ = game.press("d")
  game.skip_to(533)
  lines = game.next_notices(2)
  expect is_gauge(lines[0]) and lines[1] == squeeze
  expect game.app.dive.ticks == 535 and game.screen().contains("elbow D ---|--- F still")
  game
}

test "a squeeze is explained for two seconds of battery, however long a pause lasts" {
  var game = just_squeezed()
  expect game.next_notices(10) == List<Text>.filled(10, squeeze)
  if each(false, true) {
    expect game.press("p").contains("Paused")
    game.session.advance(1h)
    expect game.next_notices(45) == List<Text>.filled(45, squeeze)
    _ = game.press("p")
  }

  expect game.next_notices(29) == List<Text>.filled(29, squeeze)
  expect is_gauge(game.next_notices(1)[0]) and game.app.dive.ticks == 575
}

test "pressing on brings the squeeze's notice back, and backing away doesn't" {
  var game = just_squeezed()
  _ = game.wait(2s)
  if each(false, true) {
    _ = game.press("d")
    expect game.next_notices(12).all(line => is_gauge(line))
    expect game.next_notices(1) == [squeeze] and game.app.dive.ticks == 588
  } else {
    _ = game.press("f")
    expect game.next_notices(60).all(line => is_gauge(line))
    expect game.screen().contains("elbow D ---|>-- F creep")
  }
}

test "the news of a miss comes before a squeeze, whose two seconds run on behind it" {
  var game = just_squeezed()
  missed = "Missed: nothing was wholly inside."
  expect game.press("\r").contains(missed)
  expect game.next_notices(39) == List<Text>.filled(29, missed) + List<Text>.filled(10, squeeze)
  expect is_gauge(game.next_notices(1)[0])
}

test "a new dive doesn't inherit the last one's squeeze" {
  var game = just_squeezed()
  _ = game.press("per")
  expect game.app.dive.ticks == 0 and is_gauge(game.notice_line())
}

test "neither an end stop nor the seabed is called a squeeze" {
  set_time_limit(120s)
  (key, joint, seconds) = each(("f", Joint.elbow, 5), ("s", Joint.shoulder, 15))
  var game = Game {}
  _ = game.press(key)
  game.skip_to((seconds - 1) * 20)
  expect game.app.dive.arm.motor(joint).lever != 0
  expect not game.next_notices(40).has(squeeze)
  expect game.app.dive.arm.motor(joint).lever == 0
}
