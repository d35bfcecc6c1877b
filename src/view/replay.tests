// The replay's screen and its keys.
import random
import extra/term_ui as ui
import ../onlooker
import ../pilot { approach }
import ../report
import ./harness { Game, down, escape, green_glass, home_key, left, right, tick, up }

// Returns the frame that the replay is at after this long.
fn Game.frame_in(edit self, time: Duration) -> Size {
  _ = @wait(time)
  @frame_after("")
}

test "a replay steps by a frame or by twenty, and never past either end" {
  var game = Game.at_report(23, typing: [(20, "sss")])
  expect game.screen().lines()[23].contains("V replay   W streaks")
  expect game.frame_after("v") == 0 and game.screen().lines()[23].starts_with(" Replay:")
  for (key, frame) in [(",", 0), (".", 1), (right, 21), (right, 23), (".", 23), (",", 22)] {
    expect game.frame_after(key) == frame
  }

  expect game.frame_after(left) == 2 and game.frame_after(left) == 0
  expect game.frame_after(right) == 20 and game.screen().contains("shoulder A ---|>>> S rush")
  expect game.press(",").contains("shoulder A ---|--- S still")
}

test "a whole dive can be stepped through, and the next dive's replay has none of it" {
  set_time_limit(120s)
  var game = Game {}
  game.skip_to(4800)
  expect game.screen().contains("The battery is flat.")
  expect game.frame_after("v") == 0 and game.screen().contains(" 4:00 ")
  expect game.frame_after(right.repeat(239)) == 4780
  for _ in 0..2 {
    expect game.frame_after(right) == 4800 and game.screen().contains(" 0:00 ")
  }

  for _ in 0..7 { expect game.told_after("\t").1.ends_with(": nothing yet.") }

  _ = game.press("vr")
  game.skip_to(60, typing: [(0, "\r")])
  game.surface()
  expect game.frame_after("v" + right.repeat(4)) == 60
  lines = List.filled_by(7, _ => game.told_after("\t").1)
  expect lines.filter(told => not told.ends_with(": nothing yet."))
    == ["0:00 Sea angel was missed by 13.4 cm."]
  expect game.frame_after("\t\t\t" + up) == 0 and game.frame_after(down) == 0
}

test "Space plays at the dive's own speed, or stops, and playing stops at the last frame" {
  var game = Game.at_report(50)
  expect game.frame_after("v") == 0 and game.frame_in(1s) == 0
  expect game.press(" ").contains("Space stop") and game.frame_in(1s) == 20
  expect game.press(" ").contains("Space play") and game.frame_in(1s) == 20
  _ = game.press(" ")
  expect game.frame_in(2s) == 50 and game.screen().contains("Space play")
  expect game.press(" ").contains("Space play") and game.frame_in(1s) == 50
}

test "a key that moves stops the playing" {
  var game = Game.at_report(60)
  _ = game.press("v ")
  expect game.frame_in(1500ms) == 30
  (key, frame) = each((left, 10), (right, 50), (",", 29), (".", 31), (up, 30), (down, 30))
  expect game.frame_after(key) == frame and game.frame_in(250ms) == frame
}

test "playing waits while the terminal is too small" {
  var game = Game.at_report(60)
  _ = game.press("v ")
  expect game.frame_in(500ms) == 10
  game.session.resize(each((79, 24), (80, 23)))
  expect game.wait(2s).contains("Please make")
  game.session.resize((80, 24))
  expect game.frame_after("") == 10 and game.frame_in(500ms) == 20
}

test "Tab follows each animal of the list in turn, and the report then selects that one" {
  var game = Game.at_report(300, typing: approach + [(290, "\r")])
  expect game.frame_after("v" + ",".repeat(10)) == 280
  :replaying(watched) = copy game.app.stage else panic("the replay is open")
  listed = report.entries(game.app.dive)
  for row in [0, 1, 2, 3, 4, 5, 6, 0, 1] {
    // No two of a species are near each other, and none has far to drift before the end.
    last_seen = listed[row].animal()
    animal = watched.shown.free
        .filter(other => other.species == last_seen.species)
        .min_by(other => (other.position - last_seen.position).length())
      else panic("it was free then")
    (line, column) = game.bracket() else panic("a free animal has brackets")
    expect (76.0 - animal.position.y - 4.0 * F64(line) - 2.0).abs() <= 2.0
    expect (animal.position.x - animal.species.radius - 2.0 * F64(column) - 3.0).abs() <= 1.0
    expect game.frame_after("\t") == 280
  }

  expect game.press("v").contains("Currents round the moon jelly") and game.app.selected == 2
  expect game.press(down).contains("Currents round the sea angel")
}

test "a specimen has brackets only until it's sealed, and Tab doesn't stop the playing" {
  var game = Game.at_report(300, typing: approach + [(290, "\r")])
  expect game.frame_after("v,") == 289
  expect game.bracket() is not none
  expect game.frame_after(".") == 290 and game.bracket() is none
  expect game.frame_after(" \t") == 290 and game.bracket() is not none
  expect game.frame_in(250ms) == 295
}

test "the line has the followed animal's latest moment, and nothing before its first" {
  var game = Game.at_report(23, typing: [(20, "sss")])
  expect game.frame_after(down.repeat(3) + "v") == 23
  expect game.notice_line() == "0:01 Sea angel darted after shoulder rush."
  expect game.frame_after(",") == 22 and game.notice_line() == "Sea angel: nothing yet."
  expect game.frame_after(left) == 2 and game.frame_after(left) == 0
  expect game.frame_after(right) == 20 and game.screen().contains("shoulder A ---|>>> S rush")
  _ = game.press(" ")
  expect game.frame_in(1s) == 23 and game.screen().contains("Space play")
  expect game.notice_line() == "0:01 Sea angel darted after shoulder rush."
  expect game.frame_after("\t\t\t") == 23 and game.notice_line() == "Salp: nothing yet."
}

test "the replay opens at a catch, and the frame before has it all still to do" {
  var game = Game {}
  for (ticks, keys) in approach + [(290, "\r")] {
    game.skip_to(ticks)
    _ = game.press("p")
    game.session.advance(each(0s, 1h))
    _ = game.press("p" + keys)
  }

  game.skip_to(300)
  game.surface()
  expect game.told_after("v") == (290, "0:14 Glass squid was sealed: 60 points.")
  expect game.screen().contains("3:46    Jars [*][ ][ ][ ][ ]    Score 60")
  expect game.frame_after(up) == 290 and game.frame_after(down) == 290
  expect game.told_after(",") == (289, "Glass squid: nothing yet.")
  expect game.screen().contains("Jars [ ][ ][ ][ ][ ]    Score 0")
  expect game.count_in(green_glass) > 10
  expect game.screen().lines()[23]
    == " Replay:  Space play  ← → 1 s  , . frame  ↑ ↓ moment  Tab animal  V/Q/Esc back"
}

test "Up and Down go from moment to moment, and Tab keeps the frame" {
  var game = Game.at_report(400, typing: approach + [(300, "aaa")])
  chance = "0:14 Glass squid could have been caught for 1.25 s."
  dart = "Glass squid darted after shoulder sweep, elbow creep."
  expect game.told_after(down + "v") == (281, chance)
  expect game.told_after(down) == (305, "0:15 {dart}")
  for _ in 0..2 { expect game.told_after(down) == (326, "0:16 {dart}") }
  expect game.told_after(left) == (306, "0:15 {dart}")
  expect game.told_after(up) == (305, "0:15 {dart}")
  for _ in 0..2 { expect game.told_after(up) == (281, chance) }
  expect game.told_after("\t") == (281, "Moon jelly: nothing yet.")
  expect game.frame_after(down) == 321 and game.notice_line().starts_with("0:16 Moon jelly darted")
  _ = game.press(escape)
  expect game.app.selected == 2 and ui.highlighted_text(game.frame()).contains("Moon jelly")
}

test "two moments in one frame are visited in turn, the dart first" {
  var game = Game.at_report(24, typing: [(20, "sss"), (23, "\r")])
  dart = (23, "0:01 Sea angel darted after shoulder rush.")
  expect game.told_after(down.repeat(3) + "v") == dart
  miss = game.told_after(down)
  expect miss.0 == 23 and miss.1.starts_with("0:01 Sea angel was missed by ")
  expect game.told_after(up) == dart

  // Any other way to the frame gives the later one.
  expect game.told_after(each(",.", ".,", "\t".repeat(7), "." + up)) == miss
  expect game.told_after(up) == dart and game.told_after(".") == (24, miss.1)
}

// Returns the cockpit's characters, apart from its line under the scene and its keys.
fn Game.instruments(edit self) -> List<List<Char>> {
  lines = @screen().lines().map(line => line.char_list() + List.filled(80 - line.char_count(), ' '))
  lines[..21] + lines[22..23]
}

test "a replay draws each frame as the pilot saw it, apart from the brackets" {
  set_time_limit(120s)
  var game = Game {}, rng = random.new(each(0..3)), seen = List<List<List<Char>>>()
  for _ in 0..110 {
    while rng.chance(0.3) {
      _ = game.press(["a", "s", "s", "d", "f", "j", "k", " ", "\r", "pp"][rng.below(10)])
    }

    seen.push(game.instruments())
    game.session.advance(tick)
    _ = game.screen()
  }

  report_before = game.press("pe")
  expect game.frame_after("v" + left.repeat(6) + " ") == 0
  for frame, live in seen {
    expect game.frame_after("") == frame
    var shown = game.instruments()
    for row in 1..21 {
      for column, symbol in copy shown[row] {
        if symbol is '[' | ']' { shown[row][column] = live[row][column] }
      }
    }

    expect shown == live
    game.session.advance(tick)
  }

  expect game.press("v") == report_before
}

test "no key in a replay works the arm or the lid, and the report comes back as it was" {
  var game = Game.at_report(300, typing: approach + [(290, "\r")])
  before = game.frame().runs()
  expect game.frame_after("v,") == 289
  inside = game.frame().runs()
  for key in "\rasdfjkpernwb".chars {
    _ = game.press("{key}")
    expect game.frame().runs() == inside
  }

  _ = game.press(each("v", "Q", escape))
  expect game.frame().runs() == before and not game.session.has_quit()
}

test "no keys or terminal size can break a replay, or change the report" (
  keys: List<u8>,
  wider: u8,
  taller: u8,
) {
  var game = Game.at_report(8, typing: [(0, "sss\r")])
  game.session.resize((80 + Int(wider % 64), 24 + Int(taller % 32)))
  (before, ended) = (game.screen(), copy game.app.dive)
  _ = game.press("v")
  choices = [" ", ",", ".", left, right, up, down, "\t", "\r", "a", "r", "w", "b"]
  for key in keys.first_items(12) {
    expect game.press(choices[key % choices.size]).contains("Replay:")
    game.session.advance(tick)
  }

  expect game.press("v" + home_key) == before and onlooker.is_same(game.app.dive, ended)
}
