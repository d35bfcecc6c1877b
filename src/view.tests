// A Session runs the view with no terminal.
import random
import ./dive { Dive }
import ./onlooker
import ./pilot { Script, approach, seal, squid_catch, with_jars }
import ./view/harness {
  Game, dive_keys, down, end_key, escape, green_glass, guide_ink, home_key, is_gauge, left, right,
  up,
}

test "no keys or terminal size can break a screen" (keys: List<u8>, wider: u8, taller: u8) {
  var game = Game.at_briefing()
  game.session.resize((78 + Int(wider % 64), 22 + Int(taller % 32)))
  choices = ["a", "s", "d", "f", "j", "k", " ", "\r", "p", "e", "r", "n", "w", "b", down, end_key]
  for key in keys.first_items(12) {
    expect not game.press(choices[key % choices.size]).is_blank()
    game.session.advance(tick)
  }
}

// Returns the frame that the replay is at after this long.
fn Game.frame_in(edit self, time: Duration) -> Size {
  _ = @wait(time)
  @frame_after("")
}

test "a replay steps by a frame or by twenty, and never past either end" {
  var game = Game.at_report(23, typing: [(20, "sss")])
  expect game.screen().lines()[23].contains("V replay   W streaks")
  expect game.frame_after("v") == 0 and game.screen().lines()[23].starts_with(" Replay:")
  for (key, frame) in [(",", 0), (".", 1), (right, 21), (right, 23), (".", 23), (",", 22)] {
    expect game.frame_after(key) == frame
  }

  expect game.frame_after(left) == 2 and game.frame_after(left) == 0
  expect game.frame_after(right) == 20 and game.screen().contains("shoulder A ---|>>> S rush")
  expect game.press(",").contains("shoulder A ---|--- S still")
}

test "Space plays at the dive's own speed, or stops, and playing stops at the last frame" {
  var game = Game.at_report(50)
  expect game.frame_after("v") == 0 and game.frame_in(1s) == 0
  expect game.press(" ").contains("Space stop") and game.frame_in(1s) == 20
  expect game.press(" ").contains("Space play") and game.frame_in(1s) == 20
  _ = game.press(" ")
  expect game.frame_in(2s) == 50 and game.screen().contains("Space play")
  expect game.press(" ").contains("Space play") and game.frame_in(1s) == 50
}

test "a key that moves stops the playing" {
  var game = Game.at_report(60)
  _ = game.press("v ")
  expect game.frame_in(1500ms) == 30
  (key, frame) = each((left, 10), (right, 50), (",", 29), (".", 31), (up, 30), (down, 30))
  expect game.frame_after(key) == frame and game.frame_in(250ms) == frame
}

test "playing waits while the terminal is too small" {
  var game = Game.at_report(60)
  _ = game.press("v ")
  expect game.frame_in(500ms) == 10
  game.session.resize(each((79, 24), (80, 23)))
  expect game.wait(2s).contains("Please make")
  game.session.resize((80, 24))
  expect game.frame_after("") == 10 and game.frame_in(500ms) == 20
}

test "no key in a replay works the arm or the lid, and the report comes back as it was" {
  var game = Game.at_report(300, typing: approach + [(290, "\r")])
  before = game.frame().runs()
  expect game.frame_after("v,") == 289
  inside = game.frame().runs()
  for key in "\rasdfjkpernwb".chars {
    _ = game.press("{key}")
    expect game.frame().runs() == inside
  }

  _ = game.press(each("v", "Q", escape))
  expect game.frame().runs() == before and not game.session.has_quit()
}

test "Tab follows each animal of the list in turn, and the report then selects that one" {
  var game = Game.at_report(300, typing: approach + [(290, "\r")])
  expect game.frame_after("v" + ",".repeat(10)) == 280
  :replaying(watched) = copy game.app.stage else panic("the replay is open")
  listed = report.entries(game.app.dive)
  for row in [0, 1, 2, 3, 4, 5, 6, 0, 1] {
    // No two of a species are near each other, and none has far to drift before the end.
    last_seen = listed[row].animal()
    animal = watched.shown.free
        .filter(other => other.species == last_seen.species)
        .min_by(other => (other.position - last_seen.position).length())
      else panic("it was free then")
    (line, column) = game.bracket() else panic("a free animal has brackets")
    expect (76.0 - animal.position.y - 4.0 * F64(line) - 2.0).abs() <= 2.0
    expect (animal.position.x - animal.species.radius - 2.0 * F64(column) - 3.0).abs() <= 1.0
    expect game.frame_after("\t") == 280
  }

  expect game.press("v").contains("Currents round the moon jelly") and game.app.selected == 2
  expect game.press(down).contains("Currents round the sea angel")
}

test "a specimen has brackets only until it's sealed, and Tab doesn't stop the playing" {
  var game = Game.at_report(300, typing: approach + [(290, "\r")])
  expect game.frame_after("v,") == 289
  expect game.bracket() is not none
  expect game.frame_after(".") == 290 and game.bracket() is none
  expect game.frame_after(" \t") == 290 and game.bracket() is not none
  expect game.frame_in(250ms) == 295
}

test "the line has the followed animal's latest moment, and nothing before its first" {
  var game = Game.at_report(23, typing: [(20, "sss")])
  expect game.frame_after(down.repeat(3) + "v") == 23
  expect game.notice_line() == "0:01 Sea angel darted after shoulder rush."
  expect game.frame_after(",") == 22 and game.notice_line() == "Sea angel: nothing yet."
  expect game.frame_after(left) == 2 and game.frame_after(left) == 0
  expect game.frame_after(right) == 20 and game.screen().contains("shoulder A ---|>>> S rush")
  _ = game.press(" ")
  expect game.frame_in(1s) == 23 and game.screen().contains("Space play")
  expect game.notice_line() == "0:01 Sea angel darted after shoulder rush."
  expect game.frame_after("\t\t\t") == 23 and game.notice_line() == "Salp: nothing yet."
}

test "the replay opens at a catch, and the frame before has it all still to do" {
  var game = Game {}
  for (ticks, keys) in approach + [(290, "\r")] {
    game.skip_to(ticks)
    _ = game.press("p")
    game.session.advance(each(0s, 1h))
    _ = game.press("p" + keys)
  }

  game.skip_to(300)
  game.surface()
  expect game.told_after("v") == (290, "0:14 Glass squid was sealed: 60 points.")
  expect game.screen().contains("3:46    Jars [*][ ][ ][ ][ ]    Score 60")
  expect game.frame_after(up) == 290 and game.frame_after(down) == 290
  expect game.told_after(",") == (289, "Glass squid: nothing yet.")
  expect game.screen().contains("Jars [ ][ ][ ][ ][ ]    Score 0")
  expect game.count_in(green_glass) > 10
  expect game.screen().lines()[23]
    == " Replay:  Space play  ← → 1 s  , . frame  ↑ ↓ moment  Tab animal  V/Q/Esc back"
}

test "Up and Down go from moment to moment, and Tab keeps the frame" {
  var game = Game.at_report(400, typing: approach + [(300, "aaa")])
  chance = "0:14 Glass squid could have been caught for 1.25 s."
  dart = "Glass squid darted after shoulder sweep, elbow creep."
  expect game.told_after(down + "v") == (281, chance)
  expect game.told_after(down) == (305, "0:15 {dart}")
  for _ in 0..2 { expect game.told_after(down) == (326, "0:16 {dart}") }
  expect game.told_after(left) == (306, "0:15 {dart}")
  expect game.told_after(up) == (305, "0:15 {dart}")
  for _ in 0..2 { expect game.told_after(up) == (281, chance) }
  expect game.told_after("\t") == (281, "Moon jelly: nothing yet.")
  expect game.frame_after(down) == 321 and game.notice_line().starts_with("0:16 Moon jelly darted")
  _ = game.press(escape)
  expect game.app.selected == 2 and ui.highlighted_text(game.frame()).contains("Moon jelly")
}

test "two moments in one frame are visited in turn, the dart first" {
  var game = Game.at_report(24, typing: [(20, "sss"), (23, "\r")])
  dart = (23, "0:01 Sea angel darted after shoulder rush.")
  expect game.told_after(down.repeat(3) + "v") == dart
  miss = game.told_after(down)
  expect miss.0 == 23 and miss.1.starts_with("0:01 Sea angel was missed by ")
  expect game.told_after(up) == dart

  // Any other way to the frame gives the later one.
  expect game.told_after(each(",.", ".,", "\t".repeat(7), "." + up)) == miss
  expect game.told_after(up) == dart and game.told_after(".") == (24, miss.1)
}

test "a whole dive can be stepped through, and the next dive's replay has none of it" {
  set_time_limit(120s)
  var game = Game {}
  game.skip_to(4800)
  expect game.screen().contains("The battery is flat.")
  expect game.frame_after("v") == 0 and game.screen().contains(" 4:00 ")
  expect game.frame_after(right.repeat(239)) == 4780
  for _ in 0..2 {
    expect game.frame_after(right) == 4800 and game.screen().contains(" 0:00 ")
  }

  for _ in 0..7 { expect game.told_after("\t").1.ends_with(": nothing yet.") }

  _ = game.press("vr")
  game.skip_to(60, typing: [(0, "\r")])
  game.surface()
  expect game.frame_after("v" + right.repeat(4)) == 60
  lines = List.filled_by(7, _ => game.told_after("\t").1)
  expect lines.filter(told => not told.ends_with(": nothing yet."))
    == ["0:00 Sea angel was missed by 13.4 cm."]
  expect game.frame_after("\t\t\t" + up) == 0 and game.frame_after(down) == 0
}

// Returns the cockpit's characters, apart from its line under the scene and its keys.
fn Game.instruments(edit self) -> List<List<Char>> {
  lines = @screen().lines().map(line => line.char_list() + List.filled(80 - line.char_count(), ' '))
  lines[..21] + lines[22..23]
}

test "a replay draws each frame as the pilot saw it, apart from the brackets" {
  set_time_limit(120s)
  var game = Game {}, rng = random.new(each(0..3)), seen = List<List<List<Char>>>()
  for _ in 0..110 {
    while rng.chance(0.3) {
      _ = game.press(["a", "s", "s", "d", "f", "j", "k", " ", "\r", "pp"][rng.below(10)])
    }

    seen.push(game.instruments())
    game.session.advance(tick)
    _ = game.screen()
  }

  report_before = game.press("pe")
  expect game.frame_after("v" + left.repeat(6) + " ") == 0
  for frame, live in seen {
    expect game.frame_after("") == frame
    var shown = game.instruments()
    for row in 1..21 {
      for column, symbol in copy shown[row] {
        if symbol is '[' | ']' { shown[row][column] = live[row][column] }
      }
    }

    expect shown == live
    game.session.advance(tick)
  }

  expect game.press("v") == report_before
}

test "no keys or terminal size can break a replay, or change the report" (
  keys: List<u8>,
  wider: u8,
  taller: u8,
) {
  var game = Game.at_report(8, typing: [(0, "sss\r")])
  game.session.resize((80 + Int(wider % 64), 24 + Int(taller % 32)))
  (before, ended) = (game.screen(), copy game.app.dive)
  _ = game.press("v")
  choices = [" ", ",", ".", left, right, up, down, "\t", "\r", "a", "r", "w", "b"]
  for key in keys.first_items(12) {
    expect game.press(choices[key % choices.size]).contains("Replay:")
    game.session.advance(tick)
  }

  expect game.press("v" + home_key) == before and onlooker.is_same(game.app.dive, ended)
}

const no_jars = "[ ][ ][ ][ ][ ]    Score 0"
const squid_jar = "[*][ ][ ][ ][ ]    Score 60"

fn Game.jars_after(edit self, keys: Str) -> Text {
  copy @press(keys).lines()[0].cut_text("Jars ").1 else panic("the jars are on the top line")
}

fn Game.listed(edit self) -> List<Text> {
  @screen()
    .lines()[2..]
    .split_where(row => not row.starts_with("│"))[0]
    .map(row => copy row.split_text("│").list()[1].trim())
}

const none_caught: List<Text> = [
  "- Comb jelly  not caught",
  "- Glass squid not caught",
  "- Moon jelly  not caught",
  "- Sea angel   not caught",
  "- Moon jelly  not caught",
  "- Comb jelly  not caught",
  "- Salp        not caught",
]

test "once the lid is open, B puts the specimen back, with no message, and it's listed as before" {
  var game = Game {}
  game.skip_to(319, typing: squid_catch)
  expect game.jars_after("b") == squid_jar
  game.skip_to(320)
  expect game.jars_after("") == squid_jar
  expect game.jars_after(each("b", "B")) == no_jars and is_gauge(game.notice_line())
  squid = game.app.dive.free[1].position
  expect (squid.x.to_fixed(1), squid.y.to_fixed(1)) == ("132.8", "55.1")
  game.skip_to(400)
  game.surface()
  expect game.screen().contains(": 0 specimens, 0 points.") and game.listed() == none_caught
}

test "an animal that's caught again is listed once, and the replay has both catches" {
  var game = Game.at_report(1200, typing: squid_catch + [(320, "b"), (1100, "\r")])
  expect game.listed() == ["1 Glass squid 0:55 60 clear"] + none_caught[..1] + none_caught[2..]
  first = "0:14 Glass squid was sealed: 60 points."
  expect game.told_after("v") == (290, first)
  expect game.told_after(right + ".".repeat(9)) == (319, first)
  expect game.jars_after("") == squid_jar and game.bracket() is none
  expect game.told_after(".") == (320, first)
  expect game.jars_after("") == no_jars and game.bracket() is not none
  for _ in 0..2 {
    expect game.told_after(down) == (1100, "0:55 Glass squid was sealed: 60 points.")
  }
}

test "each B puts back the latest specimen that's left" {
  set_time_limit(120s)
  var game = Game {}
  game.skip_to(1740, typing: squid_catch + [(1700, "\r")])
  expect game.jars_after("") == "[*][*][ ][ ][ ]    Score 90"
  expect game.app.dive.specimens.map(sealed => sealed.animal.id) == [1, 0]
  if each(false, true) {
    expect game.jars_after("b") == squid_jar
    game.skip_to(1760)
    game.surface()
    expect game.listed() == ["1 Glass squid 0:14 60 clear"] + none_caught[..1] + none_caught[2..]
  } else {
    expect game.jars_after("bbb") == no_jars
    expect game.app.dive.free[0].position == game.app.dive.free[1].position
    game.skip_to(1760)
    game.surface()
    expect game.listed() == none_caught
  }
}

test "an animal that was sealed in mid-dart is put back drifting, and keeps that dart" {
  var game = Game {}
  game.skip_to(400, typing: approach + [(300, "aaa"), (305, "\r "), (400, "b")])
  for ticks in 401..=420 {
    start = game.app.dive.free[1].position
    game.skip_to(ticks)
    squid = game.app.dive.free[1]
    drift = game.app.dive.flow_at(start).velocity / 20.0
    expect squid.motion is :drifting and (squid.position - start - drift).length() < 1e-9
  }

  screen = game.press("pe" + down)
  expect screen.contains("round the glass squid") and screen.contains("! darted 1 time ")

  // One is the key's.
  expect screen.count("!") == 2
  expect game.told_after("v") == (305, "0:15 Glass squid darted after shoulder sweep, elbow creep.")
  for _ in 0..2 {
    expect game.told_after(down) == (305, "0:15 Glass squid was sealed: 60 points.")
  }
}

test "B does nothing with no specimen, in a pause, on the report or in a replay" {
  var game = Game {}
  start = game.screen()
  expect game.press("b") == start and onlooker.is_same(game.app.dive, Dive.new(1))
  game.skip_to(400, typing: squid_catch)
  for keys in ["p", "e", "v", right.repeat(3), "v"] {
    before = game.press(keys)
    expect game.press("b") == before
  }

  expect game.screen().contains(": 1 specimen, 60 points.")
  expect game.listed()[0] == "1 Glass squid 0:14 60 clear"
}

test "a second catch has its own silt and points, and the first one's moment keeps its own" {
  var game = Game.in_dive(dive.empty_sea())
  dive.add_animal(edit game.app.dive, :glass_squid, sea.vec(9.0, 0.0))
  dive.add_silt(edit game.app.dive, sea.vec(9.0, 0.0))
  expect game.jars_after("\r") == "[*][ ][ ][ ][ ]    Score 30"
  game.skip_to(60)
  expect game.jars_after("b") == no_jars
  game.skip_to(600)
  dive.move_to(edit game.app.dive, 0, sea.vec(9.0, 0.0))
  expect game.jars_after("\r") == squid_jar
  game.skip_to(610)
  game.surface()
  expect game.listed() == ["1 Glass squid 0:30 60 clear"]
  expect game.told_after("v") == (0, "0:00 Glass squid was sealed: 30 points.")
  expect game.told_after(down) == (600, "0:30 Glass squid was sealed: 60 points.")
}

test "the fifth catch is final, however often B is pressed" {
  var game = Game { app: with_jars(dive.empty_sea(), creature.Species.all[..4]) }
  dive.add_animal(edit game.app.dive, :glass_squid, sea.vec(9.0, 0.0))
  _ = game.press("\r")
  for _ in 0..30 {
    expect game.jars_after("b") == "[*][*][*][*][*]    Score 160"
    game.session.advance(tick)
  }

  expect game.press("b").contains("Every jar is full! Site 1: 5 specimens, 160 points.")
  expect game.app.dive.ticks == 150
}

// After the catch, this stands the arm straight up, with the jar's mouth above the top of the sea.
const straight_up: Script = squid_catch + [(320, "addjj"), (334, "k"), (358, "f"), (388, "s")]

test "B does nothing where it would leave the animal in the jar, and works once the jar has moved" {
  var game = Game {}
  game.skip_to(500, typing: straight_up)
  (screen, before) = (game.frame().runs(), copy game.app.dive)
  expect game.jars_after("b") == squid_jar
  expect game.frame().runs() == screen and onlooker.is_same(game.app.dive, before)

  game.skip_to(640, typing: [(520, "k"), (620, " ")])
  expect game.jars_after("b") == no_jars
  squid = game.app.dive.free[1].position
  expect (game.app.dive.arm.pose().jar.to_local(squid) - sea.vec(29.0, 0.0)).length() < 1e-9
  expect squid.x.is_near(107.65, 0.05) and squid.y.is_near(68.82, 0.05)

  game.skip_to(650)
  game.surface()
  expect game.frame_after("v" + left.repeat(33) + right.repeat(25)) == 500
  expect game.jars_after("") == squid_jar
  expect game.frame_after(right.repeat(7)) == 640 and game.jars_after("") == no_jars
  expect game.frame_after(",") == 639 and game.jars_after("") == squid_jar
}

test "B leaves the arm turning" {
  var game = Game {}
  game.skip_to(330, typing: squid_catch + [(320, "s")])
  expect game.jars_after("b") == no_jars
  for ticks in 331..=350 {
    angle = game.app.dive.arm.motor(:shoulder).angle
    expect game.wait(tick).contains("shoulder A ---|>-- S creep") and game.app.dive.ticks == ticks
    expect (game.app.dive.arm.motor(:shoulder).angle - angle).is_near(-5.0 / 20.0, 0.01)
  }
}
