// B, and what the report and the replay then say.
import ../creature { Species }
import ../dive { Dive, add_animal, add_silt, empty_sea }
import ../onlooker
import ../pilot { Script, approach, squid_catch, with_jars }
import ../sea { vec }
import ./harness { Game, down, is_gauge, left, right, tick }

const no_jars = "[ ][ ][ ][ ][ ]    Score 0"
const squid_jar = "[*][ ][ ][ ][ ]    Score 60"

fn Game.jars_after(edit self, keys: Str) -> Text {
  copy @press(keys).lines()[0].cut_text("Jars ").1 else panic("the jars are on the top line")
}

fn Game.listed(edit self) -> List<Text> {
  @screen()
    .lines()[2..]
    .split_where(row => not row.starts_with("│"))[0]
    .map(row => copy row.split_text("│").list()[1].trim())
}

const none_caught: List<Text> = [
  "- Comb jelly  not caught",
  "- Glass squid not caught",
  "- Moon jelly  not caught",
  "- Sea angel   not caught",
  "- Moon jelly  not caught",
  "- Comb jelly  not caught",
  "- Salp        not caught",
]

test "once the lid is open, B puts the specimen back, with no message, and it's listed as before" {
  var game = Game {}
  game.skip_to(319, typing: squid_catch)
  expect game.jars_after("b") == squid_jar
  game.skip_to(320)
  expect game.jars_after("") == squid_jar
  expect game.jars_after(each("b", "B")) == no_jars and is_gauge(game.notice_line())
  squid = game.app.dive.free[1].position
  expect (squid.x.to_fixed(1), squid.y.to_fixed(1)) == ("132.8", "55.1")
  game.skip_to(400)
  game.surface()
  expect game.screen().contains(": 0 specimens, 0 points.") and game.listed() == none_caught
}

test "each B puts back the latest specimen that's left" {
  set_time_limit(120s)
  var game = Game {}
  game.skip_to(1740, typing: squid_catch + [(1700, "\r")])
  expect game.jars_after("") == "[*][*][ ][ ][ ]    Score 90"
  expect game.app.dive.specimens.map(sealed => sealed.animal.id) == [1, 0]
  if each(false, true) {
    expect game.jars_after("b") == squid_jar
    game.skip_to(1760)
    game.surface()
    expect game.listed() == ["1 Glass squid 0:14 60 clear"] + none_caught[..1] + none_caught[2..]
  } else {
    expect game.jars_after("bbb") == no_jars
    expect game.app.dive.free[0].position == game.app.dive.free[1].position
    game.skip_to(1760)
    game.surface()
    expect game.listed() == none_caught
  }
}

test "B leaves the arm turning" {
  var game = Game {}
  game.skip_to(330, typing: squid_catch + [(320, "s")])
  expect game.jars_after("b") == no_jars
  for ticks in 331..=350 {
    angle = game.app.dive.arm.motor(:shoulder).angle
    expect game.wait(tick).contains("shoulder A ---|>-- S creep") and game.app.dive.ticks == ticks
    expect (game.app.dive.arm.motor(:shoulder).angle - angle).is_near(-5.0 / 20.0, 0.01)
  }
}

test "an animal that was sealed in mid-dart is put back drifting, and keeps that dart" {
  var game = Game {}
  game.skip_to(400, typing: approach + [(300, "aaa"), (305, "\r "), (400, "b")])
  for ticks in 401..=420 {
    start = game.app.dive.free[1].position
    game.skip_to(ticks)
    squid = game.app.dive.free[1]
    drift = game.app.dive.flow_at(start).velocity / 20.0
    expect squid.motion is :drifting and (squid.position - start - drift).length() < 1e-9
  }

  screen = game.press("pe" + down)
  expect screen.contains("round the glass squid") and screen.contains("! darted 1 time ")

  // One is the key's.
  expect screen.count("!") == 2
  expect game.told_after("v") == (305, "0:15 Glass squid darted after shoulder sweep, elbow creep.")
  for _ in 0..2 {
    expect game.told_after(down) == (305, "0:15 Glass squid was sealed: 60 points.")
  }
}

test "an animal that's caught again is listed once, and the replay has both catches" {
  var game = Game.at_report(1200, typing: squid_catch + [(320, "b"), (1100, "\r")])
  expect game.listed() == ["1 Glass squid 0:55 60 clear"] + none_caught[..1] + none_caught[2..]
  first = "0:14 Glass squid was sealed: 60 points."
  expect game.told_after("v") == (290, first)
  expect game.told_after(right + ".".repeat(9)) == (319, first)
  expect game.jars_after("") == squid_jar and game.bracket() is none
  expect game.told_after(".") == (320, first)
  expect game.jars_after("") == no_jars and game.bracket() is not none
  for _ in 0..2 {
    expect game.told_after(down) == (1100, "0:55 Glass squid was sealed: 60 points.")
  }
}

test "a second catch has its own silt and points, and the first one's moment keeps its own" {
  var game = Game.in_dive(empty_sea())
  add_animal(edit game.app.dive, :glass_squid, vec(9.0, 0.0))
  add_silt(edit game.app.dive, vec(9.0, 0.0))
  expect game.jars_after("\r") == "[*][ ][ ][ ][ ]    Score 30"
  game.skip_to(60)
  expect game.jars_after("b") == no_jars
  game.skip_to(600)
  dive.move_to(edit game.app.dive, 0, vec(9.0, 0.0))
  expect game.jars_after("\r") == squid_jar
  game.skip_to(610)
  game.surface()
  expect game.listed() == ["1 Glass squid 0:30 60 clear"]
  expect game.told_after("v") == (0, "0:00 Glass squid was sealed: 30 points.")
  expect game.told_after(down) == (600, "0:30 Glass squid was sealed: 60 points.")
}

test "B does nothing with no specimen, in a pause, on the report or in a replay" {
  var game = Game {}
  start = game.screen()
  expect game.press("b") == start and onlooker.is_same(game.app.dive, Dive.new(1))
  game.skip_to(400, typing: squid_catch)
  for keys in ["p", "e", "v", right.repeat(3), "v"] {
    before = game.press(keys)
    expect game.press("b") == before
  }

  expect game.screen().contains(": 1 specimen, 60 points.")
  expect game.listed()[0] == "1 Glass squid 0:14 60 clear"
}

// After the catch, this stands the arm straight up, with the jar's mouth above the top of the sea.
const straight_up: Script = squid_catch + [(320, "addjj"), (334, "k"), (358, "f"), (388, "s")]

test "B does nothing where it would leave the animal in the jar, and works once the jar has moved" {
  var game = Game {}
  game.skip_to(500, typing: straight_up)
  (screen, before) = (game.frame().runs(), copy game.app.dive)
  expect game.jars_after("b") == squid_jar
  expect game.frame().runs() == screen and onlooker.is_same(game.app.dive, before)

  game.skip_to(640, typing: [(520, "k"), (620, " ")])
  expect game.jars_after("b") == no_jars
  squid = game.app.dive.free[1].position
  expect (game.app.dive.arm.pose().jar.to_local(squid) - vec(29.0, 0.0)).length() < 1e-9
  expect squid.x.is_near(107.65, 0.05) and squid.y.is_near(68.82, 0.05)

  game.skip_to(650)
  game.surface()
  expect game.frame_after("v" + left.repeat(33) + right.repeat(25)) == 500
  expect game.jars_after("") == squid_jar
  expect game.frame_after(right.repeat(7)) == 640 and game.jars_after("") == no_jars
  expect game.frame_after(",") == 639 and game.jars_after("") == squid_jar
}

test "the fifth catch is final, however often B is pressed" {
  var game = Game { app: with_jars(empty_sea(), Species.all[..4]) }
  add_animal(edit game.app.dive, :glass_squid, vec(9.0, 0.0))
  _ = game.press("\r")
  for _ in 0..30 {
    expect game.jars_after("b") == "[*][*][*][*][*]    Score 160"
    game.session.advance(tick)
  }

  expect game.press("b").contains("Every jar is full! Site 1: 5 specimens, 160 points.")
  expect game.app.dive.ticks == 150
}
