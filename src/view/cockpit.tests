// A dive's keys, levers, battery and guide.
import extra/tui
import ../onlooker
import ../pilot { squid_catch }
import ./harness { Game, dive_keys, escape, guide_ink }

test "each pair of keys works its own lever, and Space stops them all" {
  var game = Game {}
  screen = game.press("aFFjjjj")
  expect screen.contains("shoulder A --<|--- S creep")
  expect screen.contains("elbow D ---|>>- F sweep")
  expect screen.contains("wrist J <<<|--- K rush")
  expect game.press(" ").count("---|---") == 3
}

test "each key of a dive does its own job and no other, with every joint turning and a jar full" {
  var game = Game {}
  game.skip_to(323, typing: squid_catch + [(320, "sddjjj")])
  key = each(dive_keys)
  var expected = copy game.app.dive
  match key {
    "a" => expected.arm.push_lever(:shoulder, :anticlockwise)
    "s" => expected.arm.push_lever(:shoulder, :clockwise)
    "d" => expected.arm.push_lever(:elbow, :anticlockwise)
    "f" => expected.arm.push_lever(:elbow, :clockwise)
    "j" => expected.arm.push_lever(:wrist, :anticlockwise)
    "k" => expected.arm.push_lever(:wrist, :clockwise)
    " " => expected.arm.stop()
    "\r" => expect expected.shut_lid() == :missed
    "b" => expected.put_back()
    else => {}
  }

  _ = game.press(key)
  expect onlooker.is_same(game.app.dive, expected)
  expect (game.app.stage is :paused) == ["p", "q", "Q", escape].has(key)
}

test "the picture follows the arm" {
  var game = Game {}
  before = game.screen()
  _ = game.press("a")
  _ = game.wait(2s)
  expect game.press(" ") != before
}

test "a tap brings up the guide before the arm has moved, and Space takes it away" {
  var game = Game {}

  // While the arm is still, all of the guide is one dot in the middle of the mouth.
  before = game.screen()
  expect game.count_in(guide_ink) == 1

  // A creep's dots are close together, so they share characters.
  _ = game.press("s")
  expect game.count_in(guide_ink) == 4
  expect game.press(" ") == before and game.app.dive.ticks == 0
}

test "the battery runs down as time passes" {
  var game = Game {}
  expect game.screen().contains("4:00")
  expect game.wait(2s).contains("3:58")
}

// Returns the color of these words, once for each time that they appear in this row of the screen.
fn Game.colors_of(edit self, words: Str, row: Size) -> List<tui.Color> {
  @frame().runs()[row].flat_map(run => List.filled(run.text.count(words), run.style.color))
}

test "the battery turns from green to red with thirty seconds left" {
  set_time_limit(120s)
  var game = Game {}
  game.skip_to(4199)
  expect game.colors_of("0:31", row: 0) == [:green]
  game.skip_to(4200)
  expect game.colors_of("0:30", row: 0) == [:red]
}

test "a lever is green at a creep, yellow at a sweep, red at a rush and plain when it's still" {
  var game = Game {}
  _ = game.press("sddjjj")
  expect game.colors_of("shoulder A ---|>-- S creep", row: 22) == [:green]
  expect game.colors_of("elbow D -<<|--- F sweep", row: 22) == [:yellow]
  expect game.colors_of("wrist J <<<|--- K rush", row: 22) == [:red]
  _ = game.press(" ")
  expect game.colors_of("still", row: 22) == [:usual, :usual, :usual]
}
