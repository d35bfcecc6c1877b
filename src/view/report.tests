// The report: its list, its maps and its keys. quitting.tests has its Q.
import extra/tui { Frame }
import ../app { App }
import ../arm { Arm }
import ../autopilot
import ../chart
import ../dive { add_animal, empty_sea }
import ../pilot { approach }
import ../report
import ../sea { vec }
import ./harness { Game, down, tick }

test "the list has every animal of the dive, once" {
  var game = Game {}
  screen = game.press("pe")
  expect screen.contains("You surfaced early. Site 1: 0 specimens, 0 points.")
  expect screen.count("not caught") == 7 and screen.count("- Moon jelly") == 2
  expect screen.contains("The jar's mouth never came near this one.")
}

test "a flat battery brings up the list of what was caught, and its maps" {
  set_time_limit(120s)
  var game = Game {}
  autopilot.fly(edit game.app.dive, 1)
  screen = game.wait(tick)
  expect screen.contains("The battery is flat. Site 1: 3 specimens, 80 points.")
  expect screen.contains("1 Comb jelly  1:03 30 clear") and screen.count("not caught") == 4

  // Each row has a map of its own.
  expect screen.contains("Currents round the comb jelly") and screen.contains("helped: 7 cm")
  expect screen.contains("←") and screen.count("@") == 2
  squid = game.press(down.repeat(3))
  expect squid.contains("Currents round the glass squid") and squid.contains("darted 2 times")
  expect squid.contains("⇐")
}

test "each row of the list brings up that animal's own key and map" {
  set_time_limit(120s)
  var game = Game {}
  autopilot.fly(edit game.app.dive, 1)
  _ = game.wait(tick)
  shows_streaks = each(false, true)
  var screen = game.press(if shows_streaks { "w" } else { "" })
  for row, entry in report.entries(game.app.dive) {
    animal = entry.animal()
    expect screen.lines()[2 + row].contains(entry.line(row))
    expect screen.contains("Currents round the {animal.species.title.lower_ascii()}")
    expect screen.contains("→ helped: {animal.track.toward.round()} cm toward jar")
    expect screen.contains("⇒ spoiled: {animal.track.away.round()} cm away")
    expect screen.contains("! darted {animal.track.darts.size} time")

    var map = Frame.new((47, 20))
    chart.draw(edit map, entry, shows_streaks)
    for index, drawn in map.text().lines() { expect screen.lines()[2 + index].contains("│{drawn}") }
    screen = game.press(down)
  }
}

test "an animal that only the forearm crept past has no map, and the report says why" {
  var game = Game.in_dive(empty_sea(Arm.new(0.0, 0.0, 0.0)))
  add_animal(edit game.app.dive, :moon_jelly, vec(-12.0, 1.0))
  _ = game.press("a")
  _ = game.wait(1s)
  expect game.press("pe").contains("The jar's mouth never came near this one.")
}

test "of an animal just behind the jar, the report says only that the mouth never came near" {
  var game = Game.in_dive(empty_sea())

  // There are 3.5 cm of water between its body and the jar's base.
  add_animal(edit game.app.dive, :moon_jelly, vec(-9.5, 0.0))
  _ = game.wait(1s)
  screen = game.press("pe")
  expect screen.contains("Currents round the moon jelly")
  expect screen.contains("The jar's mouth never came near this one.")
  expect screen.count("never came near") == 1
}

fn Game.has_streaks(edit self) -> Bool {
  has_key_line = @screen().contains("⠔ the water at its fastest")
  expect if has_key_line { @count_in(chart.eddy_ink) > 20 } else { @count_in(chart.eddy_ink) == 0 }
  has_key_line
}

test "the streaks are hidden until W shows them, for every map and later dives too" {
  var game = Game.at_report(300, typing: approach + [(290, "\r")])
  plain = game.screen()
  expect plain.contains("Currents round the glass squid") and plain.contains("W streaks")
  expect plain.count("@") == 2 and plain.contains("⇒") and not game.has_streaks()
  expect game.press("w") != plain and game.has_streaks()
  expect game.press("W") == plain

  expect game.press("w" + down.repeat(3)).contains("round the sea angel") and game.has_streaks()
  _ = game.press("r")
  game.skip_to(40, typing: [(0, "sss")])
  game.surface()
  expect game.press(down.repeat(3)).contains("round the sea angel") and game.has_streaks()
  _ = game.press("w")
  expect not game.has_streaks()
}

test "the arm's keys don't dismiss the list, but R and N start a fresh dive" {
  var game = Game {}
  _ = game.wait(2s)
  expect game.press("peasdfjk \r").contains("Site 1")
  (key, site) = each(("r", 1), ("n", 2))
  expect game.press(key).contains("4:00") and Int(game.app.site) == site
}

test "the site after the highest is site 0" {
  var game = Game { app: App.new(4294967295) }
  expect game.screen().contains("Press Enter to dive at site 4294967295, or Q to quit.")
  expect game.press("\rpenpe").lines()[0].trim()
    == "You surfaced early. Site 0: 0 specimens, 0 points."
}
