// README.md's example. Each key is tried at the start and the end of the second that it's given.
import ./harness { Game }

test "README.md's first catch works, however late in its second each key is pressed" {
  set_time_limit(120s)
  var game = Game.at_briefing()
  _ = game.press("\r")
  (shoulder_at, elbow_at) = each((0, 0), (0, 19), (19, 19))
  for (ticks, battery, key) in [
    (shoulder_at, "4:00", "s"),
    (elbow_at, "4:00", "d"),
    (each(140, 159), "3:53", "f"),
    (each(200, 219), "3:50", "d"),
  ] {
    game.skip_to(ticks)
    expect game.press(key).contains(" {battery} ")
  }

  // The battery shows 3:43 at the first of these, and the pilot may be two seconds slower still.
  game.skip_to(each(340, 380))
  expect game.notice_line() == "Wholly inside. Press Enter!"
  expect game.press("\r").contains("Glass squid sealed.")
  expect game.press("pe").contains("You surfaced early. Site 1: 1 specimen, 60 points.")
}
