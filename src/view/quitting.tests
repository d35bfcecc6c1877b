// When Q quits from the report, and when it's taken for a late try at pausing.
import random
import ../creature { Species }
import ../dive { Dive, Ending }
import ../pilot { seal, with_jars }
import ./harness { Game, dive_keys, down, tick }

// Returns the game in the last tick before a dive ends by itself.
fn about_to_end(ending: Ending) -> Game {
  var game = Game {}
  if ending is :battery_flat {
    game.skip_to(dive.battery_ticks - 1)
  } else {
    game.app = with_jars(Dive.new(1), Species.all[..4])
    seal(edit game.app.dive, :glass_squid)
    game.skip_to(149)
  }

  game
}

fn Game.quits_at_q(edit self) -> Bool {
  _ = @press("q")
  @session.has_quit()
}

test "when a dive ends by itself, Q does nothing for two seconds, and isn't held over" {
  set_time_limit(120s)
  var game = about_to_end(each(Ending.battery_flat, Ending.jars_full))
  expect not game.screen().contains("Specimens") and game.wait(tick).contains("Specimens")
  first = game.wait(200ms)
  expect not game.quits_at_q() and game.screen() == first
  second = game.press(down)
  expect game.app.selected == 1
  _ = game.wait(1600ms)
  expect not game.quits_at_q()
  expect game.wait(1200ms) == second and not game.session.has_quit()
  expect game.quits_at_q()
}

test "after E, Q quits at once" {
  var game = Game.at_report(20)
  _ = game.wait(each(0s, 200ms))
  expect game.quits_at_q()
}

test "no key that was meant for the dive loses its report, in the two seconds after it ends" {
  set_time_limit(120s)
  var game = about_to_end(:jars_full)
  shown = game.wait(tick)
  for _ in 0..40 {
    for key in dive_keys {
      expect game.press(key) == shown and not game.session.has_quit()
    }

    game.session.advance(tick)
    _ = game.screen()
  }

  expect game.quits_at_q()
}

// Q also closes a replay, and E ends a dive that R has begun.
test "whatever else is pressed, Q quits a report just when it's two seconds old or came by E" {
  set_time_limit(120s)
  ended = about_to_end(:jars_full).app
  for seed in 0..24 {
    var game = Game { app: ended }, rng = random.new(seed), left_to_wait = 2s
    _ = game.wait(tick)
    while not game.session.has_quit() {
      pause = tick * rng.below(12)
      _ = game.wait(pause)
      left_to_wait -= pause
      keys = if rng.chance(0.05) { "r" } else { ["q", "q", "v", "w", " ", down][rng.below(6)] }
      is_report = game.app.stage is :report
      _ = game.press(keys)
      expect game.session.has_quit() == (keys == "q" and is_report and left_to_wait <= 0s)
      if game.app.stage is :diving {
        _ = game.press("pe")
        left_to_wait = 0s
      }
    }
  }
}

test "Q quits within the two seconds if the terminal is too small, as that screen says" {
  var game = about_to_end(:jars_full)
  expect game.wait(tick).contains("Every jar is full!")
  _ = game.wait(200ms)
  game.session.resize((79, 24))
  expect game.screen().contains("press Q to quit") and game.quits_at_q()
}
