// That everything can be seen with 16 colors, 256 and full color.
import colors { ColorSupport }
import extra/tui
import ../app { App }
import ../dive
import ../onlooker
import ../picture
import ../pilot { approach }
import ../readback { Glyph }
import ../report
import ../sea { vec }
import ./harness { Game, green_glass, guide_ink, left, right }

// The terminal's usual text color and its usual background are two colors.
fn Glyph.is_visible(self) -> Bool { @style.color != @style.background or @style.color is :usual }

test "with 16 colors, all of the guide can be seen" {
  var game = Game.at_report(120, typing: [(0, "sd")])
  (frame, size) = each((0, 4), (100, 6))
  expect game.frame_after("v" + left.repeat(6) + right.repeat(frame / 20)) == frame
  guide = game.drawn_in(:true_color)
    .filter(drawn => drawn.style.color == picture.color_of(guide_ink))
    .map(drawn => drawn.spot())
  expect guide.size == size
  expect game.drawn_in(:ansi16).count(drawn => guide.has(drawn.spot()) and drawn.is_visible())
    == size
}

fn Game.expect_all_visible(edit self) {
  for palette in [ColorSupport.ansi16, :ansi256, :true_color] {
    drawn = @drawn_in(palette)
    expect drawn.size > 100 and drawn.filter(character => not character.is_visible()) == []
  }
}

test "with any palette, nothing on any screen of a random dive has its background's color" {
  set_time_limit(120s)
  var game = Game.at_briefing()
  game.session.resize(each((80, 24), (131, 37)))
  game.expect_all_visible()

  // Each of these dives has a rush, and so some silt.
  onlooker.Witnessed { app, frames } = onlooker.random_dive(each(0..3), 200, puts_back: true)
  for index in 0..frames.size by 25 {
    game.app = App { site: app.site, dive: frames[index], stage: :diving }
    game.expect_all_visible()
  }

  _ = game.press("p")
  game.expect_all_visible()

  // This goes through each animal's map, with its streaks, and its replay.
  game.app = App { ..app, shows_streaks: true }
  for _ in report.entries(app.dive) {
    game.expect_all_visible()
    expect game.press("v").contains("Replay:")
    game.expect_all_visible()
    _ = game.press("\tv")
  }
}

test "with any palette, nothing has its background's color in silt of any thickness" {
  set_time_limit(120s)
  var game = Game {}
  _ = game.press("sss")
  game.skip_to(40)
  game.expect_all_visible()
  _ = game.press(" a")
  dive.fill_with_silt(edit game.app.dive)
  while game.app.dive.silt.murk_at(vec(80.0, 38.0)) > 0.05 {
    game.expect_all_visible()
    game.skip_to(game.app.dive.ticks + 10)
  }
}

test "with any palette, the glass turns green when an animal is wholly inside" {
  palette = each(ColorSupport.ansi16, ColorSupport.ansi256, ColorSupport.true_color)
  var game = Game {}
  game.skip_to(281, typing: approach)
  glass = game.drawn_in(:true_color)
    .filter(drawn => drawn.style.color == picture.color_of(green_glass))
    .map(drawn => drawn.spot())
  green: tui.Color = match palette {
    :ansi16 => :numbered(10)
    :ansi256 => :numbered(84)
    else => :rgb(110, 255, 120)
  }

  shown = game.drawn_in(palette).filter(drawn => drawn.style.color == green and drawn.is_visible())
  expect glass.size > 10 and glass.all(place => shown.any(drawn => drawn.spot() == place))
}
