// Shutting the lid: the prompt before it, and the news and the picture after it.
import ../creature { Species }
import ../dive { add_animal, add_silt, empty_sea }
import ../picture { Tint }
import ../pilot { squid_catch, with_jars }
import ../readback
import ../readback
import ../sea { vec }
import ../sprite
import ./harness { Game, green_glass, is_gauge, tick }

const prompt = "Wholly inside. Press Enter!"

test "the prompt shows, and the glass is green, exactly when Enter catches" {
  (earlier_catches, is_lid_open) = (each(0, 4), each(true, false))
  var game = Game { app: with_jars(empty_sea(), List.filled(earlier_catches, Species.salp)) }

  if not is_lid_open { _ = game.press("\r") }

  // At 14 cm from the base, a salp is inside and a moon jelly sticks out.
  (species, is_inside) = each((Species.salp, true), (Species.moon_jelly, false))
  add_animal(edit game.app.dive, species, vec(14.0, 0.0))
  if each(false, true) { add_silt(edit game.app.dive, vec(14.0, 0.0)) }

  catches = is_inside and is_lid_open
  expect game.screen().contains(prompt) == catches
  expect (game.count_in(green_glass) > 0) == catches
  expect game.press("\r").count("[*]") == earlier_catches + if catches { 1 } else { 0 }
  expect not game.screen().contains(prompt)
}

test "a pause hides the prompt, since Enter does nothing then" {
  var game = Game.in_dive(empty_sea())
  add_animal(edit game.app.dive, :salp, vec(9.0, 0.0))
  expect game.screen().contains(prompt)
  expect not game.press("p\r").contains(prompt) and game.app.dive.specimens.is_empty()
  expect game.press("p").contains(prompt)
}

test "the keys alone can catch the glass squid, and it's on the list" {
  set_time_limit(120s)
  var game = Game {}
  for (keys, time) in [("sd", 7s), ("f", 2500ms), ("d", 4s)] {
    _ = game.press(keys)
    _ = game.wait(time)
  }

  for _ in 0..40 {
    if game.wait(tick).contains("Wholly inside") { break }
  }

  screen = game.press("\r")
  expect screen.contains("Glass squid sealed.") and screen.contains("[*][ ][ ][ ][ ]    Score 60")
  expect game.press("pe").contains("1 Glass squid 0:14 60 clear")
}

test "shutting the lid on nothing says so, and leaves the jars empty" {
  var game = Game {}
  screen = game.press("\r")
  expect screen.contains("Missed") and screen.contains("[ ][ ][ ][ ][ ]")
  expect game.wait(2s).contains("Nearest")
}

test "a second Enter doesn't turn the news of a catch into a miss, but a later miss is one" {
  var game = Game.in_dive(empty_sea())
  add_animal(edit game.app.dive, :salp, vec(9.0, 0.0))
  expect game.press("\r\r").contains("Salp sealed.")
  _ = game.wait(1500ms)
  expect game.press("\r").contains("Missed")
}

test "the lid takes a second and a half to open, and Enter does nothing until then" {
  var game = Game {}
  expect game.press("\r").contains("Missed")
  _ = game.wait(tick * 29)

  // If this Enter shut the lid, the news would last past the next tick.
  expect game.press("\r").contains("Missed")
  _ = game.wait(tick)
  expect is_gauge(game.notice_line()) and game.app.dive.ticks == 30
  expect game.press("\r").contains("Missed")
}

test "after a miss, the lid is drawn across the mouth, then open in the middle, then not at all" {
  var game = Game {}
  _ = game.press("\r")

  // The mouth faces right, and runs down column 48 between the lips in rows 8 and 13.
  for (ticks, rows) in [(0, [9, 10, 11, 12]), (15, [9, 12]), (30, List<Int>())] {
    game.skip_to(ticks)
    lid = game.drawn_in(:true_color).filter(drawn => {
      drawn.style.color == :rgb(205, 235, 245) and drawn.column == 48 and 8 < drawn.row < 13
    })

    expect lid.map(drawn => drawn.row) == rows
  }
}

test "ending the dive while a jar is being stowed keeps every specimen" {
  var game = Game.in_dive(empty_sea())
  for _ in 0..2 {
    _ = game.wait(1500ms)
    add_animal(edit game.app.dive, :salp, vec(9.0, 0.0))
    expect game.press("\r").contains("Salp sealed.")
  }

  expect game.press("pe").contains("You surfaced early. Site 1: 2 specimens, 40 points.")
}

// The first and last column and row of something that's drawn.
data Span { columns: (Int, Int), rows: (Int, Int) }

// Returns what this ink spans in the scene, or none if it isn't there.
fn Game.span_of(edit self, ink: Tint) -> Span? {
  drawn = readback.glyphs_in(ink, @frame()).filter(glyph => 1 <= glyph.row <= 20)
  (columns, rows) = (drawn.map(glyph => glyph.column), drawn.map(glyph => glyph.row))
  Span { columns: (try columns.min(), try columns.max()), rows: (try rows.min(), try rows.max()) }
}

test "a sealed jar glides to the hull in green with its animal, and is then gone" {
  var game = Game {}
  squid_ink = sprite.ink_of(:glass_squid)
  game.skip_to(290, typing: squid_catch)
  for (ticks, glass) in [
    (290, Span { columns: (51, 62), rows: (4, 9) }),
    (305, Span { columns: (47, 58), rows: (7, 12) }),
    (319, Span { columns: (35, 46), rows: (13, 18) }),
  ] {
    game.skip_to(ticks)
    expect game.span_of(green_glass) == glass
    squid = game.span_of(squid_ink) else panic("the squid is drawn")
    expect glass.columns.0 <= squid.columns.0 and squid.columns.1 <= glass.columns.1
    expect glass.rows.0 <= squid.rows.0 and squid.rows.1 <= glass.rows.1
  }

  game.skip_to(320)
  expect game.span_of(green_glass) is none and game.span_of(squid_ink) is none
}

test "a miss as soon as a catch is stowed is told as a miss, whether or not that was put back" {
  missed = "Missed: nothing was wholly inside."
  var game = Game {}
  game.skip_to(319, typing: squid_catch)
  expect game.notice_line() == "Glass squid sealed."
  game.skip_to(320)
  if each(false, true) {
    expect game.press("\r").lines()[0].ends_with("Score 60") and game.notice_line() == missed
    return
  }

  expect game.press("b\r").lines()[0].ends_with("Score 0") and game.notice_line() == missed
  game.skip_to(349)
  expect game.notice_line() == missed
  game.skip_to(350)
  expect game.notice_line().starts_with("Nearest: Glass squid  alarm ")
}
