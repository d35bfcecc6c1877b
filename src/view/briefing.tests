// The screen before the first dive.
import ../creature { Species }
import ./harness { Game }

test "the briefing names each species and costs no battery" {
  var game = Game.at_briefing()
  screen = game.wait(2s)
  expect Species.all.all(species => screen.contains(species.title))
  expect screen.contains("until it's") and screen.contains("twice to sweep and three")
  expect game.press("\r").contains("4:00")
}

test "the briefing and the dive's bottom line give B, and all of each fits" {
  var game = Game.at_briefing()
  expect game.screen().lines()[21]
    == "  Space  stop the arm   Enter  shut the lid   B  put last catch back   P  pause"
  expect game.press("b\r").lines()[23]
    == " Tap again for faster   Space stops   Enter shuts lid   B puts back   P pauses"
}

test "each portrait is captioned with its species, its temperament and its points" {
  var game = Game.at_briefing()
  rows = game.screen().lines()[13..16].map(line => copy line.pad_end(80))
  captions = List.filled_by(5, index => {
    rows.map(row => copy row[2 + 15 * index..17 + 15 * index].trim()).join(", ")
  })

  expect captions == [
    "Moon jelly, placid, 10 points",
    "Salp, easygoing, 20 points",
    "Comb jelly, wary, 30 points",
    "Sea angel, shy, 40 points",
    "Glass squid, skittish, 60 points",
  ]
}
