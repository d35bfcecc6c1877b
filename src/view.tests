// The tests of each subject are in view/, and view/harness.tests has the Game that they all drive.
import ./view/harness { Game, down, end_key }

test "no keys or terminal size can break a screen" (keys: List<u8>, wider: u8, taller: u8) {
  var game = Game.at_briefing()
  game.session.resize((78 + Int(wider % 64), 22 + Int(taller % 32)))
  choices = ["a", "s", "d", "f", "j", "k", " ", "\r", "p", "e", "r", "n", "w", "b", down, end_key]
  for key in keys.first_items(12) {
    expect not game.press(choices[key % choices.size]).is_blank()
    game.session.advance(tick)
  }
}
