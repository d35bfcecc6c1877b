// The joints' keys, which the view listens for and the levers' gauges show.
import ./arm { Joint }

// The keys that turn a joint anticlockwise and clockwise.
pub table keys_of(joint: Joint) -> (Char, Char) {
  :shoulder => ('A', 'S')
  :elbow    => ('D', 'F')
  :wrist    => ('J', 'K')
}
