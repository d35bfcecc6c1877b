// Whether the terminal is keeping up. term_ui holds its timers up for a slow one, but only for half
// a second, so the game has to watch for itself.
import screen_io { ScreenIo }

// Counts the frames that the terminal hasn't finished taking.
pub shared port Backlog = Frames { add, remove, is_empty }

default Backlog = Frames {}

type Frames { count: Size = 0 }

fn Frames.add(edit self) { @count += 1 }

fn Frames.remove(edit self) { @count -= 1 }

fn Frames.is_empty(self) -> Bool { @count == 0 }

// Wraps the real screen, and keeps each frame in the backlog while it's being written.
pub data CountingScreen {}

pub CountingScreen is ScreenIo {
  forward size, palette, is_full_screen, hold, release, write, read, wait_for_resize, suspend

  fn draw(self, text: Str) -> ScreenIo.draw {
    Backlog.add()
    drawn = ScreenIo.draw(text)
    Backlog.remove()
    drawn
  }
}
