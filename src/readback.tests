// Reads a frame back a character at a time, for the tests of what's drawn.
import extra/tui { Frame, Style }
import ./picture { Tint }

// Columns and rows count from 0, at the frame's top left.
pub data Glyph { column: Int, row: Int, symbol: Char, style: Style }

// Returns every character in reading order, spaces included.
pub fn glyphs(frame: Frame) -> List<Glyph> {
  var found = List<Glyph>()
  for row, runs in frame.runs() {
    var column = 0
    for run in runs {
      for symbol in run.text.chars {
        found.push(Glyph { column, row, symbol, style: run.style })
        column += 1
      }
    }
  }

  found
}

pub fn glyphs_in(ink: Tint, frame: Frame) -> List<Glyph> {
  color = picture.color_of(ink)
  glyphs(frame).filter(glyph => glyph.style.color == color)
}

pub fn Glyph.spot(self) -> (Int, Int) { (@column, @row) }
