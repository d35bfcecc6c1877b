// Line drawings of the sea, in Braille characters. Each character has two by four dots, which come
// out about square. Everything is drawn in dots, so a picture still reads without color.
import math { tau }
import random
import vectors { Vec3 }
import extra/tui { Color, Frame, Style }
import ./sea { Vec, vec }

// Red, green and blue, each from 0 to 255.
pub type Tint = Vec3<F64>

pub fn tint(red: F64, green: F64, blue: F64) -> Tint { vectors.vec3(red, green, blue) }

pub fn color_of(shade: Tint) -> Color {
  channel = shade.map(level => level.round())
  :rgb(
    u8(channel.x.to_int_clamped(0, 255)),
    u8(channel.y.to_int_clamped(0, 255)),
    u8(channel.z.to_int_clamped(0, 255)),
  )
}

// A character has one color, so it takes that of the last thing drawn in it.
// That also sweeps away its `grains`, which are the dots of the background.
data Cell { dots: u8 = 0, grains: u8 = 0, symbol: Char? = none, ink: Tint = tint(0.0, 0.0, 0.0) }

// `scale` is in dots to a centimeter, and `top_left` is a point in the sea.
pub type Picture { columns: Size, rows: Size, scale: F64, top_left: Vec, cells: List<Cell> }

const braille_blank = 0x2800
const braille_bits: [[u8; 2]; 4] = [[0x01, 0x08], [0x02, 0x10], [0x04, 0x20], [0x40, 0x80]]

// Returns the largest picture that shows all of the box between two corners, with that box in its
// middle.
pub fn Picture.new(columns: Size, rows: Size, low: Vec, high: Vec) -> Picture {
  dots = vec(F64(columns * 2), F64(rows * 4))
  scale = min(dots.x / (high.x - low.x), dots.y / (high.y - low.y))
  top_left = (low + high) / 2 + vec(-dots.x, dots.y) / (2 * scale)
  Picture { columns, rows, scale, top_left, cells: List.filled(columns * rows, Cell {}) }
}

// Returns the cell that shows a point, and its dot's bit, or none if it's out of the picture.
fn Picture.locate(self, point: Vec) -> (Int, u8)? {
  x = try ((point.x - @top_left.x) * @scale).floor().to_int()
  y = try ((@top_left.y - point.y) * @scale).floor().to_int()
  if not (0 <= x < @columns * 2 and 0 <= y < @rows * 4) { return none }
  (y / 4 * @columns + x / 2, braille_bits[y % 4][x % 2])
}

pub fn Picture.dot(edit self, point: Vec, ink: Tint) {
  (index, bit) = @locate(point) else return
  @cells[index] = Cell { dots: @cells[index].dots | bit, ink }
}

// Puts a whole character at a point, in place of the dots there.
pub fn Picture.mark(edit self, point: Vec, symbol: Char, ink: Tint) {
  (index, _) = @locate(point) else return
  @cells[index] = Cell { symbol, ink }
}

// Puts a bracket in the character on each side of a circle. One that would be out of the picture
// goes at its edge instead.
pub fn Picture.bracket(edit self, center: Vec, radius: F64, ink: Tint) {
  character = 2.0 / @scale
  (first, last) = (@middle_of(0).x, @middle_of(@columns - 1).x)
  @mark(vec(max(center.x - radius - character, first), center.y), '[', ink)
  @mark(vec(min(center.x + radius + character, last), center.y), ']', ink)
}

pub fn Picture.line(edit self, from: Vec, to: Vec, ink: Tint) {
  steps = ((to - from).max_abs_component() * @scale).ceil().to_int_clamped(low: 1)
  for step in 0..=steps { @dot(from.mix(to, F64(step) / F64(steps)), ink) }
}

pub fn Picture.path(edit self, points: [Vec], ink: Tint) {
  for index in 1..points.size { @line(points[index - 1], points[index], ink) }
}

pub fn Picture.circle(edit self, center: Vec, radius: F64, ink: Tint) {
  steps = (tau * radius * @scale).ceil().to_int_clamped(low: 1)
  for step in 0..steps {
    @dot(center + sea.heading(360.0 * F64(step) / F64(steps)) * radius, ink)
  }
}

fn Picture.middle_of(self, index: Int) -> Vec {
  @top_left + vec(F64(index % @columns * 2 + 1), -F64(index / @columns * 4 + 2)) / @scale
}

// Makes all that's been drawn so far the background, which gives way to whatever comes next
// instead of taking on its color.
pub fn Picture.recede(edit self) {
  for edit cell in @cells { (cell.dots, cell.grains) = (0, cell.grains | cell.dots) }
}

// Fades what's been drawn so far into a stipple. `density` is from 0 to 1 at each point of the sea.
pub fn Picture.veil(edit self, ink: Tint, density: fn(Vec) -> F64) {
  for index in 0..@cells.size {
    thickness = density(@middle_of(index))
    if thickness < 0.1 { continue }

    // Each cell scatters its dots in its own fixed way, so that a cloud doesn't flicker.
    var scatter = random.new(index), hidden: u8 = 0, grains: u8 = 0
    for bit in 0..8 {
      if scatter.chance(thickness * thickness) { hidden |= u8(1 << bit) }
      if scatter.chance(thickness * 0.3) { grains |= u8(1 << bit) }
    }

    edit cell = @cells[index]
    cell.dots &= ~hidden
    cell.grains &= ~hidden
    cell.ink = if (cell.dots | cell.grains) == 0 { ink } else { cell.ink.mix(ink, thickness) }
    cell.grains |= grains
  }
}

// `backdrop` gives the color behind each point of the sea.
pub fn Picture.paint(self, edit frame: Frame, backdrop: fn(Vec) -> Tint) {
  for index, cell in @cells {
    style = Style { color: color_of(cell.ink), background: color_of(backdrop(@middle_of(index))) }
    frame.put(index % @columns, index / @columns, "{cell.glyph()}", style)
  }
}

fn Cell.glyph(self) -> Char {
  if @symbol is some(symbol) { return symbol }
  pattern = @dots | @grains
  if pattern == 0 { return ' ' }
  Char.of(u32(braille_blank + Int(pattern))) else panic("every Braille pattern is a character")
}
