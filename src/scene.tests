import ./creature { Species }
import ./dive { add_animal, add_animal_at, empty_sea, fill_with_silt }
import ./readback

// Here a character is 1 cm wide and 2 cm tall.
fn scene_of(dive: Dive) -> Frame {
  var frame = Frame.new((160, 40))
  draw(edit frame, dive, :true_color)
  frame
}

// Returns the middle of each character of this ink.
fn places_of(ink: Tint, dive: Dive) -> List<Vec> {
  readback.glyphs_in(ink, scene_of(dive))
    .map(glyph => vec(F64(glyph.column) + 0.5, 75.0 - 2.0 * F64(glyph.row)))
}

test "each animal is drawn at the place and the size that the lid judges it by" {
  var dive = empty_sea()
  for index, species in Species.all {
    add_animal(edit dive, species, vec(-50.0 + 25.0 * F64(index), 22.0))
  }

  for animal in dive.free {
    distances = places_of(sprite.ink_of(animal.species), dive)
      .map(place => (place - animal.position).length())
    expect distances.max() is some(reach) and reach.is_near(animal.species.radius, 1.2)
  }
}

test "the glass is drawn where the lid takes it to be" {
  dive = empty_sea(Arm.new(each(-40.0, 10.0), 70.0, each(-90.0, 45.0)))
  drawn = places_of(glass, dive).map(place => dive.arm.pose().jar.to_local(place))
  expect drawn.all(local => max((local.x - 9.5).abs() - 9.5, local.y.abs() - 8.5).abs() < 1.2)
  for corner in [vec(0.0, 8.5), vec(0.0, -8.5), vec(19.0, 8.5), vec(19.0, -8.5)] {
    expect drawn.any(local => (local - corner).length() < 1.2)
  }
}

// Returns the characters of this ink, in reading order.
fn text_in(ink: Tint, dive: Dive) -> Text {
  readback.glyphs_in(ink, scene_of(dive)).map(glyph => "{glyph.symbol}").join("")
}

test "silt that can't be seen through hides all of an animal, and none of the glass or the arm" {
  species = each(Species.all)
  var clear = empty_sea(), just_silt = empty_sea()
  add_animal(edit clear, species, vec(30.0, 0.0))
  var silty = copy clear
  fill_with_silt(edit silty)
  fill_with_silt(edit just_silt)
  expect field.all_cells().all(cell => silty.silt.murk_at(cell.middle()) == 1.0)

  expect not text_in(sprite.ink_of(species), clear).is_blank()
  expect scene_of(silty).runs() == scene_of(just_silt).runs()
  for ink in [glass, steel] {
    expect not text_in(ink, clear).is_blank()
    expect text_in(ink, silty) == text_in(ink, clear)
      and places_of(ink, silty) == places_of(ink, clear)
  }
}

test "the guide dots the path that the mouth will take in the next four seconds" {
  var dive = Dive.new(1)
  before = scene_of(dive).runs()
  dive.arm.push_lever(:shoulder, :clockwise)
  var later = copy dive, path = List<Vec>()
  for _ in 0..80 {
    later.tick()
    path.push(later.arm.pose().jar.mouth())
  }

  dots = places_of(guide, dive)
  expect dots.all(dot => path.any(point => (dot - point).length() < 1.2))
  for tick in 8..=80 by 8 {
    expect dots.any(dot => (dot - path[tick - 1]).length() < 1.2)
  }

  dive.arm.stop()
  expect scene_of(dive).runs() == before
}

// Returns the middle of the one character that's this symbol.
fn place_of(symbol: Char, frame: Frame) -> Vec {
  [found] = readback.glyphs(frame).filter(glyph => glyph.symbol == symbol)
    else panic("{symbol} isn't there just once")
  across = (vec(F64(found.column), F64(found.row)) + 0.5) / vec(F64(frame.columns), F64(frame.rows))
  vec(160.0 * across.x, 76.0 - 80.0 * across.y)
}

test "brackets hug the followed animal and no other, even in silt" {
  var dive = Dive.new(1), frame = Frame.new((160, 40))
  if each(false, true) { fill_with_silt(edit dive) }
  expect not scene_of(dive).text().contains("[")
  animal = dive.free[each(0..7)]
  draw(edit frame, dive, :true_color, animal.id)
  reach = vec(animal.species.radius + 1.0, 0.0)
  expect (place_of('[', frame) - (animal.position - reach)).length() < 1.2
  expect (place_of(']', frame) - (animal.position + reach)).length() < 1.2
}

test "both brackets show for an animal that's pressed into a corner of the sea" {
  var dive = empty_sea(), frame = Frame.new((80, 20))
  position = vec(each(1.5, 158.5), each(1.5, 74.5))
  add_animal_at(edit dive, :salp, position)
  draw(edit frame, dive, :true_color, dive.free[0].id)
  (opening, closing) = (place_of('[', frame), place_of(']', frame))
  expect position.x - 8.0 < opening.x < position.x < closing.x < position.x + 8.0
}

// Returns how far from the middle of the mouth each character of the lid is, toward one lip or the
// other. The lips themselves are left out.
fn lid_of(dive: Dive) -> List<F64> {
  places_of(glass, dive)
    .map(place => dive.arm.pose().jar.to_local(place))
    .filter(local => (local.x - jar.depth).abs() < 1.2 and local.y.abs() < 7.0)
    .map(local => local.y)
}

test "the lid is drawn right across the mouth as it shuts, and its leaves then slide evenly apart" {
  var dive = empty_sea(each(Arm.new(), Arm.new(10.0, 70.0, 45.0), Arm.new(50.0, -50.0, 0.0)))
  expect lid_of(dive).is_empty() and dive.shut_lid() == :missed
  for tick in 0..=30 {
    (lid, opening) = (lid_of(dive), 8.5 * F64(tick) / 30.0)
    expect lid.all(across => across.abs() > opening - 1.2)
    for step in -6..=6 {
      if F64(step.abs()) >= opening + 0.5 or tick == 0 {
        expect lid.any(across => (across - F64(step)).abs() < 1.2)
      }
    }

    dive.tick()
  }
}
