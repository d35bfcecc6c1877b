// The view from the dive's camera.
import colors { ColorSupport }
import extra/tui { Frame }
import ./arm { Arm, Pose }
import ./creature { Creature, Id }
import ./dive { Dive, lid_ticks }
import ./field
import ./jar { Jar }
import ./picture { Picture, Tint, tint }
import ./sea { Vec, vec }
import ./sprite

const seabed_depth = 4.0

const black = tint(0.0, 0.0, 0.0)
const abyss = tint(2.0, 6.0, 16.0)
const lamplight = tint(10.0, 44.0, 66.0)
const still_snow = tint(46.0, 78.0, 104.0)
const racing_snow = tint(120.0, 190.0, 235.0)
const mud = tint(44.0, 36.0, 28.0)
const cloud = tint(66.0, 58.0, 46.0)
const sand = tint(120.0, 102.0, 76.0)
const hull = tint(150.0, 124.0, 52.0)
const steel = tint(244.0, 190.0, 70.0)
const glass = tint(205.0, 235.0, 245.0)
const ready_glass = tint(110.0, 255.0, 120.0)
const guide = tint(84.0, 150.0, 150.0)
const brackets = tint(255.0, 255.0, 255.0)

// The guide shows this many seconds of where the levers will take the jar's mouth.
const guide_seconds = 4

// `followed` is the animal that a replay marks.
pub fn draw(edit frame: Frame, dive: Dive, palette: ColorSupport, followed: Id? = none) {
  var view =
    Picture.new(frame.columns, frame.rows, vec(0.0, -seabed_depth), vec(sea.width, sea.height))
  draw_snow(edit view, dive)
  draw_seabed(edit view)
  draw_submersible(edit view)
  draw_guide(edit view, dive.arm)
  view.recede()
  for animal in dive.free {
    sprite.draw(edit view, animal, F64(dive.ticks) * sea.tick_seconds)
  }

  // The pilot always knows where the arm is, so silt doesn't hide that.
  view.veil(sand, point => murk_at(dive, point))
  draw_arm(edit view, dive.arm.pose())
  draw_held_jar(edit view, dive)
  draw_stowing(edit view, dive)
  if dive.free.first_where(animal => animal.id == followed) is some(marked) {
    view.bracket(marked.position, marked.species.radius, brackets)
  }

  // Sixteen colors have no dark shades, so the water would come out as the guide's own cyan.
  view.paint(edit frame, point => {
    if palette is :ansi16 { black } else { backdrop(point).mix(cloud, murk_at(dive, point)) }
  })
}

// A wide or tall terminal shows a margin round the sea, where there's no silt.
fn murk_at(dive: Dive, point: Vec) -> F64 {
  if 0.0 <= point.x <= sea.width and 0.0 <= point.y <= sea.height {
    dive.silt.murk_at(point)
  } else {
    0.0
  }
}

fn backdrop(point: Vec) -> Tint {
  if point.y < 0.0 { return mud }
  lamplight.mix(abyss, min((point - arm.shoulder_mount).length() / 90.0, 1.0))
}

// A speck is drawn as a streak, which is longer and brighter where the water is faster.
fn draw_snow(edit view: Picture, dive: Dive) {
  for speck in dive.snow.specks {
    velocity = dive.water.velocity(field.cell_at(speck))
    ink = still_snow.mix(racing_snow, min(velocity.length() / 8.0, 1.0))
    if velocity.length() < 1.5 {
      view.dot(speck, ink)
    } else {
      view.line(speck - velocity * 0.5, speck, ink)
    }
  }
}

// The bed runs on past the sea's edges, to fill a wide terminal.
fn draw_seabed(edit view: Picture) {
  for step in -160..320 {
    x = F64(step) + 0.5
    view.dot(vec(x, -1.4 + (x * 0.31).sin() * 0.7 + (x * 0.83).sin() * 0.5), sand)
  }
}

// The arm is on the near side of the hull, so it and the animals pass in front of that.
fn draw_submersible(edit view: Picture) {
  middle = vec(arm.shoulder_mount.x, 7.0)
  outline = List.filled_by(37, step => {
    around = sea.heading(F64(step) * 10.0)
    middle + vec(17.0 * around.x, 5.0 * around.y.abs().sqrt().copysign(around.y))
  })

  view.path(outline, hull)
  for x in [-8.0, 0.0, 8.0] { view.circle(middle + vec(x, 0.0), 1.6, hull) }
  view.path(
    [vec(-17.0, 0.0), vec(-23.0, 4.0), vec(-23.0, -4.0), vec(-17.0, 0.0)].map(
      corner => middle + corner
    ),
    hull,
  )
  for x in [-9.0, 9.0] {
    view.line(middle + vec(x, -5.0), middle + vec(x * 1.3, -6.5), hull)
  }
}

fn draw_guide(edit view: Picture, arm: Arm) {
  var future = copy arm
  for tick in 1..=guide_seconds * sea.ticks_per_second {
    future.tick()
    if tick % 8 == 0 { view.dot(future.pose().jar.mouth(), guide) }
  }
}

fn draw_arm(edit view: Picture, pose: Pose) {
  draw_link(edit view, arm.shoulder_mount, pose.elbow, 1.3)
  draw_link(edit view, pose.elbow, pose.jar.base, 0.6)
  view.circle(arm.shoulder_mount, 2.4, steel)
  view.circle(pose.elbow, 2.2, steel)
}

fn draw_link(edit view: Picture, from: Vec, to: Vec, half_width: F64) {
  side = (to - from).normalize_or_zero().perpendicular() * half_width
  view.line(from + side, to + side, steel)
  view.line(from - side, to - side, steel)
}

// The glass lights up while the lid would catch something.
fn draw_held_jar(edit view: Picture, dive: Dive) {
  ink = if dive.would_catch() { ready_glass } else { glass }
  draw_jar(edit view, dive.arm.pose().jar, F64(dive.lid_wait) / F64(lid_ticks), ink)
}

// The lid is two leaves that slide in from the lips. `shut` goes from 0 to 1 as they meet.
fn draw_jar(edit view: Picture, at: Jar, shut: F64, ink: Tint) {
  corners = at.corners()
  view.path(corners, ink)
  for lip in [corners[0], corners[3]] { view.line(lip, lip.mix(at.mouth(), shut), ink) }
}

// A jar that was just sealed glides to the hull while the next one's lid opens.
fn draw_stowing(edit view: Picture, dive: Dive) {
  sealed = dive.stowing() else return
  progress = F64(lid_ticks - dive.lid_wait) / F64(lid_ticks)
  shift = (arm.shoulder_mount - sealed.jar.middle()) * progress * progress
  draw_jar(edit view, Jar { ..sealed.jar, base: sealed.jar.base + shift }, 1.0, ready_glass)
  sprite.draw(
    edit view,
    Creature { ..sealed.animal, position: sealed.animal.position + shift },
    0.0,
  )
}
