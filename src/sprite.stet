// What each species looks like. Every stroke stays within the animal's body, so one that looks
// wholly inside the jar is judged by the same circle that it's drawn in.
import ./creature { Creature, Species }
import ./picture { Picture, Tint, tint }
import ./sea { Vec, vec }

pub table ink_of(species: Species) -> Tint {
  :moon_jelly  => tint(225.0, 170.0, 255.0)
  :salp        => tint(130.0, 200.0, 255.0)
  :comb_jelly  => tint(120.0, 255.0, 215.0)
  :sea_angel   => tint(255.0, 165.0, 140.0)
  :glass_squid => tint(255.0, 130.0, 200.0)
}

type Stroke = List<Vec>

// `seconds` is the time, which the animal pulses to. It points the way that it darts.
pub fn draw(edit view: Picture, animal: Creature, seconds: F64) {
  (up, rate) = match animal.motion {
    :drifting => (vec(0.0, 1.0), 2.0)
    :darting(direction, _) => (direction, 14.0)
  }

  pulse = (seconds * rate + F64(Int(animal.species))).sin()
  turn = -up.perpendicular() * animal.species.radius
  for stroke in strokes(animal.species, pulse) {
    view.path(stroke.map(point => animal.position + point.rotate(turn)), ink_of(animal.species))
  }
}

// The strokes are in a circle of radius 1, head up. `pulse` swings between -1 and 1.
fn strokes(species: Species, pulse: F64) -> List<Stroke> {
  match species {
    :moon_jelly => {
      rim = 0.88 + 0.08 * pulse
      tentacles = [-0.5, 0.0, 0.5].map(x => tentacle(x, 0.14 * pulse))
      [arc(vec(0.0, 0.1), vec(rim, 0.8), 180.0) + [vec(rim, 0.1)]] + tentacles
    }
    :salp => {
      band = 0.2 * pulse
      [arc(vec(0.0, 0.0), vec(0.98, 0.55), 360.0), [vec(band, -0.5), vec(band, 0.5)]]
    }
    :comb_jelly => both_sides([
      vec(0.0, 0.95),
      vec(0.5, 0.6),
      vec(0.7, 0.0),
      vec(0.5 + 0.1 * pulse, -0.78),
      vec(0.0, -0.3),
    ]) + [[vec(0.0, 0.5), vec(0.0, 0.1)]]
    :sea_angel => both_sides([
      vec(0.2, 0.95),
      vec(0.0, 0.45),
      vec(0.82, 0.2 + 0.35 * pulse),
      vec(0.2, 0.0),
      vec(0.0, -0.98),
    ])
    :glass_squid => both_sides([
      vec(0.0, 0.98),
      vec(0.42, 0.35),
      vec(0.3, -0.2),
      vec(0.0, -0.3),
      vec(0.4 + 0.15 * pulse, -0.82),
    ]) + [[vec(0.0, -0.3), vec(0.0, -0.98)]]
  }
}

fn tentacle(x: F64, sway: F64) -> Stroke { [vec(x, 0.1), vec(x, -0.4), vec(x + sway, -0.76)] }

fn arc(center: Vec, radii: Vec, degrees: F64) -> Stroke {
  List.filled_by(13, step => center + sea.heading(degrees * F64(step) / 12.0) * radii)
}

fn both_sides(right: [Vec]) -> List<Stroke> {
  [copy right, right.map(point => vec(-point.x, point.y))]
}

test "no animal is drawn outside its body" {
  for stroke in strokes(each(Species.all), each(-1.0, 0.0, 1.0)) {
    expect stroke.all(point => point.length() <= 1.0)
  }
}
