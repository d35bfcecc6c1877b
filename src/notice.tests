// These tests read the chosen notice as the pilot does, from the line that's drawn for it.
import random { Rng }
import extra/tui { Frame }
import ./arm { Arm, Joint }
import ./barriers
import ./dive { add_animal, add_animal_at, add_silt, cornering, empty_sea, stalking }
import ./gauges
import ./pilot { push_any_lever }
import ./sea { vec }

fn notice_in(app: App) -> Text {
  var frame = Frame.new((80, 1))
  gauges.draw_notice(edit frame, of(app))
  frame.text().trim()
}

fn notice_line(dive: Dive) -> Text { notice_in(App { site: 1, dive, stage: :diving }) }

test "the alarm gauge fills a twelfth at a time, up to the animal's own tolerance" {
  species = each(Species.all)
  var moods = Set<Text>()
  for notch in 1..=3 {
    var dive = stalking(species, notch)
    for _ in 0..60 {
      animal = dive.free[0]
      if dive.silt.is_cloudy(animal.position) { break }
      change = dive.flow_at(animal.position).change
      blocks = List.filled_by(12, at => if 12.0 * change > F64(at) * species.tolerance {
        "█"
      } else {
        "░"
      })

      drifting_mood = if 2.0 * change > species.tolerance { "uneasy" } else { "calm" }
      mood = if animal.motion is :drifting { drifting_mood } else { "darting" }
      expect notice_line(dive)
        == "Nearest: {species.title.pad_end(12)} alarm {blocks.join("")} {mood}"
      moods.add(mood)
      dive.tick()
    }
  }

  expect moods.size == 3
}

test "the gauge is for the animal nearest the mouth, unless silt hides that one" {
  var dive = empty_sea()
  add_animal(edit dive, :salp, vec(-8.0, 0.0))
  add_animal(edit dive, :sea_angel, vec(39.0, 0.0))
  add_animal(edit dive, :moon_jelly, vec(19.0, 24.0))
  for elsewhere in [vec(-8.0, 0.0), vec(19.0, 0.0)] { add_silt(edit dive, elsewhere) }
  expect notice_line(dive) == "Nearest: Sea angel    alarm ░░░░░░░░░░░░ calm"
  add_silt(edit dive, vec(39.0, 0.0))
  expect notice_line(dive) == "Nearest: something in the silt. Keep still, and it will settle."
}

// The pilot mostly bears down with the shoulder. Now and then a salp turns up in the jar, or silt
// hides every animal.
fn bear_down(edit app: App, edit rng: Rng) {
  if rng.chance(0.06) { app.dive.arm.push_lever(:shoulder, :clockwise) }
  if rng.chance(0.04) { push_any_lever(edit app.dive.arm, edit rng) }

  if rng.chance(0.03) { app.dive.arm.stop() }
  if rng.chance(0.01) { _ = app.dive.shut_lid() }
  if rng.chance(0.003) { add_animal(edit app.dive, :salp, vec(9.0, 0.0)) }
  if rng.chance(0.003) {
    for local in app.dive.free.map(animal => app.dive.arm.pose().jar.to_local(animal.position)) {
      add_silt(edit app.dive, local)
    }
  }
}

// An onlooker knows a squeeze by the arm's not going where it would have in an empty sea.
test "the line tells of a squeeze exactly while one is recent, behind only the lid's lines" {
  set_time_limit(120s)
  var met = Set<Text>()
  for seed in 0..10 {
    var app = App { site: 1, dive: cornering(Species.all[seed % 5]), stage: :diving }
    var rng = random.new(seed), stops = List<Int>()
    for now in 1..=400 {
      bear_down(edit app, edit rng)
      var unhindered = copy app.dive.arm
      had_levers = levers_held(unhindered)
      unhindered.tick()
      app.tick()
      if app.dive.arm.pose() != unhindered.pose() {
        if stops.any(then => now - then < 40) { met.add("a second stop") }
        if had_levers == 0 { met.add("a coasting arm") }
        stops.push(now)
      }

      line = notice_in(app)
      is_recent = stops.any(then => now - then < 40)
      if app.dive.lid_wait > 0 {
        expect line == "Missed: nothing was wholly inside." or line.ends_with(" sealed.")
        if is_recent {
          met.add(if line.ends_with(" sealed.") { "a catch" } else { "a miss" })
        }
      } else if app.dive.would_catch() {
        expect line == "Wholly inside. Press Enter!"
        if is_recent { met.add("the prompt") }
      } else if is_recent {
        expect line == "Arm stopped: the jar is squeezing an animal. Back away."
        if app.dive.free.all(animal => app.dive.silt.is_cloudy(animal.position)) { met.add("silt") }
      } else {
        expect line.starts_with("Nearest: ") or app.dive.free.is_empty() and line == ""
        if levers_held(unhindered) < had_levers { met.add("an end stop or the seabed") }
      }
    }
  }

  expect met == Set<Text>.of([
    "a second stop",
    "a coasting arm",
    "a catch",
    "a miss",
    "the prompt",
    "silt",
    "an end stop or the seabed",
  ])
}

fn levers_held(driven: Arm) -> Int { Joint.all.count(joint => driven.motor(joint).lever != 0) }

test "a jar that isn't moving hasn't been stopped, even with an animal pinned beneath it" {
  var dive = empty_sea(Arm.new(-90.0, 0.0, 0.0))
  at = dive.arm.pose().jar
  add_animal_at(edit dive, :salp, vec(at.middle().x, 1.6))
  expect barriers.is_pinned(dive.free[0], at, at)
  dive.tick()
  expect notice_line(dive).starts_with("Nearest: Salp")
}
