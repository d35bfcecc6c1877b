import ./app { App }
import ./creature { Species }
import ./dive { add_animal, add_silt, empty_sea, stalking }
import ./sea { vec }

fn notice_line(dive: Dive) -> Text {
  var frame = Frame.new((80, 1))
  draw_notice(edit frame, notice.of(App { site: 1, dive, stage: :diving }))
  frame.text().trim()
}

test "the alarm gauge fills a twelfth at a time, up to the animal's own tolerance" {
  species = each(Species.all)
  var moods = Set<Text>()
  for notch in 1..=3 {
    var dive = stalking(species, notch)
    for _ in 0..60 {
      animal = dive.free[0]
      if dive.silt.is_cloudy(animal.position) { break }
      change = dive.flow_at(animal.position).change
      blocks = List.filled_by(12, at => if 12.0 * change > F64(at) * species.tolerance {
        "█"
      } else {
        "░"
      })

      drifting_mood = if 2.0 * change > species.tolerance { "uneasy" } else { "calm" }
      mood = if animal.motion is :drifting { drifting_mood } else { "darting" }
      expect notice_line(dive)
        == "Nearest: {species.title.pad_end(12)} alarm {blocks.join("")} {mood}"
      moods.add(mood)
      dive.tick()
    }
  }

  expect moods.size == 3
}

test "the gauge is for the animal nearest the mouth, unless silt hides that one" {
  var dive = empty_sea()
  add_animal(edit dive, :salp, vec(-8.0, 0.0))
  add_animal(edit dive, :sea_angel, vec(39.0, 0.0))
  add_animal(edit dive, :moon_jelly, vec(19.0, 24.0))
  for elsewhere in [vec(-8.0, 0.0), vec(19.0, 0.0)] { add_silt(edit dive, elsewhere) }
  expect notice_line(dive) == "Nearest: Sea angel    alarm ░░░░░░░░░░░░ calm"
  add_silt(edit dive, vec(39.0, 0.0))
  expect notice_line(dive) == "Nearest: something in the silt. Keep still, and it will settle."
}

test "the battery's bar empties as its clock runs down" {
  var dive = empty_sea(), frame = Frame.new((80, 1))
  for _ in 0..60 * sea.ticks_per_second { dive.tick() }
  draw_supplies(edit frame, dive)
  expect frame.text().trim()
    == "Battery ███████████████░░░░░ 3:00    Jars [ ][ ][ ][ ][ ]    Score 0"
}
