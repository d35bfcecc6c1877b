import extra/tui { Frame }
import ./dive { add_animal, add_silt, empty_sea }
import ./creature { Species }
import ./gauges
import ./pilot { seal, with_jars }
import ./sea { vec }

fn lines(dive: Dive) -> List<Text> {
  listed = entries(dive)
  List.filled_by(listed.size, row => listed[row].line(row))
}

test "the list has each catch's time, points and silt, and then those that got away" {
  var dive = empty_sea()
  add_animal(edit dive, :moon_jelly, vec(-30.0, 20.0))
  for _ in 0..41 { dive.tick() }
  seal(edit dive, :glass_squid)
  for _ in 41..1220 { dive.tick() }
  add_silt(edit dive, vec(9.0, 0.0))
  seal(edit dive, :moon_jelly)
  for _ in 0..40 { dive.tick() }
  dive.surface()

  expect headline(7, dive) == "You surfaced early. Site 7: 2 specimens, 65 points."
  expect lines(dive)
    == ["1 Glass squid 0:02 60 clear", "2 Moon jelly  1:01  5 silty", "- Moon jelly  not caught"]
}

test "five catches are listed in order, under a headline that says the jars are full" {
  catches = [Species.sea_angel, :moon_jelly, :glass_squid, :salp, :comb_jelly]
  dive = with_jars(empty_sea(), catches, ticks_each: 40).dive
  expect headline(1, dive) == "Every jar is full! Site 1: 5 specimens, 160 points."
  expect lines(dive) == [
    "1 Sea angel   0:00 40 clear",
    "2 Moon jelly  0:02 10 clear",
    "3 Glass squid 0:04 60 clear",
    "4 Salp        0:06 20 clear",
    "5 Comb jelly  0:08 30 clear",
  ]
}

// Returns the battery's line and the list's, for a salp that's caught at once.
fn catch_now(dive: Dive) -> (Text, Text) {
  var trial = copy dive, frame = Frame.new((80, 1))
  gauges.draw_supplies(edit frame, trial)
  seal(edit trial, :salp)
  (frame.text(), lines(trial)[0])
}

test "a catch's time is rounded down, and the battery's up" {
  set_time_limit(120s)
  var dive = empty_sea()
  for (ticks, listed, left) in [
    (281, "0:14", "3:46"),
    (300, "0:15", "3:45"),
    (4799, "3:59", "0:01"),
  ] {
    while dive.ticks < ticks { dive.tick() }
    (battery, line) = catch_now(dive)
    expect battery.contains(" {left} ") and line == "1 Salp        {listed} 20 clear"
  }
}

// Reads the clock in a line, as a number of seconds.
fn seconds_in(line: Str) -> Int {
  colon = line.find(':') else panic("the line has a clock")
  minutes = line[colon - 1..colon].to_int() else panic("a clock has minutes")
  60 * minutes + (line[colon + 1..colon + 3].to_int() else panic("a clock has seconds"))
}

test "in every tick of a dive, a catch's listed time and the battery's add up to four minutes" {
  set_time_limit(120s)
  var dive = empty_sea()
  while dive.ending() is none {
    (battery, line) = catch_now(dive)
    expect seconds_in(line) + seconds_in(battery) == 240
    dive.tick()
  }

  expect dive.ticks == 4800
}
