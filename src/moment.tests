import ./app { App }
import ./arm { Turn }
import ./dive { add_animal, empty_sea }
import ./gauges
import ./report
import ./sea { vec }

// Keys, each with the number of ticks after which it's typed.
type Script = List<(Size, Text)>

fn App.type_keys(edit self, keys: Str) {
  for key in keys.chars {
    if key == '\r' { @shut_lid() }
    if key == ' ' { @dive.arm.stop() }
    if "asdfjk".char_list().find(key) is some(index) {
      @dive.arm.push_lever(Joint.all[index / 2], Turn.all[index % 2])
    }
  }
}

fn App.run_to(edit self, ticks: Size) {
  while @dive.ticks < ticks { @tick() }
}

// Ends the dive, and returns the frame and the line of each moment, for each row of the list.
fn App.told(edit self) -> List<List<Text>> {
  @surface()
  var whole = copy @recording
  whole.add(@dive)
  report.entries(@dive).map(
    entry => all_of(entry.animal().id, whole.notes)
      .map(found => "{found.frame}: {gauges.moment_line(entry.animal().species, found)}")
  )
}

fn told_at_site_1(script: Script, end: Size) -> List<List<Text>> {
  var app = App.new(1)
  for (ticks, keys) in script {
    app.run_to(ticks)
    app.type_keys(keys)
  }

  app.run_to(end)
  app.told()
}

test "a dart names the joints that were driven in the last two seconds, or else an eddy" {
  expect told_at_site_1([(0, "ddd"), (20, " ")], 400)[3] == [
    "3: 0:00 Sea angel darted after elbow rush.",
    "24: 0:01 Sea angel darted after elbow rush.",
    "45: 0:02 Sea angel darted after elbow rush.",
    "66: 0:03 Sea angel darted in an eddy.",
  ]
}

test "keys in a dart's own frame, or undone before a tick, aren't blamed for it" {
  told = told_at_site_1([(10, "jjj "), (20, "sss"), (23, "d\r")], 23)
  expect told[3][0] == "23: 0:01 Sea angel darted after shoulder rush."
}

// Returns the causes of a dart in frame 50, if a lever was set and the lid shut in just one frame.
fn causes_with_keys_in(busy: Size) -> Causes {
  var driven = arm.Arm.new()
  for _ in 0..2 { driven.push_lever(:wrist, :clockwise) }
  notes = List.filled_by(52, frame => Frozen.of(Note {
    darted: [],
    arm: if frame == busy { driven } else { arm.Arm.new() },
    has_shut_lid: frame == busy,
  }))

  causes_of_dart(notes, 50)
}

test "a dart's causes go back 40 frames, and no further" {
  expect causes_with_keys_in(each(10, 49)) == Causes { paces: [0, 0, 2], has_shut_lid: true }
  expect causes_with_keys_in(each(9, 50, 51)) == Causes { paces: [0, 0, 0], has_shut_lid: false }
}

test "an animal that's sealed in the frame that it darts still has that dart, once" {
  var app = App { site: 1, dive: empty_sea() }
  add_animal(edit app.dive, :glass_squid, vec(9.0, 0.0))
  app.type_keys("jjj")
  while app.dive.free[0].darts == 0 { app.tick() }
  now = app.dive.ticks
  app.shut_lid()
  app.run_to(30)
  expect app.told() == [["{now}: 0:00 Glass squid darted after wrist rush."]]
}
