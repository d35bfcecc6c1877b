import ./app { App }
import ./arm { Turn }
import ./commentary
import ./creature
import ./dive { add_animal, add_silt, empty_sea }
import ./pilot { Script, approach, skip_to, squid_catch }
import ./report
import ./sea { vec }

fn App.type_keys(edit self, keys: Str) {
  for key in keys.chars {
    if key == '\r' { _ = @dive.shut_lid() }
    if key == 'b' { @dive.put_back() }
    if key == ' ' { @dive.arm.stop() }
    if "asdfjk".char_list().find(key) is some(index) {
      @dive.arm.push_lever(Joint.all[index / 2], Turn.all[index % 2])
    }
  }
}

// Ends the dive, and returns the frame and the line of each moment, for each row of the list.
fn App.told(edit self) -> List<List<Text>> {
  @surface()
  var whole = copy @recording
  whole.add(@dive)
  ids = report.entries(@dive).map(entry => entry.animal().id)
  report.entries(@dive).map(
    entry => all_of(entry.animal().id, ids, whole.notes.value)
      .map(found => "{found.frame}: {commentary.moment_line(entry.animal().species, found)}")
  )
}

fn told_at_site_1(script: Script, end: Size) -> List<List<Text>> {
  var app = App.new(1)
  for (ticks, keys) in script {
    skip_to(edit app, ticks)
    app.type_keys(keys)
  }

  skip_to(edit app, end)
  app.told()
}

test "a dart names the joints that were driven in the last two seconds, or else an eddy" {
  expect told_at_site_1([(0, "ddd"), (20, " ")], 400)[3] == [
    "3: 0:00 Sea angel darted after elbow rush.",
    "24: 0:01 Sea angel darted after elbow rush.",
    "45: 0:02 Sea angel darted after elbow rush.",
    "66: 0:03 Sea angel darted in an eddy.",
  ]
}

test "keys in a dart's own frame, or undone before a tick, aren't blamed for it" {
  told = told_at_site_1([(10, "jjj "), (20, "sss"), (23, "d\r")], 23)
  expect told[3][0] == "23: 0:01 Sea angel darted after shoulder rush."
}

// Returns the causes of a dart in frame 50, if a lever was set and the lid shut in just one frame.
fn causes_with_keys_in(busy: Size) -> Causes {
  var driven = arm.Arm.new()
  for _ in 0..2 { driven.push_lever(:wrist, :clockwise) }
  notes = List.filled_by(52, frame => Note {
    darted: [],
    arm: if frame == busy { driven } else { arm.Arm.new() },
    kept: 0,
    lid: if frame == busy { :missed([]) } else { :idle },
  })

  causes_of_dart(notes, 50)
}

test "a dart's causes go back 40 frames, and no further" {
  expect causes_with_keys_in(each(10, 49)) == Causes { paces: [0, 0, 2], has_shut_lid: true }
  expect causes_with_keys_in(each(9, 50, 51)) == Causes { paces: [0, 0, 0], has_shut_lid: false }
}

test "an animal that's sealed in the frame that it darts has that dart, and then its catch" {
  var app = App { site: 1, dive: empty_sea() }
  add_animal(edit app.dive, :glass_squid, vec(9.0, 0.0))
  app.type_keys("jjj")
  while app.dive.free[0].darts == 0 { app.tick() }
  now = app.dive.ticks
  _ = app.dive.shut_lid()
  skip_to(edit app, 30)
  expect app.told() == [
    [
      "{now}: 0:00 Glass squid darted after wrist rush.",
      "{now}: 0:00 Glass squid was sealed: {app.dive.score()} points.",
    ],
  ]
}

// Returns what's told of a dive in which only the animal in this row has any moments.
fn only_in_row(row: Size, lines: [Text]) -> List<List<Text>> {
  List.filled_by(7, other => if other == row { copy lines } else { [] })
}

test "a catch is its animal's only moment, even in the last frame" {
  expect told_at_site_1(approach + [(290, "\r")], each(290, 300))
    == only_in_row(0, ["290: 0:14 Glass squid was sealed: 60 points."])
}

test "a catch in silt has the list's half points" {
  var app = App { site: 1, dive: empty_sea() }
  add_animal(edit app.dive, :comb_jelly, vec(9.0, 0.0))
  add_silt(edit app.dive, vec(9.0, 0.0))
  _ = app.dive.shut_lid()
  expect app.told() == [["0: 0:00 Comb jelly was sealed: 15 points."]]
}

test "a miss says by how much, and an Enter while the lid is opening isn't another" {
  expect told_at_site_1(approach + [(250, "\r\r"), (279, "\r")], 300) == only_in_row(1, [
    "250: 0:12 Glass squid was missed by 3.0 cm.",
    "252: 0:12 Glass squid darted after shoulder creep, elbow creep, lid.",
  ])
}

test "a miss is rounded up, and is never by nothing" {
  expect told_at_site_1(approach + [(280, "\r")], 300)[1][0]
    == "280: 0:14 Glass squid was missed by 0.1 cm."
  expect [0.0, 1e-15, 0.1, 0.101, 3.0, 3.001].map(gap => millimeters_in(gap))
    == [1, 1, 1, 2, 30, 31]
}

test "a miss belongs to the body that was nearest to being inside, and not the nearest center" {
  var app = App { site: 1, dive: empty_sea() }
  add_animal(edit app.dive, :moon_jelly, vec(20.0, 0.0))
  add_animal(edit app.dive, :salp, vec(20.96, 0.0))
  _ = app.dive.shut_lid()
  expect app.told() == [[], ["0: 0:00 Salp was missed by 6.5 cm."]]
}

test "a tied miss goes to the animal that's higher in the list, as a later catch leaves it" {
  var app = App { site: 1, dive: empty_sea() }
  for species in [creature.Species.salp, :sea_angel] {
    add_animal(edit app.dive, species, vec(16.46, 0.0))
  }

  _ = app.dive.shut_lid()
  if each(false, true) {
    expect app.told() == [["0: 0:00 Salp was missed by 2.0 cm."], []]
    return
  }

  skip_to(edit app, 30)
  dive.move_to(edit app.dive, 1, vec(5.0, 0.0))
  expect app.dive.shut_lid() == :caught(:sea_angel)
  misses = app.told().map(lines => lines.filter(line => line.contains("missed")))
  expect misses == [["0: 0:00 Sea angel was missed by 2.0 cm."], []]
}

test "a chance that's lost is at its first frame, ahead of the darts that ended it" {
  expect told_at_site_1(approach + [(300, "aaa")], 400)[1] == [
    "281: 0:14 Glass squid could have been caught for 1.25 s.",
    "305: 0:15 Glass squid darted after shoulder sweep, elbow creep.",
    "326: 0:16 Glass squid darted after shoulder sweep, elbow creep.",
  ]
}

test "each run of chances is a moment, and the last frame is in none" {
  set_time_limit(120s)
  expect told_at_site_1(approach, 281)[1].is_empty()
  expect told_at_site_1(approach, 282)[1]
    == ["281: 0:14 Glass squid could have been caught for 0.05 s."]
  expect told_at_site_1(approach, 290)[1]
    == ["281: 0:14 Glass squid could have been caught for 0.45 s."]
  expect told_at_site_1(approach, 1200)[1] == [
    "281: 0:14 Glass squid could have been caught for 16.40 s.",
    "1032: 0:51 Glass squid could have been caught for 8.40 s.",
  ]
}

test "only the deeper of two has the chance, and it's lost if the other is then caught" {
  var app = App { site: 1, dive: empty_sea() }
  add_animal(edit app.dive, :salp, vec(9.0, 0.0))
  add_animal(edit app.dive, :sea_angel, vec(12.0, 0.0))
  skip_to(edit app, 10)
  dive.move_to(edit app.dive, 1, vec(5.0, 0.0))
  _ = app.dive.shut_lid()
  skip_to(edit app, 12)
  expect app.told() == [
    ["10: 0:00 Sea angel was sealed: 40 points."],
    ["0: 0:00 Salp could have been caught for 0.50 s."],
  ]
}

test "a catch keeps its moment when it's put back, and a second catch or chance has its own" {
  set_time_limit(120s)
  undone: Script = squid_catch + [(320, "b")]
  first = "290: 0:14 Glass squid was sealed: 60 points."
  expect told_at_site_1(undone, 320) == only_in_row(1, [first])
  expect told_at_site_1(undone + [(1100, "\r")], 1200)[0]
    == [first, "1100: 0:55 Glass squid was sealed: 60 points."]
  expect told_at_site_1(undone, 1200)[1]
    == [first, "1032: 0:51 Glass squid could have been caught for 8.40 s."]
}

test "an animal can be missed in the very frame that it's put back" {
  var app = App { site: 1, dive: empty_sea() }
  add_animal(edit app.dive, :moon_jelly, vec(9.0, 0.0))
  _ = app.dive.shut_lid()
  skip_to(edit app, 30)
  app.type_keys("b\r")
  expect app.told()
    == [["0: 0:00 Moon jelly was sealed: 10 points.", "30: 0:01 Moon jelly was missed by 16.0 cm."]]
}
