import random
import ./app { App }
import ./dive { add_animal, empty_sea, move_to }
import ./onlooker
import ./sea { vec }

test "whichever frame a seek starts from, it gives the whole dive just as it was" {
  set_time_limit(120s)

  // These end on a checkpoint, just before and after one, and before the first tick.
  (seed, ticks) = each((0, 200), (1, 199), (2, 201), (3, 0), (4, 250))
  onlooker.Witnessed { app, frames } =
    onlooker.random_dive(seed, ticks, puts_back: each(false, true))
  var whole = copy app.recording, shown = copy app.dive, rng = random.new(seed)
  whole.add(app.dive)
  expect whole.notes.value.size == frames.size

  last = frames.size - 1
  in_turn = List.filled_by(frames.size, frame => frame)
  jumps = List.filled_by(12, _ => rng.below(frames.size))
  for frame in in_turn + [last, max(last - 1, 0), last, 0] + jumps {
    whole.seek(edit shown, frame)
    expect onlooker.is_same(shown, frames[frame])
  }
}

test "a frame that puts back any number of specimens, and then seals another, is as it was" {
  var app = App { site: 1, dive: empty_sea() }
  for _ in 0..4 { add_animal(edit app.dive, :salp, vec(0.0, -20.0)) }
  for _ in 0..3 {
    move_to(edit app.dive, 0, vec(9.0, 0.0))
    _ = app.dive.shut_lid()
    for _ in 0..30 { app.tick() }
  }

  move_to(edit app.dive, 0, vec(9.0, 0.0))

  // No note has what the test did by hand, so this waits for a frame that's kept whole.
  while app.dive.ticks <= checkpoint_ticks { app.tick() }
  presses = each(0..=4)
  for _ in 0..presses { app.dive.put_back() }
  _ = app.dive.shut_lid()
  live = copy app.dive
  expect live.specimens.size == max(3 - presses, 0) + 1

  app.tick()
  app.surface()
  app.recording.add(app.dive)
  app.recording.seek(edit app.dive, live.ticks)
  expect onlooker.is_same(app.dive, live)
}
