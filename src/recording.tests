import random
import ./onlooker

test "whichever frame a seek starts from, it gives the whole dive just as it was" {
  set_time_limit(120s)

  // These end on a checkpoint, just before and after one, and before the first tick.
  (seed, ticks) = each((0, 200), (1, 199), (2, 201), (3, 0), (4, 250))
  onlooker.Witnessed { app, frames } = onlooker.random_dive(seed, ticks)
  var whole = copy app.recording, shown = copy app.dive, rng = random.new(seed)
  whole.add(app.dive)
  expect whole.notes.value.size == frames.size

  last = frames.size - 1
  in_turn = List.filled_by(frames.size, frame => frame)
  jumps = List.filled_by(12, _ => rng.below(frames.size))
  for frame in in_turn + [last, max(last - 1, 0), last, 0] + jumps {
    whole.seek(edit shown, frame)
    expect onlooker.is_same(shown, frames[frame])
  }
}
