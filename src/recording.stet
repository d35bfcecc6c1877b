// The record of a dive, from which any frame can be had again. Frame N is the dive after N ticks
// and any keys pressed before the next.
//
// Every frame whole would take a gigabyte. But the sea does the same again if the pilot does, so
// most frames need only a note of what the keys did.
import ./dive { Dive }
import ./note { Note }

// No frame is more than this many ticks on from one that's kept whole.
const checkpoint_ticks = 100

// The interface copies its state for every key and tick, so what's recorded is frozen, and shared.
// Adding to `notes` copies them, so the latest wait in `pending` until the next whole frame. A
// finished recording has none there.
pub type Recording {
  pub readonly notes: Frozen<List<Note>> = Frozen.of([]),
  pending: List<Note> = [],
  checkpoints: List<Frozen<Dive>> = [],
}

pub fn Recording.new() -> Recording { Recording {} }

// Adds the next frame, once it can have no more keys: just before a tick, or when the dive is over.
pub fn Recording.add(edit self, dive: Dive) {
  require dive.ticks == @notes.value.size + @pending.size

  @pending.push(Note.of(dive))

  // No note says that the pilot surfaced, so the last frame is kept whole too.
  if dive.ticks % checkpoint_ticks == 0 or dive.ending() is not none {
    @checkpoints.push(Frozen.of(dive))
    @notes.edit_value(notes => notes.append(replace(edit @pending, [])))
  }
}

// Turns `shown`, which is any frame of this recording, into the one that's asked for.
pub fn Recording.seek(self, edit shown: Dive, frame: Size) {
  require frame < @notes.value.size

  // Which frame it came from makes no difference.
  claim if @is_frame(old shown, (old shown).ticks) { @is_frame(shown, frame) }

  start = @checkpoints.last_where(kept => kept.ticks <= frame) else panic("frame 0 is kept whole")
  if not (start.ticks <= shown.ticks <= frame) { shown = start.value }
  for next in shown.ticks + 1..frame + 1 {
    invariant if @is_frame(old shown, (old shown).ticks) {
      identical(shown, played_on(start.value, @notes.value, next - 1))
    }

    shown = next_frame(shown, @notes.value[next])
  }
}

fn next_frame(take dive: Dive, note: Note) -> Dive {
  var next = dive
  next.tick()
  next.arm = note.arm

  // Nothing can be put back while the lid opens, so within a frame, the lid always comes last.
  for _ in note.kept..next.specimens.size { next.put_back() }
  if note.has_shut_lid() { _ = next.shut_lid() }
  next
}

// Says whether this is what playing on from the latest whole frame gives.
spec fn Recording.is_frame(self, shown: Dive, frame: Size) -> Bool {
  @checkpoints.last_where(kept => kept.ticks <= frame) is some(start)
    and identical(shown, played_on(start.value, @notes.value, frame))
}

spec fn played_on(start: Dive, notes: [Note], frame: Int) -> Dive {
  if frame <= start.ticks or frame >= notes.size { return start }
  next_frame(played_on(start, notes, frame - 1), notes[frame])
}
