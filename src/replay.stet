// Watching a dive that's over. A replay has its own copy of everything, so it can't change the
// report.
import ./creature { Creature }
import ./dive { Dive }
import ./moment { Moment }
import ./recording { Recording }
import ./report { Entry }

// `shown` is the frame that's on the screen, and `row` is the followed animal's in the list.
// `moments` are that animal's, and the line under the scene has the last of the first `reached`.
pub type Replay {
  recording: Recording,
  listed: Frozen<List<Entry>>,
  pub readonly shown: Dive,
  pub readonly row: Size,
  moments: List<Moment> = [],
  reached: Size = 0,
  pub readonly is_playing: Bool = false,
}

// `earlier` has every frame before the one that the dive ended in.
pub fn Replay.new(earlier: Recording, ended: Dive, row: Size) -> Replay {
  var opened = Replay {
    recording: earlier,
    listed: Frozen.of(report.entries(ended)),
    shown: ended,
    row,
  }

  opened.recording.add(ended)
  opened.follow(row)
  if opened.moments.is_empty() { opened.go_to(0) } else { opened.visit(0) }
  opened
}

pub fn Replay.frame(self) -> Size { @shown.ticks }

// Returns the followed animal as the list has it, at the end of the dive.
pub fn Replay.followed(self) -> read Creature { @listed.value[@row].animal() }

fn Replay.last_frame(self) -> Size { @recording.notes.value.size - 1 }

// Returns the moment for the line under the scene, or none if the animal has had none yet.
pub fn Replay.moment(self) -> Moment? {
  if @reached == 0 { none } else { @moments[@reached - 1] }
}

fn Replay.go_to(edit self, frame: Size) {
  @recording.seek(edit @shown, frame)
  @reached = count_up_to(@moments, frame)
}

// Goes to a moment, and keeps it on the line even if another follows in the same frame.
fn Replay.visit(edit self, index: Size) {
  @go_to(@moments[index].frame)
  @reached = index + 1
}

fn count_up_to(moments: [Moment], frame: Size) -> Size {
  moments.find_where(later => later.frame > frame) else moments.size
}

pub fn Replay.play_or_stop(edit self) { @is_playing = not @is_playing and @frame() < @last_frame() }

// Plays one frame.
pub fn Replay.tick(edit self) {
  @step(1)
  @is_playing = @frame() < @last_frame()
}

// Stops, and moves this many frames forward or back, as far as either end.
pub fn Replay.step(edit self, frames: Int) {
  @is_playing = false
  target = (@frame() + frames).clamp(0, @last_frame())
  if target != @frame() { @go_to(target) }
}

// Stops, and goes back to the moment on the line, or to the one before if it's there already.
pub fn Replay.previous_moment(edit self) {
  @is_playing = false
  latest = @moment() else return
  if latest.frame < @frame() { @visit(@reached - 1) } else if @reached > 1 { @visit(@reached - 2) }
}

pub fn Replay.next_moment(edit self) {
  @is_playing = false
  if @reached < @moments.size { @visit(@reached) }
}

pub fn Replay.follow_next(edit self) { @follow((@row + 1) % @listed.value.size) }

fn Replay.follow(edit self, row: Size) {
  @row = row
  ids = @listed.value.map(entry => entry.animal().id)
  @moments = moment.all_of(ids[row], ids, @recording.notes.value)
  @reached = count_up_to(@moments, @frame())
}
