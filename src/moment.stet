// The moments of one animal's dive, which a replay tells of. They're worked out from the
// recording's notes, of which there's one for each frame.
import ./arm { Joint, Pace }
import ./creature { Id }
import ./note { Gap, Note }

// A dart is put down to what the pilot did in this many frames before it.
const cause_frames = 40

// `paces` has each joint's fastest.
pub data Causes { paces: [Pace; 3], has_shut_lid: Bool }

pub type Event =
  | darted(Causes)
  | missed(millimeters: Int)
  | lost_chance(frames: Size)
  | sealed(points: Int)

pub data Moment { frame: Size, event: Event }

// Returns an animal's moments in order, with a dart before any other in its frame. `listed` has all
// of the dive's animals, in the list's order.
pub fn all_of(animal: Id, listed: [Id], notes: [Frozen<Note>]) -> List<Moment> {
  var found = List<Moment>()
  for frame, note in notes {
    if note.darted.has(animal) {
      found.push(Moment { frame, event: :darted(causes_of_dart(notes, frame)) })
    }

    if lid_event(animal, listed, notes, frame) is some(event) {
      found.push(Moment { frame, event })
    }
  }

  found
}

fn lid_event(animal: Id, listed: [Id], notes: [Frozen<Note>], frame: Size) -> Event? {
  match notes[frame].lid {
    :idle => none
    :could_catch(_) => :lost_chance(try chance_lost_from(animal, notes, frame))
    :missed(gaps) => {
      gap = try shortest(gaps, listed)
      if gap.animal == animal { :missed(millimeters_in(gap.length)) } else { none }
    }
    :sealed(caught, points) => if caught == animal { :sealed(points) } else { none }
  }
}

// Returns the length of the run of chances that begins at this frame, if one does and it wasn't
// taken.
fn chance_lost_from(animal: Id, notes: [Frozen<Note>], frame: Size) -> Size? {
  if not notes[frame].value.could_catch(animal) { return none }
  if frame > 0 and notes[frame - 1].value.could_catch(animal) { return none }
  length = notes[frame..].find_where(later => not later.value.could_catch(animal))
    else panic("nothing can be caught in the last frame")
  if notes[frame + length].lid is :sealed(caught, _) and caught == animal { none } else { length }
}

// A tie goes to the animal that's higher in the list.
fn shortest(gaps: [Gap], listed: [Id]) -> Gap? {
  gaps.min_by(gap => (gap.length, listed.find(gap.animal) else panic("every animal is listed")))
}

// Rounds up. Whatever was missed wasn't inside, even if its gap was lost in rounding.
fn millimeters_in(centimeters: F64) -> Int {
  max((centimeters * 10.0).ceil().to_int() else panic("a gap is finite"), 1)
}

// A frame's levers drive the tick after it, so the dart's own frame has no part in this.
fn causes_of_dart(notes: [Frozen<Note>], frame: Size) -> Causes {
  recent = notes[..frame].last_items(cause_frames)
  Causes {
    paces: [fastest(recent, :shoulder), fastest(recent, :elbow), fastest(recent, :wrist)],
    has_shut_lid: recent.any(note => note.value.has_shut_lid()),
  }
}

fn fastest(notes: [Frozen<Note>], joint: Joint) -> Pace {
  var pace: Pace = 0
  for note in notes { pace = max(pace, note.arm.motor(joint).lever.abs()) }
  pace
}
