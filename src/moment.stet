// The moments of one animal's dive, which a replay tells of. They're worked out from the
// recording's notes, of which there's one for each frame.
import ./arm { Joint, Pace }
import ./creature { Id }
import ./recording { Note }

// A dart is put down to what the pilot did in this many frames before it.
const cause_frames = 40

// `paces` has each joint's fastest.
pub data Causes { paces: [Pace; 3], has_shut_lid: Bool }

pub type Event = darted(Causes)

pub data Moment { frame: Size, event: Event }

// Returns an animal's moments in order.
pub fn all_of(animal: Id, notes: [Frozen<Note>]) -> List<Moment> {
  var found = List<Moment>()
  for frame, note in notes {
    if note.darted.has(animal) {
      found.push(Moment { frame, event: :darted(causes_of_dart(notes, frame)) })
    }
  }

  found
}

// A frame's levers drive the tick after it, so the dart's own frame has no part in this.
fn causes_of_dart(notes: [Frozen<Note>], frame: Size) -> Causes {
  recent = notes[..frame].last_items(cause_frames)
  Causes {
    paces: [fastest(recent, :shoulder), fastest(recent, :elbow), fastest(recent, :wrist)],
    has_shut_lid: recent.any(note => note.has_shut_lid),
  }
}

fn fastest(notes: [Frozen<Note>], joint: Joint) -> Pace {
  var pace: Pace = 0
  for note in notes { pace = max(pace, note.arm.motor(joint).lever.abs()) }
  pace
}
