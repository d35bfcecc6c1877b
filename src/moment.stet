// The moments of one animal's dive, which a replay tells of. They're worked out from the
// recording's notes, of which there's one for each frame.
import ./arm { Joint, Pace }
import ./creature { Id }
import ./note { Gap, Note }

// A dart is put down to what the pilot did in this many frames before it.
const cause_frames = 40

// `paces` has each joint's fastest.
pub data Causes { paces: [Pace; 3], has_shut_lid: Bool }

pub type Event =
  | darted(Causes)
  | missed(millimeters: Int)
  | lost_chance(frames: Size)
  | sealed(points: Int)

pub data Moment { frame: Size, event: Event }

pub spec fn comes_before(first: Moment, second: Moment) -> Bool {
  first.frame < second.frame
    or (first.frame == second.frame
      and first.event is :darted(_)
      and second.event is not :darted(_))
}

// Returns an animal's moments in order, with a dart before any other in its frame. `listed` has all
// of the dive's animals, in the list's order.
pub fn all_of(animal: Id, listed: [Id], notes: [Note]) -> List<Moment> {
  // Nothing is told twice, or out of turn.
  claim every later in 1..result.size { comes_before(result[later - 1], result[later]) }

  // Nothing is made up.
  claim every told in result {
    told.frame < notes.size and match told.event {
      :darted(_) => notes[told.frame].darted.has(animal)
      else => lid_event(animal, listed, notes, told.frame) == told.event
    }
  }

  // Nothing is left out.
  claim every frame in 0..notes.size {
    if notes[frame].darted.has(animal) {
      any told in result { told.frame == frame and told.event is :darted(_) }
    }
  }

  claim every frame in 0..notes.size {
    if lid_event(animal, listed, notes, frame) is some(event) {
      result.has(Moment { frame, event })
    }
  }

  var found = List<Moment>()
  for frame, note in notes {
    if note.darted.has(animal) {
      found.push(Moment { frame, event: :darted(causes_of_dart(notes, frame)) })
    }

    if lid_event(animal, listed, notes, frame) is some(event) {
      found.push(Moment { frame, event })
    }
  }

  found
}

fn lid_event(animal: Id, listed: [Id], notes: [Note], frame: Size) -> Event? {
  require frame < notes.size

  spec lid = notes[frame].lid
  claim result is not some(:darted(_))
  claim (result is some(:sealed(_))) == (lid is :sealed(caught, _) and caught == animal)
  claim if result is some(:sealed(points)) { lid is :sealed(_, scored) and scored == points }
  claim (result is some(:missed(_)))
    == (lid is :missed(gaps) and shortest(gaps, listed) is some(gap) and gap.animal == animal)
  claim if result is some(:missed(millimeters)) { millimeters >= 1 }
  claim if result is some(:lost_chance(length)) { is_lost_run(animal, notes, frame, length) }
  claim every length: Size {
    if is_lost_run(animal, notes, frame, length) { result == :lost_chance(length) }
  }

  match notes[frame].lid {
    :idle => none
    :could_catch(_) => :lost_chance(try chance_lost_from(animal, notes, frame))
    :missed(gaps) => {
      gap = try shortest(gaps, listed)
      if gap.animal == animal { :missed(millimeters_in(gap.length)) } else { none }
    }
    :sealed(caught, points) => if caught == animal { :sealed(points) } else { none }
  }
}

// Says whether these frames are a whole run of chances to catch the animal, and it got away.
spec fn is_lost_run(animal: Id, notes: [Note], first: Int, length: Int) -> Bool {
  end = first + length
  0 <= first < end < notes.size
    and (every frame in first..end {
      notes[frame].lid is :could_catch(inside) and inside == animal
    })
    and (first == 0 or not (notes[first - 1].lid is :could_catch(inside) and inside == animal))
    and not (notes[end].lid is :could_catch(inside) | :sealed(inside, _) and inside == animal)
}

// Returns the length of the run of chances that begins at this frame, if one does and it wasn't
// taken.
fn chance_lost_from(animal: Id, notes: [Note], frame: Size) -> Size? {
  claim if result is some(length) { is_lost_run(animal, notes, frame, length) }
  claim every length: Size {
    if is_lost_run(animal, notes, frame, length) { result == length }
  }

  if not notes[frame].could_catch(animal) { return none }
  if frame > 0 and notes[frame - 1].could_catch(animal) { return none }
  length = notes[frame..].find_where(later => not later.could_catch(animal))
    else panic("nothing can be caught in the last frame")
  if notes[frame + length].lid is :sealed(caught, _) and caught == animal { none } else { length }
}

// A tie goes to the animal that's higher in the list.
fn shortest(gaps: [Gap], listed: [Id]) -> Gap? {
  gaps.min_by(gap => (gap.length, listed.find(gap.animal) else panic("every animal is listed")))
}

// Rounds up. Whatever was missed wasn't inside, even if its gap was lost in rounding.
fn millimeters_in(centimeters: F64) -> Int {
  max((centimeters * 10.0).ceil().to_int() else panic("a gap is finite"), 1)
}

// A frame's levers drive the tick after it, so the dart's own frame has no part in this.
fn causes_of_dart(notes: [Note], frame: Size) -> Causes {
  require frame <= notes.size

  spec first = max(frame - 40, 0)
  claim result.has_shut_lid
    == any earlier in first..frame { notes[earlier].lid is :missed(_) | :sealed(_, _) }
  claim every joint: Joint {
    is_fastest(result.paces[Int(joint)], notes[first..frame], joint)
  }

  recent = notes[..frame].last_items(cause_frames)
  Causes {
    paces: [fastest(recent, :shoulder), fastest(recent, :elbow), fastest(recent, :wrist)],
    has_shut_lid: recent.any(note => note.has_shut_lid()),
  }
}

spec fn is_fastest(pace: Int, notes: [Note], joint: Joint) -> Bool {
  (every note in notes { note.arm.motor(joint).lever.abs() <= pace })
    and (pace == 0 or any note in notes { note.arm.motor(joint).lever.abs() == pace })
}

fn fastest(notes: [Note], joint: Joint) -> Pace {
  claim is_fastest(result, notes, joint)

  var pace: Pace = 0
  for note in notes { pace = max(pace, note.arm.motor(joint).lever.abs()) }
  pace
}
