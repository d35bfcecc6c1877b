// These tests check a replay against an onlooker, who keeps every frame whole and follows the
// rules' words. It shares none of the notes or the moments' code.
import random
import ./arm { Joint }
import ./commentary
import ./creature { Id }
import ./dive { is_wholly_inside }
import ./onlooker { Witnessed }

// A frame and its line.
type Told = (Size, Text)

fn find_in(dive: Dive, id: Id) -> Creature {
  (dive.free + dive.specimens.map(sealed => sealed.animal)).first_where(animal => animal.id == id)
    else panic("no animal is lost")
}

fn is_sealed(dive: Dive, id: Id) -> Bool { dive.specimens.any(sealed => sealed.animal.id == id) }

// The lid's wait only ever goes up by its shutting.
fn lid_shut_in(frames: [Dive], frame: Int) -> Bool {
  frames[frame].lid_wait > if frame == 0 { 0 } else { frames[frame - 1].lid_wait }
}

fn enter_would_catch(dive: Dive, id: Id) -> Bool {
  at = dive.arm.pose().jar
  if not dive.free.any(animal => animal.id == id and is_wholly_inside(animal, at)) { return false }
  var trial = copy dive
  _ = trial.shut_lid()
  is_sealed(trial, id)
}

fn move_needed(dive: Dive, animal: Creature) -> F64 {
  local = dive.arm.pose().jar.to_local(animal.position)
  along = max((local.x - 9.5).abs() + animal.species.radius - 9.5, 0.0)
  across = max(local.y.abs() + animal.species.radius - 8.5, 0.0)
  (along * along + across * across).sqrt()
}

fn due_dart(frames: [Dive], tick: Int) -> Text {
  var causes = List<Text>()
  for joint in Joint.all {
    var notches = Set<Int>()
    for driven in max(tick - 39, 1)..=tick {
      notches.add(frames[driven - 1].arm.motor(joint).lever.abs())
    }

    if [(3, "rush"), (2, "sweep"), (1, "creep")].first_where(pace => notches.has(pace.0))
        is some(pace) {
      causes.push("{joint.name} {pace.1}")
    }
  }

  for earlier in 1..=min(40, tick) {
    if lid_shut_in(frames, tick - earlier) { causes.push_unique("lid") }
  }

  if causes.is_empty() { "darted in an eddy" } else { "darted after {causes.join(", ")}" }
}

fn due_miss(dive: Dive, listed: [Entry], id: Id) -> Text? {
  still_free = listed.map(entry => entry.animal().id).filter(other => not is_sealed(dive, other))
  moves = still_free.map(other => move_needed(dive, find_in(dive, other)))
  least = try moves.min()
  if still_free[try moves.find(least)] != id { return none }
  "was missed by {max((least * 10.0).ceil() / 10.0, 0.1).to_fixed(1)} cm"
}

fn due_moments(frames: [Dive], listed: [Entry], row: Size) -> List<Told> {
  Creature { id, species, .. } = listed[row].animal()
  chances = frames[..frames.size - 1].map(dive => enter_would_catch(dive, id)) + [false]
  var due = List<Told>()
  for frame, dive in frames {
    if frame > 0 and find_in(dive, id).darts > find_in(frames[frame - 1], id).darts {
      due.push((frame, due_dart(frames, frame)))
    }

    if chances[frame] and (frame == 0 or not chances[frame - 1]) {
      var end = frame
      while chances[end] { end += 1 }
      seconds = F64(end - frame) / 20.0
      if not is_sealed(frames[end], id) {
        due.push((frame, "could have been caught for {seconds.to_fixed(2)} s"))
      }
    }

    newly_sealed = dive.specimens.first_where(
      sealed => frame == 0 or not is_sealed(frames[frame - 1], sealed.animal.id)
    )
    is_miss = lid_shut_in(frames, frame) and newly_sealed is none
    if is_miss and due_miss(dive, listed, id) is some(miss) { due.push((frame, miss)) }
    if newly_sealed is some(caught) and caught.animal.id == id {
      due.push((frame, "was sealed: {caught.points()} points"))
    }
  }

  due.map(((frame, words)) => (frame, "0:{(frame / 20).zero_pad(2)} {species.title} {words}."))
}

fn Replay.told(self) -> Told {
  (@frame(), commentary.moment_line(@followed().species, @moment()))
}

test "Down visits every dart, miss, lost chance and catch once, and nothing else" {
  set_time_limit(120s)
  var met = Set<Text>()
  kinds: List<Text> = [
    "in an eddy", "creep", "sweep", "rush", ", lid", "missed", "could have", "sealed",
  ]
  for seed in 0..18 {
    Witnessed { app, frames } = onlooker.random_dive(seed, 200, puts_back: seed >= 10)
    listed = report.entries(app.dive)
    for row in 0..listed.size {
      due = due_moments(frames, listed, row)
      var watched = Replay.new(app.recording, app.dive, row), visited = List<Told>()
      if due.is_empty() { expect watched.frame() == 0 }
      while watched.moment() is not none and visited.last() != watched.told() {
        visited.push(watched.told())
        watched.next_moment()
      }

      expect visited == due
      for index, told in due {
        met.extend(kinds.filter(kind => told.1.contains(kind)))
        if told.1.contains("sealed") and listed[row] is :free(_) { met.add("put back") }
        if index > 0 and due[index - 1].0 == told.0 { met.add("two in a frame") }
      }
    }
  }

  expect met == Set<Text>.of(kinds + ["put back", "two in a frame"])
}

test "whatever the keys, the frame is as it was, and the line has its latest moment or the chosen one" {
  set_time_limit(120s)
  seed = each(10..14)
  Witnessed { app, frames } = onlooker.random_dive(seed, 220, puts_back: each(false, true))
  listed = report.entries(app.dive)
  due = List.filled_by(listed.size, row => due_moments(frames, listed, row))
  var rng = random.new(seed), watched = Replay.new(app.recording, app.dive, 0)
  var row = 0, frame = due[0].first()?.0 else 0
  var chosen: Int? = if due[0].is_empty() { none } else { 0 }
  for _ in 0..80 {
    moments = due[row]
    passed = moments.count(told => told.0 <= frame)
    is_at_one = moments.any(told => told.0 == frame)
    key = rng.below(7)
    if key < 4 {
      distance = [-20, -1, 1, 20][key]
      watched.step(distance)
      target = min(max(frame + distance, 0), frames.size - 1)
      if target != frame { (frame, chosen) = (target, none) }
    } else if key < 6 {
      if key == 4 { watched.previous_moment() } else { watched.next_moment() }
      on_line = chosen else passed - 1
      wanted = if key == 5 { on_line + 1 } else if is_at_one { on_line - 1 } else { on_line }
      if moments.get(wanted) is some(told) { (frame, chosen) = (told.0, wanted) }
    } else {
      watched.follow_next()
      (row, chosen) = ((row + 1) % listed.size, none)
    }

    latest = due[row].get(chosen else due[row].count(told => told.0 <= frame) - 1)
    line = if latest is some(told) {
      copy told.1
    } else {
      "{listed[row].animal().species.title}: nothing yet."
    }

    expect watched.told() == (frame, line) and watched.row == row
    expect onlooker.is_same(watched.shown, frames[frame])
  }
}
