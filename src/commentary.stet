// The sentences in which a replay tells of a moment.
import ./arm { Joint, pace_names }
import ./creature { Species }
import ./moment { Causes, Event, Moment }
import ./sea
import ./time_format

// A replay has this line in place of the notice.
pub fn moment_line(followed: Species, latest: Moment?) -> Text {
  shown = latest else return "{followed.title}: nothing yet."
  "{time_format.stopwatch(shown.frame)} {followed.title} {account_of(shown.event)}."
}

fn account_of(event: Event) -> Text {
  match event {
    :darted(causes) => {
      named = names_of(causes)
      if named.is_empty() { "darted in an eddy" } else { "darted after {named.join(", ")}" }
    }
    :missed(millimeters) => "was missed by {millimeters / 10}.{millimeters % 10} cm"
    :lost_chance(frames) => {
      hundredths = frames * 100 / sea.ticks_per_second
      "could have been caught for {hundredths / 100}.{(hundredths % 100).zero_pad(2)} s"
    }
    :sealed(points) => "was sealed: {points} points"
  }
}

fn names_of(causes: Causes) -> List<Text> {
  var names = List<Text>()
  for joint in Joint.all {
    pace = causes.paces[Int(joint)]
    if pace > 0 { names.push("{joint.name} {pace_names[pace]}") }
  }

  if causes.has_shut_lid { names.push("lid") }
  names
}
