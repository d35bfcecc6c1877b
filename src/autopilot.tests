// A simple pilot for tests, who has only the player's controls. It looks a moment ahead, and sets
// the levers to whatever best lines up the jar with the most convenient animal.
import ./arm { Arm, Joint, Turn }
import ./dive { Dive }
import ./sea { Vec, vec }

const ticks_per_decision = 8

// It moves at `notch` throughout, and shuts the lid as soon as that would catch something.
pub fn fly(edit dive: Dive, notch: Int) {
  while dive.ending() is none {
    if dive.ticks % ticks_per_decision == 0 { steer(edit dive, notch) }
    if dive.would_catch() { _ = dive.shut_lid() }
    dive.tick()
  }
}

fn steer(edit dive: Dive, notch: Int) {
  var choices = List<Arm>()
  for combination in 0..27 {
    var choice = dive.arm
    choice.stop()
    for index, joint in Joint.all {
      digit = combination / 3.pow(index) % 3
      turn = if digit == 1 { Turn.clockwise } else { Turn.anticlockwise }
      for _ in 0..notch * digit.sign() { choice.push_lever(joint, turn) }
    }

    choices.push(choice)
  }

  dive.arm = choices.min_by(choice => outlook(choice, dive)) else panic("there are 27 choices")
}

fn outlook(choice: Arm, dive: Dive) -> F64 {
  var future = copy choice
  for _ in 0..ticks_per_decision { future.tick() }
  at = future.pose().jar
  dive.free.map(animal => distance_to_go(at.to_local(animal.position))).min() else 0.0
}

// An animal that isn't lined up with the mouth has to be brought round in front of it first.
fn distance_to_go(local: Vec) -> F64 {
  if local.x > 0.0 and local.y.abs() < max(5.0, local.x - 18.0) {
    return local.x + 2.0 * local.y.abs()
  }

  45.0 + (local - vec(28.0, 0.0)).length()
}
