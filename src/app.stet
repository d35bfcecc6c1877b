// The state of the interface. This module knows nothing about the terminal.
import ./dive { Dive, Snap }

pub data App {
  dive: Dive,
  // What the lid did when it last shut.
  last_snap: Snap? = none,
}

pub fn App.new(site: Int) -> App { App { dive: Dive.new(site) } }

pub fn App.shut_lid(edit self) {
  snap = @dive.shut_lid()
  if snap is not :not_ready { @last_snap = snap }
}
