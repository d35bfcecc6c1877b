// The state of the interface. This module knows nothing about the terminal.
import ./dive { Dive }

pub data App { dive: Dive }

pub fn App.new() -> App { App { dive: Dive.new(1) } }
