// The state of the interface. This module knows nothing about the terminal.
import ./arm { Arm }

pub data App { arm: Arm }

pub fn App.new() -> App { App { arm: Arm.new() } }
