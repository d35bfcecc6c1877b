// jelly
//
// Runs Slowly Toward the Jelly on the terminal until the player quits.
import cli
import io
import screen_io { ScreenIo }
import terminal
import extra/term_ui as ui
import ./app { App }
import ./backlog
import ./view

// Slowly Toward the Jelly: catch drifting sea creatures with a submersible's arm.
data Options {
  site: u32?,  // dive at site N, which always has the same tide and animals
}

Options is cli.Cli { site as "--site N" }

// A site that's chosen at random is short enough to remember.
const random_sites = 9999

// How long the program has to finish after a signal such as SIGTERM.
const time_to_stop = 5s

// Takes over the terminal, runs the view until it ends, and then puts the terminal back.
fn run_on_screen(edit app: App) -> ui.Ending {
  (ending, received) = terminal.full_screen(time_to_stop, screen => with ScreenIo = screen.io() {
    palette = ScreenIo.palette()
    with ScreenIo = backlog.CountingScreen {} {
      ui.run(
        edit app,
        ui.Options { uses_mouse: false },
        (edit draft, edit provider) => with ui.View = edit provider {
          view.show(edit draft, palette)
        },
      )
    }
  })

  // If a signal stopped the program, it exits by that signal once main has returned.
  if received is some(signal) { Signals.exit_with_signal(signal) }
  ending
}

fn main() -> u8 {
  options = cli.read<Options>("jelly") catch e { return cli.report(e) }
  var app = App.new(options.site else u32(1 + Random.below(random_sites)))
  ending = run_on_screen(edit app) catch e {
    return io.report(1, "jelly: can't use the terminal: {e}")
  }

  match ending {
    :quit => 0
    :interrupted => 130  // as a shell reports Ctrl-C
  }
}
