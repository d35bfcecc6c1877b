// These tests run the real main on a fake terminal. Time is simulated, so waiting takes no time.
import sockets { FakeSignals }
import system { FakeEnv, FakeLog, FakeStdin, FakeStdout }
import tasks
import unix { FakeTerminal }
import extra/tui
import ./dive
import ./notice

with Env = FakeEnv.new(),
  Log = FakeLog.new(),
  Signals = FakeSignals.new(),
  Stdin = FakeStdin { input: [], stays_open: true },
  Stdout, Console = FakeStdout.new(),
  Terminal = FakeTerminal.new()

test "q quits, and the terminal is put back" {
  // If the q were lost, the program would rightly keep running.
  run_as_written()
  Stdin.after(1s, "\ra")
  Stdin.after(2s, "qeq")
  expect main() == 0 and Terminal.mode is :normal
  expect Stdout.out.contains("creep")
}

test "Ctrl-C isn't a success" {
  run_as_written()
  Stdin.after(1s, "\x03")
  expect main() == 130
}

test "the terminal is put back after SIGTERM" {
  run_as_written()  // If the signal were lost, the program would rightly keep running.
  Signals.after(1s, :term)
  _ = main()
  expect Terminal.mode is :normal and Signals.exit_signal == :term
}

test "it says so if there's no terminal" {
  Terminal.attached = false
  expect main() == 1 and Log.lines.any(line => line.contains("can't use the terminal"))
}

test "--site chooses the site" {
  run_as_written()
  site = each("77", "4294967295")
  Env.arguments = ["--site", site]
  Stdin.after(1s, "q")
  expect main() == 0 and Stdout.out.contains("dive at site {site},")
}

test "a site that's too high, negative or not a number is refused" {
  Env.arguments = ["--site", each("4294967296", "-1", "x")]
  expect main() == 2 and Log.lines.any(line => line.contains("--site"))
}

test "the water is black only on a terminal that has 16 colors" {
  run_as_written()
  (name, is_black) = each(("xterm", true), ("screen", true), ("xterm-256color", false))
  Env.vars["TERM"] = name
  Stdin.after(100ms, "\r")
  Stdin.after(200ms, "\x03")
  expect main() == 130
  var screen = tui.Pane.new(80, 24, 0)
  _ = screen.push(Stdout.out[..Stdout.out.find_bytes("P pauses") else panic("the dive began")])
  scene = screen.frame(0).runs()[1..21]
  expect scene.all(row => row.all(run => run.style.background == :black)) == is_black
}

// From `start` until `end`, a link takes this many bytes a second, which may be none at all.
data Slowdown { start: Duration, end: Duration, rate: Size }

// A link to the terminal that's fast apart from its slowdowns, which are in order.
type Link { slowdowns: List<Slowdown>, opened: MonotonicTime }

// Returns how long the link needs for this many bytes, if it's given them now.
fn Link.time_for(self, bytes: Size) -> Duration {
  now = Clock.monotonic() - @opened
  slow = @slowdowns.first_where(spell => spell.start <= now < spell.end) else return 0s
  if slow.rate == 0 { slow.end - now } else { min(1s * bytes / slow.rate, slow.end - now) }
}

Link is Stdout {
  forward write, flush

  fn write_unbuffered(self, data: [u8], more_ms: Int) -> Stdout.write_unbuffered {
    if tasks.sleep(@time_for(data.size)) is not :woke { return :canceled }
    Stdout.write_unbuffered(data, more_ms)
  }
}

// Runs the game in full color, until Ctrl-C is pressed at `end`.
fn run_over(slowdowns: [Slowdown], end: Duration, edit app: App) {
  Env.vars = Map.of_pairs([("TERM", "xterm-256color"), ("COLORTERM", "truecolor")])
  Stdin.after(end, "\x03")
  with Stdout = Link { slowdowns: copy slowdowns, opened: Clock.monotonic() } {
    expect run_on_screen(edit app) == :interrupted
  }
}

// Counts the frames that the terminal has taken.
fn frames_taken() -> Size { Stdout.out.utf8_lossy().count("\x1b[?2026h") }

test "a dive waits for a frozen link, hears P meanwhile, and then goes at its usual speed" {
  run_as_written()
  set_time_limit(120s)
  var app = App.new(1)
  Stdin.after(1s, "\r")
  Stdin.after(31s, "p")
  frozen = [Slowdown { start: 1100ms, end: 32s, rate: 0 }]
  if each(false, true) {
    run_over(frozen, 33s, edit app)
    expect app.stage is :paused and app.dive.ticks <= 20
    var screen = tui.Pane.new(80, 24, 0)
    _ = screen.push(Stdout.out[..Stdout.out.find_bytes("Paused") else panic("it's drawn")])
    expect ["3:59", "4:00"].any(clock => screen.frame(0).text().contains(clock))
  } else {
    Stdin.after(33s, "p")
    run_over(frozen, 43s, edit app)
    expect 199 <= app.dive.ticks <= 220
  }
}

test "the arm's keys and Enter count while the link is frozen" {
  run_as_written()
  var app = App { ..App.new(1), stage: :diving }
  for (time, keys) in [(300ms, "s"), (2s, "s"), (3s, "\r")] { Stdin.after(time, keys) }
  run_over([Slowdown { start: 100ms, end: 4s, rate: 0 }], 4200ms, edit app)
  expect app.dive.arm.motor(:shoulder).lever == -2
  expect notice.of(app) == :missed and app.dive.lid_wait > 0
}

test "Q's two seconds begin when the terminal has taken the report" {
  run_as_written()
  set_time_limit(120s)
  var app = App { ..App.new(1), stage: :diving }
  for _ in 1..dive.battery_ticks { app.tick() }

  // The link freezes just before the last tick. Only Ctrl-C ends this run.
  for time in [3s, 5800ms] { Stdin.after(time, "q") }
  run_over([Slowdown { start: 25ms, end: 4s, rate: 0 }], 6100ms, edit app)
  expect app.stage is :report and app.can_quit()
}

test "over a slow link, a dive goes on, and no faster than its frames" {
  run_as_written()
  set_time_limit(120s)
  (columns, rows, rate) = each((80, 24, 20_000), (240, 67, 125_000))
  (Terminal.columns, Terminal.rows) = (columns, rows)
  var app = App { ..App.new(1), stage: :diving }
  run_over([Slowdown { start: 0s, end: 30s, rate }], 30s, edit app)
  expect 10 <= app.dive.ticks <= frames_taken() + 20
}

type Tenths = Int where 1 <= it <= 25
type Rate = Size where it <= 400_000

// Returns a replay of ten seconds that's playing from its start.
fn playing_replay() -> App {
  var app = App.new(1)
  for _ in 0..200 { app.tick() }
  app.surface()
  app.open_replay()
  if edit app.stage is :replaying(watched) { watched.play_or_stop() }
  app
}

fn ticks_shown(app: App) -> Size {
  if app.stage is :replaying(watched) { watched.frame() } else { app.dive.ticks }
}

test "however a link slows or freezes, a dive or a replay waits for it, and never hurries" (
  spells: [(Tenths, Rate?); 2],
  is_replay: Bool,
) {
  run_as_written()
  set_time_limit(120s)
  var app = if is_replay { playing_replay() } else { App { ..App.new(1), stage: :diving } }

  // The link is fast for a fifth of a second before each slowdown, and after the last.
  var slowdowns = List<Slowdown>(), start = 200ms
  for (tenths, rate) in spells {
    slowdowns.push(Slowdown { start, end: start + 100ms * tenths, rate: rate else 0 })
    start += 100ms * tenths + 200ms
  }

  run_over(slowdowns, start, edit app)

  // The game is at most one frame ahead, since a real terminal's buffer needs the rest of a second.
  expect ticks_shown(app) <= frames_taken()

  // It has 20 ticks for each second that the link is fast, and makes up for none that it froze.
  expect ticks_shown(app) >= 4 * (spells.size + 1) - 1
  frozen_tenths = spells.sum(((tenths, rate)) => if (rate else 0) == 0 { tenths } else { 0 })
  expect ticks_shown(app) <= start.ms() / 50 - 2 * frozen_tenths + 2 * spells.size
}
