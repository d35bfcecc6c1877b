// The state of the interface. This module knows nothing about the terminal.
import ./dive { Dive }
import ./recording { Recording }
import ./replay { Replay }
import ./sea

// When a dive ends by itself, a Q that was meant to pause it mustn't quit for this long.
const quit_wait_ticks = 2 * sea.ticks_per_second

pub type Stage = briefing | diving | paused | report | replaying(Replay)

pub data App {
  site: u32,
  dive: Dive,
  // Every frame of the dive before the one that it's at.
  recording: Recording = Recording.new(),
  stage: Stage = :briefing,
  // The row of the report that's selected.
  selected: Size = 0,
  // The number of ticks until Q works on the report.
  quit_wait: Size = 0,
  // Whether the maps show the water's streaks. This outlasts a dive.
  shows_streaks: Bool = false,
}

pub fn App.new(site: u32) -> App { App { site, dive: Dive.new(site) } }

pub fn App.dive_at(edit self, site: u32) {
  self = App { ..App.new(site), stage: :diving, shows_streaks: @shows_streaks }
}

pub fn App.tick(edit self) {
  if @dive.ending() is none { @recording.add(@dive) }
  @dive.tick()
  if @dive.ending() is not none { (@stage, @quit_wait) = (:report, quit_wait_ticks) }
}

// Says whether a Q on the report is meant for that, and not for the dive that just ended.
pub fn App.can_quit(self) -> Bool { @quit_wait == 0 }

// Lets a tick's time pass after the dive, whether the report or a replay is showing.
pub fn App.tick_quit_wait(edit self) {
  if @quit_wait > 0 { @quit_wait -= 1 }
}

pub fn App.surface(edit self) {
  @dive.surface()
  @stage = :report
}

pub fn App.open_replay(edit self) {
  claim identical(self, App { ..old self, stage: @stage })

  @stage = :replaying(Replay.new(@recording, @dive, @selected))
}

pub fn App.close_replay(edit self) {
  if @stage is :replaying(watched) { @selected = watched.row }
  @stage = :report
}
