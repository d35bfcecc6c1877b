// Writes a number of ticks as minutes and seconds.
import ./sea

// Rounds up, so that a battery reads 0:00 only when it's flat.
pub fn clock(ticks: Int) -> Text { as_minutes(ticks.ceil_div(sea.ticks_per_second)) }

// Rounds down, so that the time taken and the battery's clock add up to the whole dive.
pub fn stopwatch(ticks: Size) -> Text { as_minutes(ticks / sea.ticks_per_second) }

fn as_minutes(seconds: Int) -> Text { "{seconds / 60}:{(seconds % 60).zero_pad(2)}" }

expect [0, 1, 20, 21, 4800].map(ticks => clock(ticks)) == ["0:00", "0:01", "0:01", "0:02", "4:00"]
