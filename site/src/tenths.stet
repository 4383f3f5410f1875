// Time as it's shown and scored, in tenths of a second. The player's clock counts milliseconds, as
// a plain Int, and only this file converts them.

pub type Tenths = distinct Int

const ms_in_a_tenth = 100

// Drops what's left over, as a stopwatch does.
pub fn whole_tenths(ms: Int) -> Tenths { Tenths(ms / ms_in_a_tenth) }

pub fn nearest_tenths(ms: Int) -> Tenths { whole_tenths(ms + ms_in_a_tenth / 2) }

// Gives a number of seconds, such as "65.3".
pub fn seconds_text(time: Tenths) -> Text { "{Int(time) / 10}.{Int(time) % 10}" }

// Gives what a stopwatch would show, such as "1:05.3".
pub fn clock_text(time: Tenths) -> Text {
  seconds = Int(time) / 10
  "{seconds / 60}:{(seconds % 60).zero_pad(2)}.{Int(time) % 10}"
}

expect [549, 550, 9_950, 72_000].map(ms => seconds_text(nearest_tenths(ms)))
  == ["0.5", "0.6", "10.0", "72.0"]

expect [0, 9_999, 65_300].map(ms => clock_text(whole_tenths(ms))) == ["0:00.0", "0:09.9", "1:05.3"]
