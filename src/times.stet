// Simulated time, which counts from boot.

// A time in an input file or an option. The limit is well within what a clock reading holds.
pub const longest_time = 100 * 365 * 24h
pub type Time = Duration where 0s <= it <= longest_time, "must be from 0s to 100 years"
pub type Interval = Duration where 1us <= it <= longest_time, "must be from 1us to 100 years"

pub fn keep_earlier(edit earliest: Duration?, other: Duration?) {
  if other is some(time) { earliest = min(time, earliest else time) }
}
