// The limits on how much a run or a sweep takes on. Beyond them, it would in effect never finish.
import ./driver { Interval }
import ./inputs { Input }
import ./settings { Settings }

const max_heartbeats_to_last_input = 1_000_000_000
const max_heartbeats_in_flight = 1_000_000
const max_crash_times = 1_000_000

pub type TooMuchWork = late_input | long_delay | many_crashes(count: Int, least_step: Duration)

pub fn TooMuchWork.message(self) -> Text {
  match self {
    :late_input => {
      limit = max_heartbeats_to_last_input.with_commas()
      "the last input is more than {limit} times --heartbeat away, as times count from boot"
    }
    :long_delay => {
      limit = max_heartbeats_in_flight.with_commas()
      "--latency plus --jitter is more than {limit} times --heartbeat"
    }
    :many_crashes(count, least_step) => {
      limit = max_crash_times.with_commas()
      advice = "use at least --step {least_step.micros()}us"
      "{count.with_commas()} crash times are more than a sweep's {limit}: {advice}"
    }
  }
}

pub fn check_run(inputs: [Input], settings: Settings) fails TooMuchWork {
  if inputs.last() is some(last) {
    waits_until = min(last.at, settings.stop_at else last.at)
    if waits_until > max_heartbeats_to_last_input * settings.heartbeat { fail :late_input }
  }

  longest_delay = settings.latency + settings.jitter
  if longest_delay > max_heartbeats_in_flight * settings.heartbeat { fail :long_delay }
}

// How many multiples of `step` there are from 0 to `end`, including both.
pub fn count_crash_times(end: Duration, step: Interval) -> Int fails TooMuchWork {
  require end >= 0s

  // The last crash is within a step of the end.
  claim if succeeds {
    (result - 1) * step.micros() <= end.micros() < result * step.micros()
  }

  // It refuses just when the 1,000,001st crash would come in time.
  claim fails == (1_000_000 * step.micros() <= end.micros())

  // The step that it advises would be allowed, and one that's a microsecond less wouldn't.
  claim if fails :many_crashes(_, least) {
    1_000_000 * (least.micros() - 1) <= end.micros() < 1_000_000 * least.micros()
  }

  count = end / step + 1
  if count > max_crash_times { fail :many_crashes(count, end / max_crash_times + 1us) }
  count
}
