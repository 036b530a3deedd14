// The limits on how much a run or a sweep takes on. Beyond them, it would in effect never finish.
import ./inputs { Input }
import ./settings { Settings }
import ./times { Interval }

const max_heartbeats_to_last_input = 1_000_000_000
const max_heartbeats_in_flight = 1_000_000
const max_crash_times = 1_000_000

pub type TooMuchWork = late_input | long_delay | many_crashes(count: Int, least_step: Duration)

pub fn TooMuchWork.message(self) -> Text {
  match self {
    :late_input => {
      limit = max_heartbeats_to_last_input.with_commas()
      "the last input is more than {limit} times --heartbeat away, as times count from boot"
    }
    :long_delay => {
      limit = max_heartbeats_in_flight.with_commas()
      "--latency plus --jitter is more than {limit} times --heartbeat"
    }
    :many_crashes(count, least_step) => {
      limit = max_crash_times.with_commas()
      advice = "use at least --step {least_step.micros()}us"
      "{count.with_commas()} crash times are more than a sweep's {limit}: {advice}"
    }
  }
}

// What a sweep allows one of its runs. A crash can undo instructions, which End then leaves out. So
// they're sure to count only from the run's last crash on, which is the one that the sweep adds.
pub data InstructionLimit { instructions: Int, from_crash_at: Duration }

// `baseline` is the instruction count of the run with just the given crashes.
pub fn instruction_limit(
  baseline: Size,
  settings: Settings,
  added_crash_at: Duration,
) -> InstructionLimit? {
  if settings.stop_at is not none { return none }
  InstructionLimit { instructions: 10 * baseline + 10_000_000, from_crash_at: added_crash_at }
}

// A run went over this limit.
pub data Runaway { limit: InstructionLimit }

pub fn Runaway.message(self) -> Text {
  crash = "a crash at {@limit.from_crash_at.micros()}us"
  "{crash} made a run go over {@limit.instructions.with_commas()} instructions: use --stop-at"
}

pub fn check_run(inputs: [Input], settings: Settings) fails TooMuchWork {
  if inputs.last() is some(last) {
    waits_until = min(last.at, settings.stop_at else last.at)
    if waits_until > max_heartbeats_to_last_input * settings.heartbeat { fail :late_input }
  }

  longest_delay = settings.latency + settings.jitter
  if longest_delay > max_heartbeats_in_flight * settings.heartbeat { fail :long_delay }
}

// How many multiples of `step` there are from `start` to `end`, including both.
pub fn count_crash_times(end: Duration, step: Interval, start: Duration = 0s) -> Int
    fails TooMuchWork {
  require 0s <= start <= end

  // The last crash is within a step of the end.
  claim if succeeds {
    nth_crash(result, start, step.micros())
      <= end.micros()
      < nth_crash(result + 1, start, step.micros())
  }

  // It refuses just when the 1,000,001st crash would come in time.
  claim fails == (nth_crash(1_000_001, start, step.micros()) <= end.micros())

  // The step that it advises would be allowed, and none that's less would.
  claim if fails :many_crashes(_, least) {
    end.micros() < nth_crash(1_000_001, start, least.micros())
      and every less in 1..least.micros() { nth_crash(1_000_001, start, less) <= end.micros() }
  }

  count = multiples(start.micros(), end.micros(), step.micros())
  if count > max_crash_times {
    fail :many_crashes(count, least_step(start.micros(), end.micros()) * 1us)
  }

  count
}

fn multiples(start: Int, end: Int, step: Int) -> Int { end / step - start.ceil_div(step) + 1 }

// Where the multiples fall can make a difference of one, so the steps near the answer are each
// tried.
fn least_step(start: Int, end: Int) -> Int {
  var step = (end - start) / (max_crash_times + 1) + 1
  while multiples(start, end, step) > max_crash_times { step += 1 }
  step
}

// The time of a sweep's nth crash, counting from 1, in microseconds.
spec fn nth_crash(n: Int, start: Duration, step: Int) -> Int {
  (start.micros().ceil_div(step) + n - 1) * step
}
