// Watches both machines from outside the simulation, to check the rules and measure the delays.
// Neither machine learns anything from it.
import ./event_log { Event }
import ./inputs { Input }
import ./kernel { Checkpoint, Kernel, Output, Task }

pub type Violation =
  | diverged(position: Int)
  | released_early(number: Int)
  | contradicted(number: Int)
  | skipped(number: Int)
  | misdelivered(input: Int)
  | deposed
  | stopped_early

pub fn Violation.message(self) -> Text {
  match self {
    :diverged(position) => "the machines differ at log position {position}"
    :released_early(number) => "output {number} left before the standby had its record"
    :contradicted(number) => "the machines disagree about output {number}"
    :skipped(number) => "output {number} was skipped"
    :misdelivered(input) => "input {input} wasn't delivered once, in its turn"
    :deposed => "the standby gave up on a live primary"
    :stopped_early => "the service shut down with work left to do"
  }
}

pub type Delays { count: Size = 0, total_micros: i128 = 0, pub readonly longest: Duration = 0s }

fn Delays.add(edit self, delay: Duration) {
  @count += 1
  @total_micros += delay.micros()
  @longest = max(@longest, delay)
}

pub fn Delays.mean(self) -> Duration? {
  if @count == 0 { none } else { Int(@total_micros / @count) * 1us }
}

pub data EventCounts {
  preemptions: Size = 0,
  dispatches: Size = 0,
  inputs: Size = 0,
  clock_readings: Size = 0,
  outputs: Size = 0,
  markers: Size = 0,
}

pub fn EventCounts.total(self) -> Int {
  @preemptions + @dispatches + @inputs + @clock_readings + @outputs + @markers
}

pub data Logged {
  at: Duration,
  position: Size,
  instructions: Size,
  event: Event,
  was_replayed: Bool = false,
}

data Unmatched { logged_at: Duration, checkpoint: Checkpoint }
data Unreleased { logged_at: Duration, position: Size, output: Output }

// What one machine's events add up to. `last_event_at` is when the latest was first raised.
pub data Tally { inputs: Size = 0, outputs: Size = 0, last_event_at: Duration = 0s }

fn Tally.add(edit self, event: Event, inputs: [Input]) fails Violation {
  claim never fails :deposed

  if event is :output { @outputs += 1 }
  if event is :input(value) {
    if inputs.get(@inputs)?.value != value { fail :misdelivered(@inputs + 1) }
    @inputs += 1
  }
}

pub type Audit {
  unmatched: Deque<Unmatched> = Deque(),
  unreleased: Deque<Unreleased> = Deque(),
  pub readonly listing: List<Logged>?,  // Every primary's whole log, for --show-log.
  pub readonly events: EventCounts = EventCounts {},
  pub readonly matched: Size = 0,
  pub readonly replay_lag: Delays = Delays {},
  pub readonly output_hold: Delays = Delays {},
  pub readonly tally: Tally = Tally {},  // The service's.
  superseded: List<Tally> = [],          // That of each primary whose standby took charge.
}

pub fn Audit.new(keeps_listing: Bool = false) -> Audit {
  Audit { listing: if keeps_listing { List<Logged>() } else { none } }
}

pub fn Audit.logged(edit self, now: Duration, take checkpoint: Checkpoint) {
  match checkpoint.event {
    :preempt(_) => @events.preemptions += 1
    :dispatch(_) => @events.dispatches += 1
    :input(_) => @events.inputs += 1
    :clock(_) => @events.clock_readings += 1
    :output => @events.outputs += 1
    :progress | :shutdown => @events.markers += 1
  }

  if checkpoint.output is some(output) {
    @unreleased.push_back(Unreleased { logged_at: now, position: checkpoint.position, output })
  }

  if edit @listing is some(listing) {
    listing.push(Logged {
      at: now,
      position: checkpoint.position,
      instructions: checkpoint.instructions,
      event: checkpoint.event,
    })
  }

  @unmatched.push_back(Unmatched { logged_at: now, checkpoint })
}

// A new pair starts. What the old primary logged or held, and never got out, is gone for good.
pub fn Audit.copied(edit self, primary: Kernel, spare: Kernel) fails Violation {
  if primary != spare { fail :diverged(primary.position) }
  @unmatched.clear()
  @unreleased.clear()
}

// Both memories start the same, so equal writes at every position mean equal memories.
pub fn Audit.replayed(edit self, now: Duration, checkpoint: Checkpoint) fails Violation {
  claim never fails :deposed

  primary = @unmatched.pop_front() else fail :diverged(checkpoint.position)
  if primary.checkpoint != checkpoint { fail :diverged(checkpoint.position) }
  @matched += 1
  if edit @listing is some(listing) {
    listing[listing.size - @unmatched.size - 1].was_replayed = true
  }

  @replay_lag.add(now - primary.logged_at)
  @tally.last_event_at = primary.logged_at
}

pub fn Audit.raised_on_standby(edit self, now: Duration) { @tally.last_event_at = now }

// A standby outlives its primary, and a spare goes on from its copy. So the events that each
// replays, and then those that it raises itself, are the service's.
pub fn Audit.applied_on_standby(edit self, event: Event, inputs: [Input]) fails Violation {
  claim never fails :deposed

  @tally.add(event, inputs)
}

// From here on the standby's events may differ from the primary's.
pub fn Audit.took_over(edit self, inputs: [Input]) fails Violation {
  @superseded.push(@primary_tally(inputs))
}

// The work of this pair's primary stands as the service's. The first pair is 0.
pub fn Audit.ended_on_primary(edit self, pair: Size, inputs: [Input]) fails Violation {
  @tally = @superseded.get(pair) else @primary_tally(inputs)
}

// Until a takeover, that's the standby's, and then the records that it hasn't replayed.
fn Audit.primary_tally(self, inputs: [Input]) -> Tally fails Violation {
  claim never fails :deposed

  var tally = @tally
  for primary in @unmatched {
    tally.add(primary.checkpoint.event, inputs)
    tally.last_event_at = primary.logged_at
  }

  tally
}

// The receiver can't see a gap after its last output, so the end of a run is checked here.
pub fn Audit.ended(self, accepted: Size) fails Violation {
  if accepted < @tally.outputs { fail :skipped(accepted + 1) }
  if accepted > @tally.outputs { fail :contradicted(@tally.outputs + 1) }
}

// For a service that shut down by itself.
pub fn Audit.ran_out_of_work(self, kernel: Kernel, inputs: [Input]) fails Violation {
  if kernel.tasks.any(task => @is_unfinished(task, kernel, inputs.size)) { fail :stopped_early }
}

// This doesn't ask the scheduler, which chose to shut down.
pub fn Audit.is_unfinished(self, task: Task, kernel: Kernel, input_count: Size) -> Bool {
  match task.status {
    :ready => true
    :awaiting_input => @tally.inputs < input_count or not kernel.inbox.is_empty()
    :halted | :faulted(_) => false
  }
}

// `standby_records` is what the standby really has, and not what the primary believes that it has.
pub fn Audit.released(edit self, now: Duration, output: Output, standby_records: Size)
    fails Violation {
  oldest = @unreleased.pop_front() else fail :released_early(output.number)
  if oldest.output != output { fail :skipped(oldest.output.number) }
  if oldest.position > standby_records { fail :released_early(output.number) }
  @output_hold.add(now - oldest.logged_at)
}
