// The timer, the clock, the input device and the scheduler of the machine that's in charge. Every
// choice that a standby couldn't repeat is made here, and comes out as an event.
import random
import ./event_log { Event }
import ./inputs { Input }
import ./kernel { Checkpoint, Kernel, stretches_join }
import ./times { Interval, Time }

pub type Driver {
  rng: random.Rng,
  quantum: Interval,
  pub readonly stop_at: Time?,
  pub readonly clock_at_boot: Time,
  timer_at: Duration = 0s,
  interrupt_at: Size? = none,  // Once the timer is due, the instruction count that it interrupts.
  device_free_at: Duration = 0s,
}

pub fn Driver.new(
  rng: random.Rng,
  quantum: Interval,
  stop_at: Time?,
  clock_at_boot: Time,
) -> Driver {
  Driver { rng, quantum, stop_at, clock_at_boot }
}

// Runs the kernel up to its next event and applies that, spending instructions from `budget`.
// Returns none when nothing more happens in this microsecond. One microsecond can take years to
// simulate, so it also stops as soon as the kernel is over `max_instructions`. A smaller budget
// wouldn't do for that, since the budget decides where a timer interrupt lands.
pub fn Driver.advance(
  edit self,
  edit kernel: Kernel,
  inputs: [Input],
  now: Duration,
  max_instructions: Int?,
  edit budget: Size,
) -> Checkpoint? {
  // The kernel only runs, and then takes at most the one event that's returned.
  claim kernel.comes_from(old kernel, result)

  // The only input that it delivers is the first that this kernel hasn't had.
  claim if result is some(checkpoint) and checkpoint.event is :input(value) {
    inputs.get(old kernel.inputs) is some(input) and input.value == value and input.at <= now
  }

  // A task reads this machine's clock, unless that's behind the reading before.
  claim if result is some(checkpoint) and checkpoint.event is :clock(_) {
    kernel.clock == max(@clock_at_boot.micros() + now.micros(), old kernel.clock)
  }

  // Whichever machine took that reading, time never goes backward for the tasks.
  claim kernel.clock >= old kernel.clock

  // Unless it's told to stop, it shuts down only when no task is ready or has an input to wait for.
  claim if result is some(checkpoint) and checkpoint.event is :shutdown {
    (@stop_at is some(deadline) and now >= deadline) or every task in kernel.tasks {
      task.status is not :ready
        and (task.status is not :awaiting_input
          or (kernel.inbox.is_empty() and kernel.inputs >= inputs.size))
    }
  }

  loop {
    invariant kernel.comes_from(old kernel, none)

    if @due_event(kernel, inputs, now, budget) is some(event) {
      return kernel.apply(event) catch _ { panic("the driver only raises events that fit") }
    }

    if budget == 0 or kernel.mode is not :running { return none }
    var stretch = if @interrupt_at is some(count) { count - kernel.instructions } else { budget }
    if max_instructions is some(limit) {
      if kernel.instructions > limit { return none }
      stretch = min(stretch, limit + 1 - kernel.instructions)
    }

    spec start = kernel
    budget -= kernel.run(stretch)
    proof stretches_join(
      old kernel,
      start.instructions - old kernel.instructions,
      kernel.instructions - start.instructions,
    )
  }
}

fn Driver.due_event(
  edit self,
  kernel: Kernel,
  inputs: [Input],
  now: Duration,
  budget: Size,
) -> Event? {
  // A trap is answered even with no budget left, since its instruction has been paid for.
  match kernel.mode {
    // A takeover can leave this clock behind the last reading, which stands until it catches up.
    :reading_clock(_) => return :clock(max((@clock_at_boot + now).micros() - kernel.clock, 0))
    :sending(_) => return :output
    :off => return none
    :idle | :running => if budget == 0 { return none }
  }

  if @stop_at is some(deadline) and now >= deadline { return :shutdown }

  // The kernel's own count says which input is next, so a standby resumes at the right one.
  if inputs.get(kernel.inputs) is some(input) and now >= max(input.at, @device_free_at) {
    @device_free_at = now + 1us
    return :input(input.value)
  }

  if kernel.mode is :idle {
    task = kernel.next_in_turn() else {
      return if expects_input(kernel, inputs) { none } else { :shutdown }
    }

    @set_timer(now)
    return :dispatch(task)
  }

  if now < @timer_at { return none }

  // Any instruction of this microsecond may be the one. Always taking the first would keep hitting
  // the same place in a loop whose length divides the speed.
  if @interrupt_at is none { @interrupt_at = kernel.instructions + @rng.below(budget) }
  if @interrupt_at != kernel.instructions { return none }
  @set_timer(now)

  // A timer interrupt that switches nothing leaves no trace, so it isn't logged.
  if kernel.next_in_turn() is some(task) and task != kernel.current { :preempt(task) } else { none }
}

fn expects_input(kernel: Kernel, inputs: [Input]) -> Bool {
  kernel.inputs < inputs.size and kernel.tasks.any(task => task.status is :awaiting_input)
}

// Time slices vary at random around the quantum.
fn Driver.set_timer(edit self, now: Duration) {
  @interrupt_at = none
  @timer_at = now + @rng.between(1, 2 * @quantum.micros() - 1) * 1us
}

// The earliest that `advance` has anything to do, which may be in the past, or none if it never
// has.
pub fn Driver.wakes_at(self, kernel: Kernel, inputs: [Input]) -> Duration? {
  if kernel.mode is :off { return none }
  is_blocked = kernel.mode is :idle and kernel.next_in_turn() is none
  if not (is_blocked and expects_input(kernel, inputs)) { return 0s }
  input_at = inputs[kernel.inputs].at
  min(input_at, @stop_at else input_at)
}
