// Tries the promise that the standby can continue at any moment, with one run for each crash time.
// Each run has the crashes that were given, and then the one that the sweep adds.
import ./audit { Violation }
import ./bytecode { Program }
import ./inputs { Input }
import ./settings { Settings }
import ./simulation { Machine, Simulation, successor }
import ./times { Interval }
import ./workload

// These counts describe only the added crash.
pub data Summary {
  follows_crashes: Bool,
  runs: Size = 0,
  first_crash_at: Duration,
  last_crash_at: Duration = 0s,
  takeovers: Size = 0,
  longest_outage: Duration = 0s,
  runs_with_lost_service: Size = 0,
  runs_with_lost_records: Size = 0,
  runs_with_repeats: Size = 0,
  faults: Harm? = none,
  unfinished: Harm? = none,
}

// The runs in which a task met a fate that it doesn't meet with just the given crashes.
pub data Harm { runs: Size, first_crash_at: Duration }

pub data BrokenByCrash { at: Duration, violation: Violation }

pub table NothingToTry | message: Str {
  service_lost         | "the crashes given by --crash-at already lose the service"
  no_time_left         | "no multiple of --step comes after the last --crash-at, and by the end of the run"
}

pub fn run(
  program: Program,
  inputs: [Input],
  settings: Settings,
  step: Interval,
  given: [Duration],
) -> Summary {
  // It makes one run with just the given crashes, and at most a million with one more.
  claim simulation.run.calls.size <= 1 + 1_000_000

  baseline = simulation.run(program, inputs, settings, given)
  if baseline.is_lost() { fail NothingToTry.service_lost }
  start = if given.last() is some(last) { last + 1us } else { 0s }
  first = start.micros().ceil_div(step.micros()) * step
  if first > baseline.now { fail NothingToTry.no_time_left }

  var summary = Summary { follows_crashes: not given.is_empty(), first_crash_at: first }
  for index in 0..workload.count_crash_times(baseline.now, step, start) {
    at = first + index * step
    limit = workload.instruction_limit(baseline.reported_kernel().instructions, settings, at)
    world = simulation.run(
      program,
      inputs,
      settings,
      given + [at],
      limit: limit,
    ) catch Violation(violation) {
      fail BrokenByCrash { at, violation }
    }

    summary.add(at, given.size, world)
    summary.add_harm(at, world, baseline, inputs.size)
  }

  summary
}

fn Summary.add(edit self, crash_at: Duration, victim: Machine, world: Simulation) {
  @runs += 1
  @last_crash_at = crash_at
  if world.is_lost() { @runs_with_lost_service += 1 }
  if world.repeaters.has(successor(victim)) { @runs_with_repeats += 1 }
  if world.takeover_from(victim) is some(takeover) {
    @takeovers += 1
    @longest_outage = max(@longest_outage, takeover.resumed_at - crash_at)
    if takeover.position < world.crashes[victim].position { @runs_with_lost_records += 1 }
  }
}

fn Summary.add_harm(
  edit self,
  crash_at: Duration,
  world: Simulation,
  baseline: Simulation,
  input_count: Size,
) {
  if world.is_lost() { return }
  if not baseline.faulted_tasks().has_all(world.faulted_tasks()) { count(edit @faults, crash_at) }
  if not baseline.unfinished_tasks(input_count).has_all(world.unfinished_tasks(input_count)) {
    count(edit @unfinished, crash_at)
  }
}

fn count(edit harm: Harm?, crash_at: Duration) {
  if edit harm is some(seen) {
    seen.runs += 1
  } else {
    harm = Harm { runs: 1, first_crash_at: crash_at }
  }
}
