// Tries the promise that the standby can continue at any moment, with one run for each crash time.
import ./audit { Violation }
import ./bytecode { Program }
import ./driver { Interval }
import ./inputs { Input }
import ./settings { Settings }
import ./simulation { Simulation }
import ./workload

pub data Summary {
  runs: Size = 0,
  last_crash_at: Duration = 0s,
  takeovers: Size = 0,
  longest_outage: Duration = 0s,
  runs_with_lost_records: Size = 0,
  runs_with_repeats: Size = 0,
}

pub data BrokenByCrash { at: Duration, violation: Violation }

pub fn run(program: Program, inputs: [Input], settings: Settings, step: Interval) -> Summary {
  // It makes one run with no crash, and at most a million with one.
  claim simulation.run.calls.size <= 1 + 1_000_000

  end = simulation.run(program, inputs, settings, []).now
  var summary = Summary {}
  for index in 0..workload.count_crash_times(end, step) {
    at = index * step
    world = simulation.run(program, inputs, settings, [at]) catch Violation(violation) {
      fail BrokenByCrash { at, violation }
    }

    summary.add(at, world)
  }

  summary
}

fn Summary.add(edit self, crash_at: Duration, world: Simulation) {
  @runs += 1
  @last_crash_at = crash_at
  if world.repeats > 0 { @runs_with_repeats += 1 }
  if world.standby.role is :in_charge(takeover) {
    @takeovers += 1
    @longest_outage = max(@longest_outage, takeover.resumed_at - crash_at)
    if takeover.position < world.primary.kernel.position { @runs_with_lost_records += 1 }
  }
}
