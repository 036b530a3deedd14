// Steps the primary, the standby and the receiver through simulated time, a microsecond at a time.
part proofs/simulation

import random
import ./audit { Audit, Violation }
import ./bytecode { Program }
import ./driver { Driver }
import ./history { History }
import ./inputs { Input }
import ./kernel { ImpossibleEvent, Kernel, Output }
import ./network { Network }
import ./primary { Primary }
import ./receiver { Receiver }
import ./settings { Settings }
import ./standby { Standby }
import ./workload { TooMuchWork }

pub type Machine = primary | standby
pub data Delivery { at: Duration, sender: Machine }

// The run outlasted the 2^56 microseconds that a clock reading holds.
pub data OutOfTime {}

pub type Simulation {
  pub readonly primary: Primary,
  pub readonly standby: Standby,
  pub readonly receiver: Receiver = Receiver(),
  pub readonly audit: Audit = Audit(),
  network: Network,
  seed: Int,
  pub readonly now: Duration = 0s,
  pub readonly crash_at: Duration?,
  stop_at: Duration?,
  pub readonly has_crashed: Bool = false,
  pub readonly deliveries: List<Delivery> = [],  // One for each output that was accepted.
  pub readonly repeats: Size = 0,
  pub readonly most_instructions_behind: Int = 0,
}

// Runs until the service has shut down, and the receiver has all of its output.
pub fn run(
  program: Program,
  inputs: [Input],
  settings: Settings,
  crash_at: Duration?,
  keeps_history: Bool = false,
) -> Simulation fails Violation | OutOfTime | TooMuchWork {
  // The receiver ends up with just the outputs that the surviving kernel made, the last included,
  // and that kernel was given the inputs once each and in order.
  claim if succeeds {
    result.standby.history.explains(result.standby.kernel)
      and result.receiver.accepted == result.standby.history.outputs()
      and result.standby.history.follows(inputs)
  }

  // That kernel booted with this program.
  claim if succeeds { identical(result.standby.history.boot, Kernel(program)) }

  // Each machine is told to stop just when the user asked.
  claim before Driver.advance(driver, _, _, _, _) { driver.stop_at == settings.stop_at }

  // Every heartbeat is simulated, so no run starts that could wait over a billion of them for its
  // last input, or over a million for a message.
  claim before Simulation.finish(_, _) {
    is_within_reach(inputs, settings) and has_short_delays(settings)
  }

  // No other run is refused.
  claim if fails TooMuchWork(_) {
    not (is_within_reach(inputs, settings) and has_short_delays(settings))
  }

  workload.check_run(inputs, settings)
  var world = Simulation(program, settings, crash_at)
  world.audit = Audit(keeps_history)
  world.finish(inputs)
  world
}

fn Simulation.new(program: Program, settings: Settings, crash_at: Duration?) -> Simulation {
  claim result.is_sound() and result.is_on_time()

  Simulation {
    primary: Primary(program, settings, random.stream(settings.seed, 0)),
    standby: Standby(program, settings, random.stream(settings.seed, 1)),
    network: Network(settings, random.stream(settings.seed, 2)),
    seed: settings.seed,
    crash_at,
    stop_at: settings.stop_at,
  }
}

fn Simulation.finish(edit self, inputs: [Input]) fails Violation | OutOfTime {
  proved require @is_sound() and @follows(inputs) and @is_on_time()
  claim if succeeds {
    @is_sound() and @follows(inputs) and @receiver.accepted == @standby.history.outputs()
  }

  loop {
    // Skipping quiet time never skips a heartbeat.
    invariant @is_sound() and @follows(inputs) and @is_on_time()

    @tick(inputs)
    if @is_over() { return @audit_ending(inputs) }
    @now = @next_busy_time(inputs)
    if Size.of(@now.micros()) is none { fail OutOfTime {} }
  }
}

fn Simulation.audit_ending(self, inputs: [Input]) fails Violation {
  @audit.ended(@receiver.accepted.size)

  // The last event is the shutdown, which may be long before the last message arrives.
  was_stopped = @stop_at is some(deadline) and @audit.last_event_at >= deadline
  if not was_stopped { @audit.ran_out_of_work(@standby.kernel, inputs) }
}

// Every output that can still reach the receiver has to do so, or a contradiction could go unseen.
fn Simulation.is_over(self) -> Bool {
  @standby.is_done()
    and (@has_crashed or not @primary.is_holding_output())
    and @network.primary.outputs.next_arrival() is none
    and @network.standby.outputs.next_arrival() is none
}

// Skips the microseconds in which a tick would change nothing.
fn Simulation.next_busy_time(self, inputs: [Input]) -> Duration {
  var earliest = @standby.wakes_at(inputs)
  keep_earlier(edit earliest, @network.log.next_arrival())
  keep_earlier(edit earliest, @network.primary.outputs.next_arrival())
  keep_earlier(edit earliest, @network.standby.outputs.next_arrival())
  keep_earlier(edit earliest, @network.standby.receipts.next_arrival())
  if not @has_crashed {
    keep_earlier(edit earliest, @primary.wakes_at(inputs))
    keep_earlier(edit earliest, @network.acks.next_arrival())
    keep_earlier(edit earliest, @network.primary.receipts.next_arrival())
    keep_earlier(edit earliest, @crash_at)
  }

  max(@now + 1us, earliest else panic("a run that isn't over has something to wait for"))
}

fn keep_earlier(edit earliest: Duration?, other: Duration?) {
  if other is some(time) { earliest = min(time, earliest else time) }
}

fn Simulation.tick(edit self, inputs: [Input]) fails Violation {
  proved require @is_sound() and @follows(inputs) and @is_on_time()
  claim if succeeds { @is_sound() and @follows(inputs) and @is_on_time() }
  claim if succeeds and not @has_crashed { @now < @primary.heartbeat_at }

  // Each kernel is what replaying its own events gives, and until the takeover, the standby's
  // events are the start of the primary's. So the standby is just as the primary was at that point.
  claim if succeeds {
    @primary.history.explains(@primary.kernel)
      and @standby.history.explains(@standby.kernel)
      and (old @standby.role is :in_charge(_) or @standby.history.is_start_of(@primary.history))
  }

  // The standby never drops or rewrites a record that it holds.
  claim if succeeds { (old @standby).log().is_start_of(@standby.log()) }

  // The standby forgets no output that the receiver lacks, and contradicts none that it has.
  claim if succeeds {
    @standby.forgotten() <= @receiver.accepted.size
      and @receiver.accepted.is_prefix_of(@standby.log().outputs())
  }

  claim if succeeds and @standby.is_done() { @receiver.accepted == @standby.history.outputs() }

  // The inputs are delivered once each and in order, before a takeover and after it.
  claim if succeeds { @standby.history.follows(inputs) }

  // Whichever machine is in charge goes by the true time, for its tasks, its inputs and its stop.
  claim before Driver.advance(driver, _, _, time, _) {
    time == old @now and driver.stop_at == old @stop_at
  }

  if @crash_at is some(due) and @now == due { @crash() }
  if not @has_crashed { @run_primary(inputs) }
  @run_standby(inputs)
  @deliver(:primary)
  @deliver(:standby)
  proof accepted_in_order(@receiver, @standby.log())
}

fn Simulation.crash(edit self) {
  proved require @is_sound()
  claim @is_sound()

  @has_crashed = true

  // Each crash time has a stream of its own, after the three that `new` gives out.
  var rng = random.stream(@seed, 3 + @now.micros())
  @network.cut_off_primary(edit rng)
}

fn Simulation.run_primary(edit self, inputs: [Input]) fails Violation {
  proved require @is_sound() and @follows(inputs) and @is_on_time() and not @has_crashed
  claim if succeeds { @is_sound() and @follows(inputs) and @is_on_time() }
  claim if succeeds { @now < @primary.heartbeat_at }

  // Whatever the primary has sent, replaying the records that the standby holds would send too.
  claim if succeeds {
    every output in @network.primary.outputs.messages() { @standby.log().causes(output) }
  }

  now = @now
  prove Size.of(@standby.log().records.size) is not none
  @primary.release(now, edit @network, output => @audit.released(now, output, @standby.records()))
  prove @primary.history.up_to(@primary.ack.records).is_start_of(@standby.log())
  prove @is_sound()
  @primary.run(now, inputs, edit @network, (take checkpoint) => @audit.logged(now, checkpoint))
  behind = @primary.kernel.instructions - @standby.kernel.instructions
  @most_instructions_behind = max(@most_instructions_behind, behind)
}

fn Simulation.run_standby(edit self, inputs: [Input]) fails Violation {
  proved require @is_sound() and @follows(inputs) and @is_on_time()
  claim if succeeds { @is_sound() and @follows(inputs) and @is_on_time() }
  claim if succeeds and @standby.is_done() { @standby.log().records == @standby.history.records }
  claim if succeeds { (old @standby).log().is_start_of(@standby.log()) }
  claim if succeeds and old @standby.role is not :in_charge(_) {
    @standby.history.is_start_of(@primary.history)
  }

  // The check at the end never fires: the standby gives up only on a primary that has crashed.
  claim never fails :deposed

  now = @now
  @standby.run(now, inputs, edit @network, (checkpoint, source) => {
    match source {
      :log => @audit.replayed(now, checkpoint)
      :driver => @audit.raised_on_standby(now)
    }

    @audit.applied_on_standby(checkpoint.event, inputs)
  }) catch ImpossibleEvent(_) {
    fail Violation.diverged(@standby.kernel.position + 1)
  }

  prove (old @standby).role is :in_charge(_) or @standby.history.is_start_of(@primary.history)
  if not @has_crashed and @standby.role is not :following { fail :deposed }
}

fn Simulation.deliver(edit self, sender: Machine) fails Violation {
  proved require @is_sound()
  claim @is_sound()

  // Neither machine ever sends the receiver a gap, or a second version of an output.
  claim succeeds

  edit connection = if sender is :primary { @network.primary } else { @network.standby }
  while connection.outputs.receive(@now) is some(output) {
    invariant @is_sound()

    match @receiver.offer(output) {
      :accepted => @deliveries.push(Delivery { at: @now, sender })
      :repeat => @repeats += 1
      :contradiction => fail :contradicted(output.number)
      :gap => fail :skipped(@receiver.accepted.size + 1)
    }

    connection.receipts.send(@now, @receiver.accepted.size)
  }
}

// The rest of this file defines the words that its claims use.

spec fn is_within_reach(inputs: [Input], settings: Settings) -> Bool {
  last = inputs.last() else return true
  reach = 1_000_000_000 * settings.heartbeat.micros()
  last.at.micros() <= reach or (settings.stop_at is some(stop) and stop.micros() <= reach)
}

spec fn has_short_delays(settings: Settings) -> Bool {
  settings.latency.micros() + settings.jitter.micros() <= 1_000_000 * settings.heartbeat.micros()
}
