// Steps the primary, the standby and the receiver through simulated time, a microsecond at a time.
// A standby that brings in a spare becomes the primary of a new pair, with the spare as its
// standby.
part proofs/simulation

import random
import ./audit { Audit, Violation }
import ./bytecode { Program }
import ./driver { Driver }
import ./history { History }
import ./inputs { Input }
import ./kernel { ImpossibleEvent, Kernel, Output, Task }
import ./network { Connection, Network }
import ./primary { Primary }
import ./receiver { Receiver }
import ./settings { Settings }
import ./standby { Standby, Takeover }
import ./times { keep_earlier }
import ./workload { InstructionLimit, Runaway, TooMuchWork }

// Machines are numbered in the order that crashes hit them: the primary is 0, the standby 1,
// spare-1 is 2.
pub type Machine = Size

// The machine that stands by for this one, and takes over if it crashes.
pub fn successor(machine: Machine) -> Machine { machine + 1 }

pub data Delivery { at: Duration, sender: Machine }
pub data Crash { at: Duration, position: Size, instructions: Size }

// A fresh standby, and the copy that it starts from.
pub data Spare { machine: Machine, words: Size, arrives_at: Duration }

// The primary of an earlier pair, and what followed its crash.
data Retired {
  primary: Primary,        // As it was when it crashed.
  connection: Connection,  // Its last outputs may still be on their way.
  takeover: Takeover,      // How its successor took charge.
  spare: Spare,            // The machine that its successor then brought in.
}

// A crash with no successor ready takes the service down. If it had finished, that's no loss. The
// cases name the machine that finished it, or that was last in charge.
pub type Service = up | finished(Machine) | lost(Machine)

pub data LogSize { bytes: Size, instructions: Size }

// The run lasted over 2^56 microseconds.
pub data OutOfTime {}

pub type Simulation {
  pub readonly primary: Primary,
  pub readonly standby: Standby,
  retired: List<Retired> = [],  // Every machine before `primary`, by its number.
  pub readonly receiver: Receiver = Receiver(),
  pub readonly audit: Audit,
  network: Network,
  seed: Int,
  pub readonly now: Duration = 0s,
  pub readonly crash_times: List<Duration>,
  stop_at: Duration?,
  limit: InstructionLimit?,
  pub readonly crashes: List<Crash> = [],  // Of each machine that has crashed, by its number.
  pub readonly service: Service = :up,
  pub readonly deliveries: List<Delivery> = [],  // One for each output that was accepted.
  pub readonly repeats: Size = 0,
  pub readonly repeaters: Set<Machine> = Set(),  // Of each repeat's two senders, the later machine.
  pub readonly most_instructions_behind: Int = 0,
  first_kernel: ProofOnly<Kernel>,
  given_settings: ProofOnly<Settings>,
}

// Runs until the service has shut down or is lost, and the receiver has all that it will get. It
// gives up if it goes over `limit`.
pub fn run(
  program: Program,
  inputs: [Input],
  settings: Settings,
  crash_times: [Duration],
  keeps_listing: Bool = false,
  limit: InstructionLimit? = none,
) -> Simulation fails Violation | OutOfTime | TooMuchWork | Runaway {
  // Unless the service is lost, the receiver ends up with just the outputs that the reported
  // kernel made, the last included. That kernel was given the inputs once each and in order.
  claim if succeeds {
    result.reported_history().explains(result.reported_kernel())
      and (result.is_lost() or result.receiver.accepted == result.reported_history().outputs())
      and result.reported_history().follows(inputs)
  }

  // Lost or not, that kernel had made every output that was accepted.
  claim if succeeds {
    result.receiver.accepted.is_prefix_of(result.reported_history().outputs())
  }

  // It goes back, copy by copy, to one that booted with this program.
  claim if succeeds { result.reported_history().began_with(Kernel(program)) }

  // The service is lost only to a crash that was asked for, and that found no successor ready.
  claim if succeeds and result.is_lost() {
    result.crashed_as_asked(crash_times) and result.was_exposed()
  }

  // Any other run ends with a kernel that has shut down.
  claim if succeeds { result.is_lost() or result.reported_kernel().mode is :off }

  // Lost or not, the receiver has only outputs that the last standby's records cause, and in order.
  claim if succeeds {
    result.receiver.accepted.is_prefix_of(result.standby.log().outputs())
  }

  // Each machine is told to stop just when the user asked.
  claim before Driver.advance(driver, _, _, _, _, _) { driver.stop_at == settings.stop_at }

  // Tasks have the primary's clock until the first crash, and the standby's on every later machine.
  claim before Driver.advance(driver, _, _, time, _, _) {
    driver.clock_at_boot == clock_in_charge(settings, crash_times, time)
  }

  // Every heartbeat is simulated, so no run starts that could wait over a billion of them for its
  // last input, or over a million for a message.
  claim before Simulation.finish(_, _) {
    is_within_reach(inputs, settings) and has_short_delays(settings)
  }

  // No other run is refused.
  claim if fails TooMuchWork(_) {
    not (is_within_reach(inputs, settings) and has_short_delays(settings))
  }

  // No run ends over its limit on instructions, and none without one is given up.
  claim if succeeds and limit is some(given) {
    result.reported_kernel().instructions <= given.instructions
  }

  claim if fails Runaway(_) { limit is not none }

  workload.check_run(inputs, settings)
  var world = Simulation(program, settings, crash_times, keeps_listing, limit)
  world.finish(inputs)
  world
}

fn Simulation.new(
  program: Program,
  settings: Settings,
  crash_times: [Duration],
  keeps_listing: Bool = false,
  limit: InstructionLimit? = none,
) -> Simulation {
  claim result.is_sound() and result.is_on_time()
  claim identical(result.first_kernel, Kernel(program))

  Simulation {
    primary: Primary(program, settings, random.stream(settings.seed, 0)),
    standby: Standby(program, settings, random.stream(settings.seed, 1)),
    network: Network(settings, random.stream(settings.seed, 2)),
    audit: Audit(keeps_listing),
    first_kernel: proof_only(Kernel(program)),
    given_settings: proof_only(settings),
    seed: settings.seed,
    crash_times,
    stop_at: settings.stop_at,
    limit,
  }
}

fn Simulation.primary_number(self) -> Machine { @retired.size }
fn Simulation.standby_number(self) -> Machine { successor(@primary_number()) }

// This is about the current pair's primary, so it's false again after each copy.
fn Simulation.primary_has_crashed(self) -> Bool { @primary_number() < @crashes.size }

pub fn Simulation.is_lost(self) -> Bool { @service is :lost(_) }

pub fn Simulation.reported_kernel(self) -> read Kernel { @kernel_of(@reported_machine()) }

// The machine whose work stands as the service's, and which the report's End describes. While the
// service is up that's the standby, even if it's never in charge, since only what it has would
// survive a crash, and a run waits for it to catch up.
fn Simulation.reported_machine(self) -> Machine {
  match @service {
    :up => @standby_number()
    :finished(machine) | :lost(machine) => machine
  }
}

// The latest machine that chose its own events, whether or not it has crashed since.
fn Simulation.last_in_charge(self) -> Machine {
  if @standby.role is :in_charge(_) { @standby_number() } else { @primary_number() }
}

fn Simulation.kernel_of(self, machine: Machine) -> read Kernel {
  if @as_primary(machine) is some(primary) { primary.kernel } else { @standby.kernel }
}

// Every machine but the standby is a primary, or was one.
fn Simulation.as_primary(self, machine: Machine) -> read Primary? {
  if machine == @primary_number() { @primary } else { @retired.get(machine)?.primary }
}

pub fn Simulation.faulted_tasks(self) -> Set<Int> {
  @tasks_where(task => task.status is :faulted(_))
}

// The tasks that were stopped before they had finished.
pub fn Simulation.unfinished_tasks(self, input_count: Size) -> Set<Int> {
  @tasks_where(task => @audit.is_unfinished(task, @reported_kernel(), input_count))
}

fn Simulation.tasks_where(self, matches: fn(Task) -> Bool) -> Set<Int> {
  var ids = Set<Int>()
  for id, task in @reported_kernel().tasks {
    if matches(task) { ids.add(id) }
  }

  ids
}

// How the next machine took charge after this one crashed, if it did.
pub fn Simulation.takeover_from(self, machine: Machine) -> Takeover? {
  if machine != @primary_number() { return @retired.get(machine)?.takeover }
  if @standby.role is :in_charge(takeover) { takeover } else { none }
}

// The spare that made up for this machine's crash, if its copy arrived before the next.
pub fn Simulation.spare_for(self, machine: Machine) -> Spare? {
  spare = try @retired.get(machine)?.spare
  next_crash = @crashes.get(successor(machine)) else return spare
  if spare.is_ready(next_crash.at) { spare } else { none }
}

// How `standby` was brought in, unless it has been there since boot.
fn Simulation.latest_spare(self) -> Spare? { @retired.last()?.spare }

fn Spare.is_ready(self, now: Duration) -> Bool { now > @arrives_at }

pub fn Simulation.log_size(self) -> LogSize {
  LogSize {
    bytes: @retired.sum(earlier => earlier.primary.log_bytes) + @primary.log_bytes,
    instructions: @retired.sum(earlier => earlier.primary.instructions_run())
      + @primary.instructions_run(),
  }
}

fn Simulation.finish(edit self, inputs: [Input]) fails Violation | OutOfTime | Runaway {
  proved require @is_sound() and @follows(inputs) and @is_on_time()
  claim if succeeds {
    @is_sound()
      and @follows(inputs)
      and @counts_crashes()
      and @receiver.accepted.is_prefix_of(@standby.log().outputs())
      and @receiver.accepted.is_prefix_of(@reported_history().outputs())
      and (@is_lost()
        or (@receiver.accepted == @reported_history().outputs()
          and @reported_kernel().mode is :off))
  }

  claim if succeeds and old @limit is some(given) {
    @reported_kernel().instructions <= given.instructions
  }

  claim if fails Runaway(_) { old @limit is not none }

  loop {
    // Skipping quiet time never skips a heartbeat.
    invariant @is_sound() and @follows(inputs) and @is_on_time()

    @tick(inputs)
    if @is_over() { break }

    if @max_instructions() is not none {
      // A live primary is ahead of its standby, so it's the first to go over.
      @check_limit(if @primary_has_crashed() { @reported_kernel() } else { @primary.kernel })
    }

    @now = @next_busy_time(inputs)
    if Size.of(@now.micros()) is none { fail OutOfTime {} }
  }

  @audit_ending(inputs)
  @check_limit(@reported_kernel())
}

// The limit, once it applies. The machines are told it for each microsecond, and don't keep it.
fn Simulation.max_instructions(self) -> Int? {
  if @limit is some(limit) and @now >= limit.from_crash_at { limit.instructions } else { none }
}

fn Simulation.check_limit(self, kernel: Kernel) fails Runaway {
  if @limit is some(limit) and kernel.instructions > limit.instructions { fail Runaway { limit } }
}

fn Simulation.audit_ending(edit self, inputs: [Input]) fails Violation {
  if @reported_machine() != @standby_number() {
    @audit.ended_on_primary(@reported_machine(), inputs)
  }

  if @is_lost() { return }
  @audit.ended(@receiver.accepted.size)

  // The last event is the shutdown, which may be long before the last message arrives.
  was_stopped = @stop_at is some(deadline) and @audit.tally.last_event_at >= deadline
  if not was_stopped { @audit.ran_out_of_work(@reported_kernel(), inputs) }
}

// Every output that can still reach the receiver has to do so, or a contradiction could go unseen.
fn Simulation.is_over(self) -> Bool {
  (@service is not :up or @standby.is_done())
    and (@primary_has_crashed() or not @primary.is_holding_output())
    and @next_output_arrival() is none
}

// Skips the microseconds in which a tick would change nothing.
fn Simulation.next_busy_time(self, inputs: [Input]) -> Duration {
  var earliest = @next_output_arrival()
  if @service is :up {
    keep_earlier(edit earliest, @standby.wakes_at(inputs))
    keep_earlier(edit earliest, @network.log.next_arrival())
    keep_earlier(edit earliest, @network.standby.receipts.next_arrival())
    keep_earlier(edit earliest, @next_crash_at())
    keep_earlier(edit earliest, @next_copy_at())
  }

  if not @primary_has_crashed() {
    keep_earlier(edit earliest, @primary.wakes_at(inputs))
    keep_earlier(edit earliest, @network.acks.next_arrival())
    keep_earlier(edit earliest, @network.primary.receipts.next_arrival())
  }

  max(@now + 1us, earliest else panic("a run that isn't over has something to wait for"))
}

// When the receiver next gets an output, from any machine.
fn Simulation.next_output_arrival(self) -> Duration? {
  var earliest = @network.primary.outputs.next_arrival()
  keep_earlier(edit earliest, @network.standby.outputs.next_arrival())
  for earlier in @retired {
    keep_earlier(edit earliest, earlier.connection.outputs.next_arrival())
  }

  earliest
}

fn Simulation.next_crash_at(self) -> Duration? { @crash_times.get(@crashes.size) }

fn Simulation.next_copy_at(self) -> Duration? {
  :in_charge(takeover) = @standby.role else return none
  if @standby.kernel.mode is :off { return none }
  takeover.resumed_at + try @standby.settings.spare_after
}

// A quiet tick does so little that it pays to inline this and `run_primary`.
inline fn Simulation.tick(edit self, inputs: [Input]) fails Violation {
  proved require @is_sound() and @follows(inputs) and @is_on_time()
  claim if succeeds { @is_sound() and @follows(inputs) and @is_on_time() }
  claim if succeeds and not @primary_has_crashed() { @now < @primary.heartbeat_at }

  // Each kernel is what replaying its own events gives, and until the takeover, the standby's
  // events are the start of the primary's. So the standby is just as the primary was at that point.
  claim if succeeds {
    @primary.history.explains(@primary.kernel)
      and @standby.history.explains(@standby.kernel)
      and ((old @standby.role is :in_charge(_) and @primary_number() == (old self).primary_number())
        or @standby.history.is_start_of(@primary.history))
  }

  // The standby never drops or rewrites a record that it holds, and a spare starts from them all.
  claim if succeeds {
    held = (old @standby).log()
    if @primary_number() == (old self).primary_number() {
      held.is_start_of(@standby.log())
    } else {
      held.copied(old @standby.kernel).is_start_of(@standby.log())
    }
  }

  // The standby forgets no output that the receiver lacks, and contradicts none that it has.
  claim if succeeds {
    @standby.forgotten() <= @receiver.accepted.size
      and @receiver.accepted.is_prefix_of(@standby.log().outputs())
  }

  claim if succeeds and (@service is :finished(_) or (@service is :up and @standby.is_done())) {
    @receiver.accepted == @reported_history().outputs()
  }

  claim if succeeds and @is_lost() {
    @receiver.accepted.is_prefix_of(@reported_history().outputs())
  }

  // The inputs are delivered once each and in order, before a takeover and after it.
  claim if succeeds { @standby.history.follows(inputs) }

  // Whichever machine is in charge goes by the true time, for its clock, its inputs and its stop.
  claim before Driver.advance(driver, _, _, time, _, _) {
    time == old @now and driver.stop_at == old @stop_at
  }

  // No takeover or copy turns back the time that the surviving tasks have read.
  claim if succeeds { @standby.kernel.clock >= old @standby.kernel.clock }

  // The first crash comes when it's due, and from then on the clock is the standby's.
  claim if succeeds and @crashes.is_empty() { @crash_times.first() != @now }
  claim before Driver.advance(driver, _, _, time, _, _) {
    driver.clock_at_boot == clock_in_charge(old @given_settings, old @crash_times, time)
  }

  if @service is :up and @next_crash_at() == @now { @crash() }
  prove @is_sound() and @follows(inputs) and @is_on_time()
  if @service is :up and @next_copy_at() == @now { @bring_in_spare() }
  prove @is_sound() and @follows(inputs) and @is_on_time()
  if not @primary_has_crashed() { @run_primary(inputs) }
  if @service is :up { @run_standby(inputs) }
  for sender in 0..=@standby_number() {
    invariant @is_sound() and @is_on_time()

    @deliver(sender)
  }

  proof accepted_in_order(@receiver, @standby.log())
  proof nothing_is_owed(self)
}

fn Simulation.crash(edit self) {
  proved require @is_sound() and @counts_crashes() and @service is :up and @next_crash_at() == @now
  claim @is_sound() and @counts_crashes() and @crashes.size == old @crashes.size + 1

  // The service goes on just if a successor is ready.
  claim (@service is :up) == not @was_exposed()

  // Otherwise it's lost just if no machine had done all the work.
  claim @service is :up or @is_fair_verdict(@service)

  proof log_covers_released(self)
  hits_primary = not @primary_has_crashed()
  kernel = if hits_primary { @primary.kernel } else { @standby.kernel }
  @crashes.push(Crash { at: @now, position: kernel.position, instructions: kernel.instructions })

  // Each crash time has a stream of its own, after the three that `new` gives out.
  var rng = random.stream(@seed, 3 + @now.micros())
  if hits_primary {
    @network.cut_off_primary(edit rng)
  } else {
    _ = @network.standby.outputs.cut(edit rng)
  }

  has_successor = hits_primary and (@latest_spare()?.is_ready(@now) else true)
  if not has_successor {
    service = @service_without_successor()
    prove @standby.log().outputs().is_prefix_of(@history_of(@last_in_charge()).outputs())
    prove if service is :finished(_) { @standby.log().outputs() == @receiver.accepted }
    @service = service
  }
}

// What becomes of the service after a crash with no successor ready.
fn Simulation.service_without_successor(self) -> Service {
  proved require @can_be_judged()
  claim @is_fair_verdict(result)
  claim if result is :finished(_) {
    @history_of(@last_in_charge()).outputs().is_prefix_of(@receiver.accepted)
  }

  // A crash can lose the record of a shutdown, and the successors then do the last work again.
  for machine in reverse 0..@last_in_charge() + 1 {
    if not @has_all_accepted(machine) { break }
    kernel = @kernel_of(machine)
    if kernel.mode is :off and kernel.outputs == @receiver.accepted.size {
      return :finished(machine)
    }
  }

  :lost(@last_in_charge())
}

// Whether the receiver has each output that this machine made. Counting them isn't enough for those
// that it still held, since a successor may have given their numbers to others.
fn Simulation.has_all_accepted(self, machine: Machine) -> Bool {
  proved require @can_be_judged() and machine <= @last_in_charge()
  claim result == @history_of(machine).outputs().is_prefix_of(@receiver.accepted)
  claim @kernel_of(machine).outputs == @history_of(machine).outputs().size

  if @kernel_of(machine).outputs > @receiver.accepted.size { return false }
  sender = @as_primary(machine) else return true
  proof primary.holds_the_rest(sender)
  sender.outbox.held.all(item => @receiver.has(item.output))
}

fn Simulation.bring_in_spare(edit self) fails Violation {
  proved require @is_sound()
    and @is_on_time()
    and @service is :up
    and @standby.role is :in_charge(_)
  claim @is_sound() and @is_on_time()
  claim @primary_number() == (old self).standby_number()
    and not @primary_has_crashed()
    and @standby.role is :following

  // No machine that was in charge is forgotten, since it may have finished the work, and no output
  // that's on its way is lost.
  claim @retired.last() is some(latest)
    and identical(@retired, old @retired + [latest])
    and identical(latest.primary, old @primary)
    and identical(latest.connection, old @network.primary)

  // Both go on from just the state and the history that the survivor had.
  claim identical(@primary.kernel, old @standby.kernel)
    and identical(@standby.kernel, @primary.kernel)
  claim identical(@primary.history, (old @standby.history).copied(old @standby.kernel))
  claim identical(@standby.history, @primary.history)
    and identical(@standby.log(), @standby.history)

  :in_charge(takeover) = @standby.role else panic("only a machine in charge makes a copy")

  // The spares' streams count down from those that `new` gives out, as the crashes' count up.
  stream = -2 * @standby_number()
  words = @standby.kernel.memory.nonzero_words()
  connection = @network.add_spare(@standby.settings, random.stream(@seed, stream))
  arrives_at = @network.send_copy(@now, words, @standby.confirmed)
  spare = Spare { machine: successor(@standby_number()), words, arrives_at }

  crashed = replace(edit @primary, Primary.promoted(@standby, @now))
  @retired.push(Retired { primary: crashed, connection, takeover, spare })
  @standby = @standby.spare(arrives_at, random.stream(@seed, stream + 1))
  @audit.copied(@primary.kernel, @standby.kernel)
}

inline fn Simulation.run_primary(edit self, inputs: [Input]) fails Violation {
  proved require @is_sound() and @follows(inputs) and @is_on_time() and not @primary_has_crashed()
  claim if succeeds { @is_sound() and @follows(inputs) and @is_on_time() }
  claim if succeeds { @now < @primary.heartbeat_at }

  // Whatever the primary has sent, replaying the records that the standby holds would send too.
  claim if succeeds {
    every output in @network.primary.outputs.messages() { @standby.log().causes(output) }
  }

  now = @now
  prove Size.of(@standby.log().position()) is not none
  @primary.release(now, edit @network, output => @audit.released(now, output, @standby.records()))
  prove @primary.history.up_to(@primary.ack.records).is_start_of(@standby.log())
  prove @is_sound()
  @primary.run(
    now,
    inputs,
    @max_instructions(),
    edit @network,
    (take checkpoint) => @audit.logged(now, checkpoint),
  )
  behind = @primary.kernel.instructions - @standby.kernel.instructions
  @most_instructions_behind = max(@most_instructions_behind, behind)
}

fn Simulation.run_standby(edit self, inputs: [Input]) fails Violation {
  proved require @is_sound() and @follows(inputs) and @is_on_time() and @service is :up
  claim if succeeds { @is_sound() and @follows(inputs) and @is_on_time() }
  claim if succeeds and @standby.is_done() { @standby.log().records == @standby.history.records }
  claim if succeeds { (old @standby).log().is_start_of(@standby.log()) }
  claim if succeeds { @standby.kernel.clock >= old @standby.kernel.clock }
  claim if succeeds and old @standby.role is not :in_charge(_) {
    @standby.history.is_start_of(@primary.history)
  }

  // The check at the end never fires: the standby gives up only on a primary that has crashed.
  claim never fails :deposed

  was_in_charge = @standby.role is :in_charge(_)

  // This is why it never gives up on a live primary.
  prove @primary_has_crashed() or @standby.hears_primary(@network, @primary.heartbeat_at)
  @run_standby_under_audit(inputs)
  prove @primary_has_crashed() or @standby.hears_primary(@network, @primary.heartbeat_at)
  prove (old @standby).role is :in_charge(_) or @standby.history.is_start_of(@primary.history)
  if not @primary_has_crashed() and @standby.role is not :following { fail :deposed }
  if @standby.role is :in_charge(_) and not was_in_charge { @audit.took_over(inputs) }
}

fn Simulation.run_standby_under_audit(edit self, inputs: [Input]) fails Violation {
  proved require @standby.is_sound()
  claim never fails :deposed

  now = @now
  @standby.run(now, inputs, @max_instructions(), edit @network, (checkpoint, source) => {
    match source {
      :log => @audit.replayed(now, checkpoint)
      :driver => @audit.raised_on_standby(now)
    }

    @audit.applied_on_standby(checkpoint.event, inputs)
  }) catch ImpossibleEvent(_) {
    fail Violation.diverged(@standby.kernel.position + 1)
  }
}

fn Simulation.deliver(edit self, sender: Machine) fails Violation {
  proved require @is_sound()
  claim @is_sound()

  // No machine ever sends the receiver a gap, or a second version of an output.
  claim succeeds

  edit connection = if sender < @primary_number() {
    @retired[sender].connection
  } else if sender == @primary_number() {
    @network.primary
  } else {
    @network.standby
  }

  while connection.outputs.receive(@now) is some(output) {
    invariant @is_sound()

    match @receiver.offer(output) {
      :accepted => @deliveries.push(Delivery { at: @now, sender })
      :repeat => {
        @repeats += 1
        @repeaters.add(max(sender, @deliveries[output.number - 1].sender))
      }
      :contradiction => fail :contradicted(output.number)
      :gap => fail :skipped(@receiver.accepted.size + 1)
    }

    connection.receipts.send(@now, @receiver.accepted.size)
  }
}

// The rest of this file defines the words that its claims use.

spec fn Simulation.reported_history(self) -> History { @history_of(@reported_machine()) }

spec fn Simulation.history_of(self, machine: Machine) -> History {
  if @as_primary(machine) is some(primary) { primary.history } else { @standby.history }
}

// Whether it names the latest machine that had done all the work, or if none had, the last in
// charge.
spec fn Simulation.is_fair_verdict(self, service: Service) -> Bool {
  match service {
    :finished(machine) => @had_done_all(machine) and @none_had_done_all(machine + 1)
    :lost(machine) => machine == @last_in_charge() and @none_had_done_all(0)
    :up => false
  }
}

// Whether this machine shut down while in charge, the receiver has exactly its outputs, and no
// successor has made any other.
spec fn Simulation.had_done_all(self, machine: Machine) -> Bool {
  machine <= @last_in_charge()
    and @kernel_of(machine).mode is :off
    and @history_of(machine).outputs() == @receiver.accepted
    and every later in machine + 1..=@last_in_charge() {
      @history_of(later).outputs().is_prefix_of(@receiver.accepted)
    }
}

spec fn Simulation.none_had_done_all(self, first: Int) -> Bool {
  every machine: Machine { machine < first or not @had_done_all(machine) }
}

spec fn Simulation.crashed_as_asked(self, times: [Duration]) -> Bool {
  @crashes.size <= times.size and every index, crash in @crashes { crash.at == times[index] }
}

// Whether the latest crash hit a machine whose spare had no copy yet. The first needs no spare.
spec fn Simulation.was_exposed(self) -> Bool {
  victim = @crashes.size - 1
  if victim <= 0 { return false }
  predecessor = @retired.get(victim - 1) else return true
  @crashes[victim].at <= predecessor.spare.arrives_at
}

// What the clock of the machine that's in charge at this time showed at boot.
spec fn clock_in_charge(settings: Settings, crash_times: [Duration], time: Duration) -> Duration {
  first_has_crashed = crash_times.first() is some(first) and 0s <= first <= time
  if first_has_crashed { settings.standby_clock } else { settings.primary_clock }
}

spec fn is_within_reach(inputs: [Input], settings: Settings) -> Bool {
  last = inputs.last() else return true
  reach = 1_000_000_000 * settings.heartbeat.micros()
  last.at.micros() <= reach or (settings.stop_at is some(stop) and stop.micros() <= reach)
}

spec fn has_short_delays(settings: Settings) -> Bool {
  settings.latency.micros() + settings.jitter.micros() <= 1_000_000 * settings.heartbeat.micros()
}
