// The machine that replays the primary's log, and takes charge when the primary falls silent.
import random
import ./bytecode { Program }
import ./driver { Driver }
import ./event_log { Record }
import ./history { History }
import ./inputs { Input }
import ./kernel { Checkpoint, ImpossibleEvent, Kernel, Output }
import ./network { Ack, Network }
import ./settings { Settings }

pub data Takeover {
  detected_at: Duration,
  resumed_at: Duration,
  position: Size,
  instructions: Size,
  resent: Size,
}

pub type Role = following | catching_up(detected_at: Duration) | in_charge(Takeover)

// Whether an event came from the primary's log, or from this machine's own driver.
pub type Source = log | driver

pub type Standby {
  pub readonly kernel: Kernel,
  pub readonly role: Role = :following,
  settings: Settings,
  driver: Driver,  // Unused until a takeover.
  pending: Deque<Record> = Deque(),  // Received, and not yet replayed.
  last_event_at: Size = 0,  // The instruction count of the latest record that was replayed.
  heard_at: Duration = 0s,
  last_ack: Ack = Ack {},
  confirmed: Size = 0,
  unconfirmed: Deque<Output> = Deque(),  // Outputs that the receiver may not have.
  pub readonly history: ProofOnly<History>,
}

// What's true of the standby between any two calls.
pub spec fn Standby.is_sound(self) -> Bool {
  @history.explains(@kernel)
    and if @role is :in_charge(_) { @pending.is_empty() } else { @last_event_at == @history.end() }
}

pub fn Standby.new(program: Program, settings: Settings, rng: random.Rng) -> Standby {
  kernel = Kernel(program)
  Standby {
    history: proof_only(History { boot: kernel }),
    kernel,
    settings,
    driver: Driver(rng, settings.quantum, settings.stop_at),
  }
}

// Runs for one microsecond. `observe` sees each event that's applied.
pub fn Standby.run<E>(
  edit self,
  now: Duration,
  inputs: [Input],
  edit network: Network,
  observe: fn(Checkpoint, Source) fails E,
) {
  proved require @is_sound()
  claim if succeeds { @is_sound() and identical(@history.boot, old @history.boot) }

  @read_log(now, edit network)
  if @role is :following and now >= @gives_up_at() { @role = :catching_up(now) }

  var budget: Size = @settings.standby_speed
  while @replay_next(edit budget) is some(checkpoint) {
    invariant @is_sound() and identical(@history.boot, old @history.boot)

    if checkpoint.output is some(output) { @unconfirmed.push_back(output) }
    observe(checkpoint, :log)
  }

  @read_receipts(now, edit network)
  match @role {
    :following => @acknowledge(now, edit network)
    // Any record may have been acknowledged, so all are replayed before this machine chooses
    // anything.
    :catching_up(detected_at) => if @pending.is_empty() {
      @take_over(detected_at, now, edit network)
    }
    :in_charge(_) => @serve(now, inputs, edit network, observe)
  }
}

// How many records this machine has, whether or not it has replayed them yet.
pub fn Standby.records(self) -> Size { @kernel.position + @pending.size }

// The service has shut down, and the receiver has confirmed all of its output.
pub fn Standby.is_done(self) -> Bool { @kernel.mode is :off and @unconfirmed.is_empty() }

// When this machine next has work, if no message comes first. It may be in the past.
pub fn Standby.wakes_at(self, inputs: [Input]) -> Duration? {
  if @role is :in_charge(_) { return @driver.wakes_at(@kernel, inputs) }
  if @pending.is_empty() { @gives_up_at() } else { 0s }
}

fn Standby.gives_up_at(self) -> Duration { @heard_at + @settings.timeout() }

fn Standby.read_log(edit self, now: Duration, edit network: Network) {
  while network.log.receive(now) is some(frame) {
    // A late frame mustn't reach a kernel that has moved on.
    if @role is not :following { continue }
    @heard_at = now
    @confirmed = frame.confirmed

    // Only a crash leaves part of a record at the end. It was never acknowledged, so it's dropped.
    var unread = frame.records[..]
    while event_log.read(unread) is some((record, rest)) {
      @pending.push_back(record)
      unread = rest
    }
  }
}

// Runs toward the next record, and applies it if the budget reaches its exact instruction count.
fn Standby.replay_next(edit self, edit budget: Size) -> Checkpoint? fails ImpossibleEvent {
  proved require @is_sound()
  claim if succeeds { @is_sound() and identical(@history.boot, old @history.boot) }
  claim if succeeds and result is some(checkpoint) {
    (old @pending).first() is some(record)
      and checkpoint.event == record.event
      and checkpoint.instructions == old @last_event_at + record.instructions
      and @last_event_at == checkpoint.instructions
  }

  next = try @pending.first()
  due_at = @last_event_at + next.instructions
  budget -= @kernel.run(min(budget, due_at - @kernel.instructions))
  if @kernel.instructions < due_at {
    if @kernel.mode is not :running { fail ImpossibleEvent {} }
    prove @kernel.comes_from(old @kernel, none)
    return none
  }

  @pending.pop_front()
  @last_event_at = due_at
  checkpoint = @kernel.apply(next.event)
  prove @kernel.comes_from(old @kernel, checkpoint)
  @history = proof_only(@history.then(checkpoint))
  checkpoint
}

fn Standby.read_receipts(edit self, now: Duration, edit network: Network) {
  while network.standby.receipts.receive(now) is some(count) { @confirmed = count }
  while @unconfirmed.first() is some(oldest) and oldest.number <= @confirmed {
    @unconfirmed.pop_front()
  }
}

// Records are acknowledged on arrival, so a slow replay doesn't delay the primary's output.
fn Standby.acknowledge(edit self, now: Duration, edit network: Network) {
  ack = Ack { records: @records(), instructions: @kernel.instructions }
  if ack != @last_ack { network.acks.send(now, ack) }
  @last_ack = ack
}

fn Standby.take_over(edit self, detected_at: Duration, now: Duration, edit network: Network) {
  proved require @pending.is_empty()

  // There's no telling which of these the primary got out. The receiver drops the repeats.
  for output in @unconfirmed { network.standby.outputs.send(now, output) }
  @role = :in_charge(Takeover {
    detected_at,
    resumed_at: now,
    position: @kernel.position,
    instructions: @kernel.instructions,
    resent: @unconfirmed.size,
  })
}

fn Standby.serve<E>(
  edit self,
  now: Duration,
  inputs: [Input],
  edit network: Network,
  observe: fn(Checkpoint, Source) fails E,
) {
  proved require @is_sound() and @role is :in_charge(_)
  claim if succeeds { @is_sound() and identical(@history.boot, old @history.boot) }

  var budget: Size = @settings.standby_speed
  while @driver.advance(edit @kernel, inputs, now, edit budget) is some(checkpoint) {
    invariant @is_sound() and identical(@history.boot, old @history.boot)

    @history = proof_only(@history.then(checkpoint))
    if checkpoint.output is some(output) {
      @unconfirmed.push_back(output)
      network.standby.outputs.send(now, output)
    }

    observe(checkpoint, :driver)
  }
}
