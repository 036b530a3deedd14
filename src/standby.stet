// The machine that replays the primary's log, and takes charge when the primary falls silent.
import random
import ./bytecode { Program }
import ./driver { Driver }
import ./event_log { Record, records_in }
import ./history { History }
import ./inputs { Input }
import ./kernel { Checkpoint, ImpossibleEvent, Kernel, Output }
import ./network { Ack, Network, counts_up_to }
import ./settings { Settings }

pub data Takeover {
  detected_at: Duration,
  resumed_at: Duration,
  position: Size,
  instructions: Size,
  resent: Size,
}

pub type Role = following | catching_up(detected_at: Duration) | in_charge(Takeover)

// Whether an event came from the primary's log, or from this machine's own driver.
pub type Source = log | driver

pub type Standby {
  pub readonly kernel: Kernel,
  pub readonly role: Role = :following,
  pub readonly settings: Settings,
  pub readonly driver: Driver,  // Unused until a takeover.
  pending: Deque<Record> = Deque(),  // Received, and not yet replayed.
  last_event_at: Size = 0,  // The instruction count of the copy, or the last record replayed.
  heard_at: Duration = 0s,
  last_ack: Ack = Ack {},
  pub readonly confirmed: Size = 0,
  pub readonly unconfirmed: Deque<Output> = Deque(),  // Outputs that the receiver may not have.
  pub readonly history: ProofOnly<History>,
}

pub fn Standby.new(program: Program, settings: Settings, rng: random.Rng) -> Standby {
  claim result.is_sound() and result.log().records.is_empty()
  claim identical(result.history.boot, Kernel(program))

  kernel = Kernel(program)
  Standby {
    history: proof_only(History { boot: kernel }),
    kernel,
    settings,
    driver: Driver(rng, settings.quantum, settings.stop_at, settings.standby_clock),
  }
}

// A fresh standby with a copy of this one's state, including the outputs that are unconfirmed. It
// has nothing to do until the copy arrives, and times a silence only from then.
pub fn Standby.spare(self, arrives_at: Duration, rng: random.Rng) -> Standby {
  proved require @is_sound()
  claim result.is_sound() and identical(result.history, @history.copied(@kernel))

  // It has the same kernel, and keeps each output that the receiver may lack.
  claim identical(result.kernel, @kernel) and result.forgotten() == @forgotten()

  Standby {
    history: proof_only(@history.copied(@kernel)),
    kernel: copy @kernel,
    settings: @settings,
    driver: Driver(rng, @settings.quantum, @driver.stop_at, @driver.clock_at_boot),
    last_event_at: @kernel.instructions,
    heard_at: arrives_at,
    last_ack: Ack { records: @kernel.position, instructions: @kernel.instructions },
    confirmed: @confirmed,
    unconfirmed: copy @unconfirmed,
  }
}

// Runs for one microsecond. `observe` sees each event that's applied. `max_instructions` limits
// only the work that it does in charge, and never its replay.
pub fn Standby.run<E>(
  edit self,
  now: Duration,
  inputs: [Input],
  max_instructions: Int?,
  edit network: Network,
  observe: fn(Checkpoint, Source) fails E,
) {
  proved require @is_sound()
  claim if succeeds { @is_sound() and (old self).log().is_start_of(@log()) }

  // Until it's in charge, it has only records from the link, and while it follows, it drops none.
  claim if succeeds and old @role is not :in_charge(_) {
    @log_to_come(network).is_start_of((old self).log_to_come(old network))
  }

  claim if succeeds and @role is :following {
    old @role is :following
      and @log_to_come(network).records == (old self).log_to_come(old network).records
  }

  // It acknowledges only records that it has.
  claim if succeeds and (old network).acks_at_most((old self).log().position()) {
    network.acks_at_most(@log().position())
  }

  // It keeps each output until a receipt covers it, and when in charge, has sent all that it keeps.
  claim if succeeds { @still_accounts(network, old self, old network) }

  // It never gives up on a primary whose next heartbeat is still to come.
  claim every due: Duration {
    if (old self).hears_primary(old network, due) and 0s <= now <= due and now.micros() <= 1 << 56 {
      @hears_primary(network, due)
    }
  }

  // Its tasks' time never goes backward, whether a reading is from the log or from its own clock.
  claim if succeeds { @kernel.clock >= old @kernel.clock }

  // No record comes after a shutdown.
  claim if succeeds and @kernel.mode is :off { @log().records == @history.records }

  // Once it's in charge, it stays so, and goes on from the first input that its log lacks.
  claim if succeeds and old @role is :in_charge(_) {
    @role == old @role and if (old @history).follows(inputs) { @history.follows(inputs) }
  }

  @read_log(now, edit network)
  if @role is :following and now >= @gives_up_at() { @role = :catching_up(now) }

  spec received = @log()
  var budget: Size = @settings.standby_speed
  while @replay_next(edit budget) is some(checkpoint) {
    invariant @is_sound() and identical(@log(), received)
    invariant @still_accounts(network, old self, old network)

    observe(checkpoint, :log)
  }

  @read_receipts(now, edit network)
  match @role {
    :following => @acknowledge(now, edit network)
    // Any record may have been acknowledged, so all are replayed before this machine chooses
    // anything.
    :catching_up(detected_at) => if @pending.is_empty() {
      @take_over(detected_at, now, edit network)
    }
    :in_charge(_) => @serve(now, inputs, max_instructions, edit network, observe)
  }
}

// How many records this machine has, whether or not it has replayed them yet.
pub fn Standby.records(self) -> Size { @kernel.position + @pending.size }

// The service has shut down, and the receiver has confirmed all of its output.
pub fn Standby.is_done(self) -> Bool { @kernel.mode is :off and @unconfirmed.is_empty() }

// When this machine next has work, if no message comes first. It may be in the past.
pub fn Standby.wakes_at(self, inputs: [Input]) -> Duration? {
  if @role is :in_charge(_) { return @driver.wakes_at(@kernel, inputs) }
  if @pending.is_empty() { @gives_up_at() } else { 0s }
}

fn Standby.gives_up_at(self) -> Duration { @heard_at + @settings.timeout() }

fn Standby.read_log(edit self, now: Duration, edit network: Network) {
  claim identical(@log_to_come(network), (old self).log_to_come(old network))
  claim (old self).log().is_start_of(@log())
  claim @role is :following or identical(self, old self)
  claim if network.log.next_arrival() is some(next) { now < next }
  claim every due: Duration {
    if (old self).hears_primary(old network, due) and now >= 0s { @hears_primary(network, due) }
  }

  claim @still_accounts(network, old self, old network)

  while network.log.receive(now) is some(frame) {
    invariant identical(@log_to_come(network), (old self).log_to_come(old network))
    invariant (old self).log().is_start_of(@log())
    invariant @role is :following or identical(self, old self)
    invariant every due: Duration {
      if (old self).hears_primary(old network, due) and now >= 0s { @hears_primary(network, due) }
    }

    invariant @still_accounts(network, old self, old network)

    // A late frame mustn't reach a kernel that has moved on.
    if @role is not :following { continue }
    @heard_at = now
    @confirmed = frame.confirmed

    // Only a crash leaves part of a record at the end. It was never acknowledged, so it's dropped.
    var unread = frame.records[..]
    spec earlier = @pending.items()
    while event_log.read(unread) is some((record, rest)) {
      invariant @pending.items() + records_in(unread) == earlier + records_in(frame.records)
      invariant earlier.is_prefix_of(@pending.items())

      @pending.push_back(record)
      unread = rest
    }
  }
}

// Runs toward the next record, and applies it if the budget reaches its exact instruction count.
fn Standby.replay_next(edit self, edit budget: Size) -> Checkpoint? fails ImpossibleEvent {
  proved require @is_sound()
  claim if succeeds { @is_sound() and identical(@log(), (old self).log()) }
  claim if succeeds {
    @forgotten() == (old self).forgotten() and (old @history).is_start_of(@history)
  }

  claim @kernel.clock >= old @kernel.clock
  claim if succeeds and result is none { @pending.is_empty() or @kernel.mode is :running }
  claim if @role is :in_charge(_) { identical(self, old self) }
  claim if succeeds and result is some(checkpoint) {
    (old @pending).first() is some(record)
      and checkpoint.event == record.event
      and checkpoint.instructions == old @last_event_at + record.instructions
      and @last_event_at == checkpoint.instructions
  }

  next = try @pending.first()
  due_at = @last_event_at + next.instructions
  budget -= @kernel.run(min(budget, due_at - @kernel.instructions))
  if @kernel.instructions < due_at {
    if @kernel.mode is not :running { fail ImpossibleEvent {} }
    prove @kernel.comes_from(old @kernel, none)
    return none
  }

  @pending.pop_front()
  @last_event_at = due_at
  checkpoint = @kernel.apply(next.event)
  prove @kernel.comes_from(old @kernel, checkpoint)
  @keep(checkpoint)
  checkpoint
}

// Every event goes through here, whether it was replayed or raised.
fn Standby.keep(edit self, checkpoint: Checkpoint) {
  proved require @history.is_one_behind(@kernel, checkpoint) and @keeps_latest_outputs()
  claim identical(@history, (old @history).then(checkpoint)) and @keeps_latest_outputs()
  claim @forgotten() == (old self).forgotten() and (old @history).is_start_of(@history)

  @history = proof_only(@history.then(checkpoint))
  if checkpoint.output is some(output) { @unconfirmed.push_back(output) }
}

fn Standby.read_receipts(edit self, now: Duration, edit network: Network) {
  proved require @is_sound()
  claim @is_sound()
  claim @still_accounts(network, old self, old network)

  while network.standby.receipts.receive(now) is some(count) {
    invariant @still_accounts(network, old self, old network)

    @confirmed = count
  }

  while @unconfirmed.first() is some(oldest) and oldest.number <= @confirmed {
    invariant @is_sound()

    @unconfirmed.pop_front()
  }
}

// Records are acknowledged on arrival, so a slow replay doesn't delay the primary's output.
fn Standby.acknowledge(edit self, now: Duration, edit network: Network) {
  ack = Ack { records: @records(), instructions: @kernel.instructions }
  if ack != @last_ack { network.acks.send(now, ack) }
  @last_ack = ack
}

fn Standby.take_over(edit self, detected_at: Duration, now: Duration, edit network: Network) {
  proved require @pending.is_empty()
  claim network.standby.outputs.messages()
    == (old network.standby.outputs).messages() + @unconfirmed.items()

  // There's no telling which of these the primary got out. The receiver drops the repeats.
  for output in @unconfirmed { network.standby.outputs.send(now, output) }
  @role = :in_charge(Takeover {
    detected_at,
    resumed_at: now,
    position: @kernel.position,
    instructions: @kernel.instructions,
    resent: @unconfirmed.size,
  })
}

fn Standby.serve<E>(
  edit self,
  now: Duration,
  inputs: [Input],
  max_instructions: Int?,
  edit network: Network,
  observe: fn(Checkpoint, Source) fails E,
) {
  proved require @is_sound() and @role is :in_charge(_)
  claim if succeeds { @is_sound() and (old @history).is_start_of(@history) }
  claim if succeeds and (old @history).follows(inputs) { @history.follows(inputs) }
  claim if succeeds { @still_accounts(network, old self, old network) }

  var budget: Size = @settings.standby_speed
  while @driver.advance(edit @kernel, inputs, now, max_instructions, edit budget)
      is some(checkpoint) {
    invariant @is_sound() and (old @history).is_start_of(@history)
    invariant if (old @history).follows(inputs) { @history.follows(inputs) }

    @keep(checkpoint)
    if checkpoint.output is some(output) { network.standby.outputs.send(now, output) }
    observe(checkpoint, :driver)
  }
}

// The rest of this file defines the words that its claims use.

// What's true of the standby between any two calls.
pub spec fn Standby.is_sound(self) -> Bool {
  @history.explains(@kernel)
    and @keeps_latest_outputs()
    and if @role is :in_charge(_) { @pending.is_empty() } else { @last_event_at == @history.end() }
}

spec fn Standby.keeps_latest_outputs(self) -> Bool {
  counts_up_to(@unconfirmed.items(), @history.outputs().size)
    and every output in @unconfirmed.items() { @history.causes(output) }
}

// How many of its outputs it no longer keeps.
pub spec fn Standby.forgotten(self) -> Int { @history.outputs().size - @unconfirmed.size }

// Whether, if the receiver has `accepted` outputs, this machine has forgotten only those, and has
// either sent nothing or sent all the others.
pub spec fn Standby.accounts_for_outputs(self, network: Network, accepted: Int) -> Bool {
  sent = network.standby.outputs.messages()
  @forgotten() <= accepted
    and @confirmed <= accepted
    and network.confirms_at_most(accepted)
    and (every output in sent { @history.causes(output) })
    and if @role is :in_charge(_) {
      network.standby.leaves_no_gap(@history.outputs().size, accepted)
    } else {
      sent.is_empty()
    }
}

// Whether it does so for each count that it did earlier. It never learns the true one.
pub spec fn Standby.still_accounts(self, network: Network, earlier: Standby, was: Network) -> Bool {
  every accepted: Size {
    if earlier.accounts_for_outputs(was, accepted) { @accounts_for_outputs(network, accepted) }
  }
}

// Whether it's following, and will hear from the primary in time, if that sends again by `due`.
pub spec fn Standby.hears_primary(self, network: Network, due: Duration) -> Bool {
  @role is :following
    and @heard_at >= 0s
    and network.log.longest_delay() == @settings.latency.micros() + @settings.jitter.micros()
    and network.log.is_steady(@heard_at, @settings.heartbeat, due)
}

// All the records that this machine has, whether or not it has replayed them yet.
pub spec fn Standby.log(self) -> History {
  History { ..@history, records: @history.records + @pending.items() }
}

// Those, and the ones that it would still accept from the link.
pub spec fn Standby.log_to_come(self, network: Network) -> History {
  if @role is not :following { return @log() }
  History { ..@history, records: @log().records + network.records_in_flight() }
}
