// The machine that's in charge and has a standby. It logs each event, and holds each output for the
// standby's ack.
import random
import ./bytecode { Program }
import ./driver { Driver }
import ./event_log { Record, all_read_back, encodings }
import ./history { History }
import ./inputs { Input }
import ./kernel { Checkpoint, Kernel, Output }
import ./network { Ack, Frame, Network, counts_up_to }
import ./outbox { Held, Outbox }
import ./settings { Settings }
import ./standby { Standby }

pub type Primary {
  pub readonly kernel: Kernel,
  pub readonly settings: Settings,
  pub readonly driver: Driver,
  pub readonly outbox: Outbox = Outbox(),
  pub readonly ack: Ack = Ack {},
  confirmed: Size = 0,
  frame: List<u8> = [],  // This microsecond's records, which are sent together.
  logged_instructions: Size = 0,
  pub readonly heartbeat_at: Duration = 0s,
  started_at: Size = 0,  // The instruction count that its log starts from.
  pub readonly log_bytes: Size = 0,
  pub readonly history: ProofOnly<History>,
}

pub fn Primary.new(program: Program, settings: Settings, rng: random.Rng) -> Primary {
  claim result.is_sound() and result.history.records.is_empty()
  claim identical(result.history.boot, Kernel(program))

  kernel = Kernel(program)
  Primary {
    history: proof_only(History { boot: kernel }),
    kernel,
    settings,
    driver: Driver(rng, settings.quantum, settings.stop_at, settings.primary_clock),
  }
}

// A standby that took charge, just as it copies its state to a spare. It keeps its speed, its
// clock and its timer, and everything else counts from the copy.
pub fn Primary.promoted(survivor: Standby, now: Duration) -> Primary {
  proved require survivor.history.explains(survivor.kernel)
  claim result.is_sound() and identical(result.history, survivor.history.copied(survivor.kernel))

  kernel = survivor.kernel
  settings = survivor.settings
  Primary {
    history: proof_only(survivor.history.copied(kernel)),
    kernel,
    settings: Settings { ..settings, primary_speed: settings.standby_speed },
    driver: survivor.driver,
    ack: Ack { records: kernel.position, instructions: kernel.instructions },
    confirmed: survivor.confirmed,
    logged_instructions: kernel.instructions,
    heartbeat_at: now + settings.heartbeat,
    started_at: kernel.instructions,
  }
}

// Reads the standby's acks, and sends the outputs that they free.
pub fn Primary.release<E>(
  edit self,
  now: Duration,
  edit network: Network,
  observe: fn(Output) fails E,
) {
  proved require @is_sound()
  claim @is_sound()

  // It believes only the acks, and sends only outputs that the acknowledged records cause.
  claim every records: Size {
    if (old self).acks_at_most(old network, records) { @acks_at_most(network, records) }
  }

  claim @sent_only_acknowledged(old network, network)

  // It skips no number.
  claim if succeeds { @sent_in_order(network, old self, old network) }

  while network.acks.receive(now) is some(ack) {
    invariant every records: Size {
      if (old self).acks_at_most(old network, records) { @acks_at_most(network, records) }
    }

    @ack = ack
  }

  while @outbox.release(@ack.records) is some(item) {
    invariant @is_sound() and @sent_only_acknowledged(old network, network)

    prove @history.up_to(item.position).is_start_of(@history.up_to(@ack.records))
    observe(item.output)
    network.primary.outputs.send(now, item.output)
  }
}

// Runs for one microsecond, and sends its records.
pub fn Primary.run(
  edit self,
  now: Duration,
  inputs: [Input],
  max_instructions: Int?,
  edit network: Network,
  observe: fn(take Checkpoint),
) {
  proved require @is_sound()
  claim @is_sound() and (old @history).is_start_of(@history)
  claim if (old @history).follows(inputs) { @history.follows(inputs) }

  // It sends a record of each event, and no others.
  claim network.records_in_flight()
    == (old network).records_in_flight() + @history.records[old @history.records.size..]

  // It lets no output go, and passes on only the receipts that it was sent.
  claim @released() == (old self).released()
  claim every accepted: Size {
    if (old self).confirms_at_most(old network, accepted) { @confirms_at_most(network, accepted) }
  }

  // If it's run in time, it's never silent for longer than a heartbeat.
  claim if 0s <= now <= old @heartbeat_at and now.micros() <= 1 << 56 {
    now < @heartbeat_at and every heard_at: Duration {
      if (old network.log).is_steady(heard_at, @settings.heartbeat, old @heartbeat_at) {
        network.log.is_steady(heard_at, @settings.heartbeat, @heartbeat_at)
      }
    }
  }

  while network.primary.receipts.receive(now) is some(count) {
    invariant every accepted: Size {
      if (old self).confirms_at_most(old network, accepted) { @confirms_at_most(network, accepted) }
    }

    @confirmed = count
  }

  var budget: Size = min(@settings.primary_speed, @headroom())
  while @driver.advance(edit @kernel, inputs, now, max_instructions, edit budget)
      is some(checkpoint) {
    invariant @has_logged_all() and (old @history).is_start_of(@history)
    invariant @released() == (old self).released()
    invariant @frame == encodings(@history.records[old @history.records.size..])

    @log(checkpoint)
    observe(checkpoint)
  }

  // The standby can't run past the last record, since the next could come at any instruction. So a
  // long stretch with no events needs one, soon enough that the two never wait for each other.
  unlogged = @kernel.instructions - @logged_instructions
  is_heartbeat_due = now >= @heartbeat_at and @frame.is_empty()
  if 2 * unlogged >= @settings.max_lag or (is_heartbeat_due and unlogged > 0) {
    spec before = @kernel
    checkpoint = @kernel.apply(:progress) catch _ { panic("the driver leaves no trap unanswered") }
    prove @kernel.comes_from(before, checkpoint)
    @log(checkpoint)
    observe(checkpoint)
  }

  proof all_read_back(@frame, @history.records[old @history.records.size..])
  if is_heartbeat_due or not @frame.is_empty() {
    @log_bytes += @frame.size
    network.log.send(now, Frame { records: replace(edit @frame, []), confirmed: @confirmed })
    @heartbeat_at = now + @settings.heartbeat
  }
}

pub fn Primary.instructions_run(self) -> Size { @kernel.instructions - @started_at }

pub fn Primary.is_holding_output(self) -> Bool { not @outbox.held.is_empty() }

// When this machine next has work, if no message comes first. It may be in the past.
pub fn Primary.wakes_at(self, inputs: [Input]) -> Duration {
  if @headroom() > 0 and @driver.wakes_at(@kernel, inputs) is some(time) {
    min(time, @heartbeat_at)
  } else {
    @heartbeat_at
  }
}

// How many more instructions may run before the primary has to wait for the standby.
fn Primary.headroom(self) -> Int { @ack.instructions + @settings.max_lag - @kernel.instructions }

fn Primary.log(edit self, checkpoint: Checkpoint) {
  proved require @history.is_one_behind(@kernel, checkpoint)
  proved require @logged_instructions == @history.end() and @holds_by_cause()
  claim @has_logged_all() and identical(@history, (old @history).then(checkpoint))
  claim @released() == (old self).released()
  claim every earlier in 0..=old @history.records.size {
    if old @frame == encodings((old @history).records[earlier..]) {
      @frame == encodings(@history.records[earlier..])
    }
  }

  instructions = checkpoint.instructions - @logged_instructions
  event_log.write(edit @frame, Record { instructions, event: checkpoint.event })
  @logged_instructions = checkpoint.instructions
  @history = proof_only(@history.then(checkpoint))
  if checkpoint.output is some(output) {
    @outbox.hold(Held { position: checkpoint.position, output })
  }
}

// The rest of this file defines the words that its claims use.

// What's true of the primary between any two calls.
pub spec fn Primary.is_sound(self) -> Bool { @has_logged_all() and @frame.is_empty() }

spec fn Primary.has_logged_all(self) -> Bool {
  @history.explains(@kernel) and @logged_instructions == @history.end() and @holds_by_cause()
}

// Each output is held under a position at which the log already causes it.
spec fn Primary.holds_by_cause(self) -> Bool {
  every index, item in @outbox.held.items() {
    item.position <= @history.position()
      and @history.up_to(item.position).causes(item.output)
      and item.output.number == @released() + 1 + index
  }
}

// Each of its outputs has either left, or is held.
pub proof fn holds_the_rest(primary: Primary) {
  require primary.is_sound()

  claim primary.released() >= 0
  claim every index, item in primary.outbox.held.items() {
    item.output.number == primary.released() + 1 + index
      and item.output == primary.history.outputs()[primary.released() + index]
  }

  prove every item in primary.outbox.held.items() {
    primary.history.up_to(item.position).is_start_of(primary.history)
  }
}

// The outputs that have left.
pub spec fn Primary.released_outputs(self) -> [Output] { @history.outputs()[..max(@released(), 0)] }

// How many outputs have left.
pub spec fn Primary.released(self) -> Int { @history.outputs().size - @outbox.held.size }

pub spec fn Primary.confirms_at_most(self, network: Network, accepted: Int) -> Bool {
  @confirmed <= accepted and network.confirms_at_most(accepted)
}

// Whether no ack that it has had, or is about to, is for more records than this.
pub spec fn Primary.acks_at_most(self, network: Network, records: Int) -> Bool {
  @ack.records <= records and network.acks_at_most(records)
}

spec fn Primary.sent_only_acknowledged(self, before: Network, after: Network) -> Bool {
  earlier = before.primary.outputs.messages()
  later = after.primary.outputs.messages()
  earlier.is_prefix_of(later)
    and every i in earlier.size..later.size { @history.up_to(@ack.records).causes(later[i]) }
}

spec fn Primary.sent_in_order(self, network: Network, earlier: Primary, was: Network) -> Bool {
  before = was.primary.outputs.messages()
  after = network.primary.outputs.messages()
  after.size - before.size == @released() - earlier.released()
    and if counts_up_to(before, earlier.released()) { counts_up_to(after, @released()) }
}
