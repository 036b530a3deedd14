// The links between the primary, the standby and the receiver.
import random
import ./event_log { Record, cut_loses_only_the_end, records_in }
import ./kernel { Output }
import ./link { InFlight, Link }
import ./settings { Settings }

const copied_words_per_micro = 100

// How many log records the standby holds, and how many instructions it has replayed.
pub data Ack { records: Size = 0, instructions: Size = 0 }

// Whole log records, or none as a heartbeat. `confirmed` passes on the primary's latest receipt, so
// that the standby can forget those outputs.
pub data Frame { records: List<u8>, confirmed: Size = 0 }

// One machine's connection to the receiver. A receipt says how many outputs have been accepted.
pub data Connection { outputs: Link<Output>, receipts: Link<Size> }

pub spec fn Connection.is_quiet(self) -> Bool {
  @outputs.messages().is_empty() and @receipts.messages().is_empty()
}

pub type Network {
  pub log: Link<Frame>,
  pub acks: Link<Ack>,
  pub primary: Connection,
  pub standby: Connection,
}

pub fn Network.new(settings: Settings, seeds: random.Rng) -> Network {
  claim result.log.messages().is_empty() and result.acks.messages().is_empty()
  claim result.primary.is_quiet() and result.standby.is_quiet()
  claim result.log.longest_delay() == settings.latency.micros() + settings.jitter.micros()

  var rng = seeds
  Network {
    log: connect(settings, edit rng),
    acks: connect(settings, edit rng),
    primary: Connection {
      outputs: connect(settings, edit rng),
      receipts: connect(settings, edit rng),
    },
    standby: Connection {
      outputs: connect(settings, edit rng),
      receipts: connect(settings, edit rng),
    },
  }
}

fn connect<T>(settings: Settings, edit rng: random.Rng) -> Link<T> {
  link.new(random.new(rng.next()), settings.latency, settings.jitter)
}

// The standby becomes the primary and keeps its connection, and its spare gets new links. Returns
// the old primary's connection.
pub fn Network.add_spare(edit self, settings: Settings, seeds: random.Rng) -> Connection {
  // No output that's on its way is lost.
  claim identical(@primary, old @standby) and identical(result, old @primary)
  claim @log.messages().is_empty() and @acks.messages().is_empty() and @standby.is_quiet()
  claim @log.longest_delay() == settings.latency.micros() + settings.jitter.micros()

  earlier = replace(edit self, Network(settings, seeds))
  @primary = take earlier.standby
  take earlier.primary
}

// Returns when the copy arrives. An empty frame stands for it, so that the log queues behind it.
pub fn Network.send_copy(edit self, now: Duration, words: Size, confirmed: Size) -> Duration {
  require @log.next_arrival() is none
  claim @log.arrivals() == [result] and result >= now

  @log.send(now, Frame { records: [], confirmed }, words.ceil_div(copied_words_per_micro) * 1us)
  @log.next_arrival() else panic("the copy is on its way")
}

// The whole records that are on their way to the standby.
pub spec fn Network.records_in_flight(self) -> [Record] {
  @log.messages().flat_map(frame => records_in(frame.records))
}

pub spec fn Network.acks_at_most(self, records: Int) -> Bool {
  every ack in @acks.messages() { ack.records <= records }
}

// Whether no receipt, even one that's being passed on, is for more outputs than this.
pub spec fn Network.confirms_at_most(self, accepted: Int) -> Bool {
  (every count in @primary.receipts.messages() { count <= accepted })
    and (every count in @standby.receipts.messages() { count <= accepted })
    and every frame in @log.messages() { frame.confirmed <= accepted }
}

// Whether the outputs are numbered one after another, ending with `last`.
pub spec fn counts_up_to(outputs: [Output], last: Int) -> Bool {
  every index, output in outputs { output.number == last - outputs.size + 1 + index }
}

// Whether a receiver that has `accepted` outputs would get all up to `last`, with no gap.
pub spec fn Connection.leaves_no_gap(self, last: Int, accepted: Int) -> Bool {
  counts_up_to(@outputs.messages(), last) and last - @outputs.messages().size <= accepted
}

// Loses the end of what the primary was sending. The log may stop in the middle of a record.
pub fn Network.cut_off_primary(edit self, edit rng: random.Rng) {
  claim @records_in_flight().is_prefix_of((old self).records_in_flight())
  claim @primary.outputs.messages().is_prefix_of((old @primary.outputs).messages())
  claim every accepted: Size {
    if (old self).confirms_at_most(accepted) { @confirms_at_most(accepted) }
  }

  // Whatever survives arrives just when it would have.
  claim @log.arrivals().is_prefix_of((old @log).arrivals())
  claim @primary.outputs.arrivals().is_prefix_of((old @primary.outputs).arrivals())

  _ = @primary.outputs.cut(edit rng)
  if @log.cut(edit rng) is some(lost) {
    frame = lost.message
    sent = rng.between(0, frame.records.size)
    proof cut_loses_only_the_end(frame.records[..sent], frame.records)
    if sent > 0 {
      @log.put_back(InFlight { ..lost, message: Frame { ..frame, records: frame.records[..sent] } })
    }
  }
}
