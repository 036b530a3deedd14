// The links between the primary, the standby and the receiver.
import random
import ./event_log { Record, cut_loses_only_the_end, records_in }
import ./kernel { Output }
import ./link { Link }
import ./settings { Settings }

// How many log records the standby holds, and how many instructions it has replayed.
pub data Ack { records: Size = 0, instructions: Size = 0 }

// Whole log records, or none as a heartbeat. `confirmed` passes on the primary's latest receipt, so
// that the standby can forget those outputs.
pub data Frame { records: List<u8>, confirmed: Size = 0 }

// One machine's connection to the receiver. A receipt says how many outputs have been accepted.
pub data Connection { outputs: Link<Output>, receipts: Link<Size> }

pub type Network {
  pub log: Link<Frame>,
  pub acks: Link<Ack>,
  pub primary: Connection,
  pub standby: Connection,
  rng: random.Rng,
}

pub fn Network.new(settings: Settings, take rng: random.Rng) -> Network {
  Network {
    log: connect(settings, edit rng),
    acks: connect(settings, edit rng),
    primary: Connection {
      outputs: connect(settings, edit rng),
      receipts: connect(settings, edit rng),
    },
    standby: Connection {
      outputs: connect(settings, edit rng),
      receipts: connect(settings, edit rng),
    },
    rng,
  }
}

fn connect<T>(settings: Settings, edit rng: random.Rng) -> Link<T> {
  link.new(random.new(rng.next()), settings.latency, settings.jitter)
}

// The whole records that are on their way to the standby.
pub spec fn Network.records_in_flight(self) -> [Record] {
  @log.messages().flat_map(frame => records_in(frame.records))
}

pub spec fn Network.acks_at_most(self, records: Int) -> Bool {
  every ack in @acks.messages() { ack.records <= records }
}

// Loses the end of what the primary was sending. The log may stop in the middle of a record.
pub fn Network.cut_off_primary(edit self, now: Duration) {
  claim @records_in_flight().is_prefix_of((old self).records_in_flight())
  claim @primary.outputs.messages().is_prefix_of((old @primary.outputs).messages())

  _ = @primary.outputs.cut()
  if @log.cut() is some(frame) {
    sent = @rng.between(0, frame.records.size)
    proof cut_loses_only_the_end(frame.records[..sent], frame.records)
    if sent > 0 {
      @log.send(now, Frame { ..frame, records: frame.records[..sent] })
    }
  }
}
