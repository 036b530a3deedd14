// The links between the primary, the standby and the receiver.
import random
import ./kernel { Output }
import ./link { Link }
import ./settings { Settings }

// How many log records the standby holds, and how many instructions it has replayed.
pub data Ack { records: Size = 0, instructions: Size = 0 }

pub type Network {
  pub log: Link<List<u8>>,  // Whole records, or no bytes at all as a heartbeat.
  pub acks: Link<Ack>,
  pub primary_output: Link<Output>,
  pub standby_output: Link<Output>,
  pub receipts: Link<Size>,  // Tells the standby how many outputs the receiver has accepted.
  rng: random.Rng,
}

pub fn Network.new(settings: Settings, take rng: random.Rng) -> Network {
  Network {
    log: connect(settings, edit rng),
    acks: connect(settings, edit rng),
    primary_output: connect(settings, edit rng),
    standby_output: connect(settings, edit rng),
    receipts: connect(settings, edit rng),
    rng,
  }
}

fn connect<T>(settings: Settings, edit rng: random.Rng) -> Link<T> {
  link.new(random.new(rng.next()), settings.latency, settings.jitter)
}

// Loses the end of what the primary was sending. The log may stop in the middle of a record.
pub fn Network.cut_off_primary(edit self, now: Duration) {
  _ = @primary_output.cut()
  if @log.cut() is some(frame) {
    sent = @rng.between(0, frame.size)
    if sent > 0 { @log.send(now, frame[..sent]) }
  }
}
