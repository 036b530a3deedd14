// Holds the primary's outputs until the standby has the events that caused them.
import ./kernel { Output }

// `position` is that of the output's own log record, which comes after everything that caused it.
// Having the causes alone wouldn't do: a standby that took over just before the `send` could
// preempt that task, and give the number to another output.
pub data Held { position: Size, output: Output }

pub type Outbox { pub readonly held: Deque<Held> }

pub fn Outbox.new() -> Outbox { Outbox { held: Deque() } }

pub fn Outbox.hold(edit self, item: Held) {
  claim @held.size == old @held.size + 1 and @held.last() == item
  claim every i in 0..old @held.size { @held[i] == (old @held)[i] }

  @held.push_back(item)
}

// Takes the oldest output, if the standby has acknowledged the log as far as its record.
pub fn Outbox.release(edit self, acknowledged: Size) -> Held? {
  claim if result is some(item) { item.position <= acknowledged }

  // Nothing is held for longer than it has to be, lost or reordered.
  claim if (old @held).first() is some(oldest) and oldest.position <= acknowledged {
    result == oldest
      and @held.size == old @held.size - 1
      and every i in 0..@held.size { @held[i] == (old @held)[i + 1] }
  } else {
    result is none and @held == old @held
  }

  if @held.first() is some(oldest) and oldest.position <= acknowledged {
    @held.pop_front()
  } else {
    none
  }
}
