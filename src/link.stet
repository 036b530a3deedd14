// A one-way connection. Messages arrive in order, each after the latency and a random jitter.
import random
import ./times { Time }

pub data InFlight<T> { arrives_at: Duration, message: T }

pub type Link<T> { rng: random.Rng, latency: Time, jitter: Time, queue: Deque<InFlight<T>> }

pub fn new<T>(rng: random.Rng, latency: Time, jitter: Time) -> Link<T> {
  Link { rng, latency, jitter, queue: Deque() }
}

// What has been sent and not yet received, oldest first.
pub spec fn Link.messages(self) -> [T] { @queue.items().map(item => item.message) }

// When each of those is due at the far end.
pub spec fn Link.arrivals(self) -> [Duration] { @queue.items().map(item => item.arrives_at) }

// `transfer` is the extra time that a large message takes.
pub fn Link.send(edit self, now: Duration, take message: T, transfer: Duration = 0s) {
  claim identical(@messages(), (old self).messages() + [message])

  arrives_at = now + @latency + @rng.between(0, @jitter.micros()) * 1us + transfer
  @queue.push_back(InFlight { arrives_at, message })
}

// A message that drew a short delay still waits for those ahead of it.
pub fn Link.next_arrival(self) -> Duration? { @queue.first()?.arrives_at }

pub fn Link.receive(edit self, now: Duration) -> T? {
  claim if result is some(message) {
    identical((old self).messages(), [message] + @messages())
  } else {
    identical(self, old self)
  }

  if now < try @next_arrival() { return none }
  arrived = try @queue.pop_front()
  take arrived.message
}

// The sender has crashed, and a random number of its latest messages never left it. Returns the
// first of those, which it may have been partway through.
pub fn Link.cut(edit self, edit rng: random.Rng) -> InFlight<T>? {
  claim (old self).was_cut_to(self, result)
  claim @arrivals().is_prefix_of((old self).arrivals())

  survivors = rng.between(0, @queue.size)
  var first_lost: InFlight<T>? = none
  while @queue.size > survivors { first_lost = @queue.pop_back() }
  first_lost
}

// Puts back the part of that message which did leave.
pub fn Link.put_back(edit self, take part: InFlight<T>) {
  claim identical(@messages(), (old self).messages() + [part.message])
  claim @arrivals() == (old self).arrivals() + [part.arrives_at]

  @queue.push_back(part)
}

pub spec fn Link.was_cut_to(self, later: Link<T>, first_lost: InFlight<T>?) -> Bool {
  survivors = later.messages().size
  survivors <= @messages().size
    and identical(later.messages(), @messages()[..survivors])
    and identical(first_lost, @queue.items().get(survivors))
}

pub spec fn Link.longest_delay(self) -> Int { @latency.micros() + @jitter.micros() }

// Whether the far end, which last heard from this link at `heard_at`, will never wait longer than
// `period` and the longest delay, provided that the next message is sent by `due`.
pub spec fn Link.is_steady(self, heard_at: Duration, period: Duration, due: Duration) -> Bool {
  queue = @queue.items()
  latest = queue.last()?.arrives_at else heard_at
  due.micros() <= latest.micros() + period.micros() and every index, item in queue {
    before = if index == 0 { heard_at } else { queue[index - 1].arrives_at }
    item.arrives_at.micros() <= before.micros() + period.micros() + @longest_delay()
  }
}
