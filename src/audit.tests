import ./assembler
import ./cpu { Context }
import ./kernel { Task }
import ./memory { Write }

const sent = Output { number: 1, task: 0, value: 5 }

fn sample() -> Checkpoint {
  Checkpoint {
    position: 3,
    instructions: 10,
    event: :output,
    output: sent,
    tasks: List.filled(2, Task { context: Context { pc: 4 } }),
    writes: [Write { address: 7, value: 1 }],
  }
}

test "any difference between the machines is caught" {
  var audit = Audit(), standby = sample()
  audit.logged(0s, sample())
  match each(0..5) {
    0 => standby.tasks[1].context.registers[15] = 1
    1 => standby.tasks[0].context.pc += 1
    2 => standby.writes[0].value += 1
    3 => standby.writes.push(Write { address: 8, value: 1 })
    else => standby.instructions += 1
  }

  expect audit.replayed(1us, standby) fails :diverged(3)
}

test "a copy that differs from its original is caught" {
  var original = Kernel(assembler.assemble(".task 0\nset r1, 5\nstore r1, 9"))
  _ = original.apply(:dispatch(0))
  var audit = Audit(), spare = copy original
  expect audit.copied(original, spare) succeeds
  _ = spare.run(2)
  expect audit.copied(original, spare) fails :diverged(1)
}

test "an output that leaves early is caught" {
  var audit = Audit()
  audit.logged(0s, sample())
  expect audit.released(1us, sent, 2) fails :released_early(1)
}

test "delays are measured from when the record was logged" {
  var audit = Audit()
  audit.logged(10us, sample())
  audit.logged(20us, sample())
  audit.replayed(40us, sample())
  audit.replayed(40us, sample())
  audit.released(70us, sent, 3)
  expect audit.replay_lag.mean() == 25us and audit.replay_lag.longest == 30us
  expect audit.output_hold.mean() == 60us and audit.matched == 2
}

test "the listing has each record's own position, and whether it was replayed" {
  var audit = Audit(keeps_listing: true)
  audit.logged(0s, sample())
  audit.logged(0s, Checkpoint { ..sample(), position: 4 })
  audit.replayed(1us, sample())
  expect audit.listing is some(listing)
    and listing.map(logged => (logged.position, logged.was_replayed)) == [(3, true), (4, false)]
  expect audit.events.total() == 2
}

test "an output that was never logged, or leaves out of turn, is caught" {
  var audit = Audit()
  expect audit.replayed(0s, sample()) fails :diverged(3)
  expect audit.released(0s, sent, 9) fails :released_early(1)
  audit.logged(0s, sample())
  expect audit.released(0s, Output { ..sent, number: 2 }, 9) fails :skipped(1)
}

test "an input that nobody sent is caught" {
  var audit = Audit()
  requests = [Input { at: 0s, value: 7 }]
  audit.applied_on_standby(:input(7), requests)
  expect audit.applied_on_standby(:input(7), requests) fails :misdelivered(2)
}

test "a run has to end with just the standby's outputs accepted" {
  var audit = Audit()
  audit.applied_on_standby(:output, [])
  expect audit.ended(0) fails :skipped(1)
  expect audit.ended(1) succeeds
  expect audit.ended(2) fails :contradicted(2)
}

test "a task that waits for an input which has come is work left to do" {
  var kernel = Kernel(assembler.assemble(".task 0\nrecv r1"))
  _ = kernel.apply(:dispatch(0))
  _ = kernel.run(1)
  expect Audit().ran_out_of_work(kernel, []) succeeds
  _ = kernel.apply(:input(7))
  expect Audit().ran_out_of_work(kernel, []) fails :stopped_early
}

test Violation.message {
  :diverged(3)       => "the machines differ at log position 3"
  :released_early(3) => "output 3 left before the standby had its record"
  :contradicted(3)   => "the machines disagree about output 3"
  :skipped(3)        => "output 3 was skipped"
  :misdelivered(3)   => "input 3 wasn't delivered once, in its turn"
  :deposed           => "the standby gave up on a live primary"
  :stopped_early     => "the service shut down with work left to do"
}
