import ./cpu { Context }
import ./kernel { Task }
import ./memory { Write }

const sent = Output { number: 1, task: 0, value: 5 }

fn sample() -> Checkpoint {
  Checkpoint {
    position: 3,
    instructions: 10,
    event: :output,
    output: sent,
    tasks: List.filled(2, Task { context: Context { pc: 4 } }),
    writes: [Write { address: 7, value: 1 }],
  }
}

test "any difference between the machines is caught" {
  var audit = Audit(), standby = sample()
  audit.logged(0s, sample())
  match each(0..5) {
    0 => standby.tasks[1].context.registers[15] = 1
    1 => standby.tasks[0].context.pc += 1
    2 => standby.writes[0].value += 1
    3 => standby.writes.push(Write { address: 8, value: 1 })
    else => standby.instructions += 1
  }

  expect audit.replayed(1us, standby) fails :diverged(3)
}

test "an output that leaves early is caught" {
  var audit = Audit()
  audit.logged(0s, sample())
  expect audit.released(1us, sent, 2) fails :released_early(1)
}

test "delays are measured from when the record was logged" {
  var audit = Audit()
  audit.logged(10us, sample())
  audit.logged(20us, sample())
  audit.replayed(40us, sample())
  audit.replayed(40us, sample())
  audit.released(70us, sent, 3)
  expect audit.replay_lag.mean() == 25us and audit.replay_lag.longest == 30us
  expect audit.output_hold.mean() == 60us and audit.matched == 2
}
