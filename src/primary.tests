import ./assembler

data Rig { primary: Primary, network: Network }

fn Rig.new(lines: Str) -> Rig {
  settings = Settings { primary_speed: 10, max_lag: 25, latency: 0s, jitter: 0s }
  program = assembler.assemble(lines.replace(";", "\n"))
  Rig {
    primary: Primary(program, settings, random.new(1)),
    network: Network(settings, random.new(2)),
  }
}

// Returns the frame that the primary sent.
fn Rig.tick(edit self, now: Duration) -> List<u8>? {
  @primary.release(now, edit @network, _ => {})
  @primary.run(now, [], edit @network, _ => {})
  @network.log.receive(now)
}

test "an output leaves only when its own record is acknowledged" {
  var rig = Rig(".task 0; send 7; halt")
  expect rig.tick(0us) == [0x00, 0, 0x40, 1, 0x60, 1]

  rig.network.acks.send(1us, Ack { records: 1 })
  _ = rig.tick(1us)
  expect rig.network.primary_output.receive(1s) is none

  rig.network.acks.send(2us, Ack { records: 2 })
  _ = rig.tick(2us)
  expect rig.network.primary_output.receive(2us) == Output { number: 1, task: 0, value: 7 }
}

test "at the greatest lag, the primary logs its progress, and waits with heartbeats" {
  var rig = Rig(".task 0; jump 0")
  expect rig.tick(0us) == [0x00, 0]
  expect rig.tick(1us) is none
  expect rig.tick(2us) == [0x50, 25]
  expect rig.tick(101us) is none
  expect rig.tick(102us) is some([])
  expect rig.primary.kernel.instructions == 25

  rig.network.acks.send(103us, Ack { records: 2, instructions: 4 })
  expect rig.tick(103us) == [0x50, 4]
}
