import ./assembler { assemble_joined }

data Rig { primary: Primary, network: Network }

fn Rig.new(lines: Str) -> Rig {
  settings = Settings { primary_speed: 10, max_lag: 25, latency: 0s, jitter: 0s }
  program = assemble_joined(lines)
  Rig {
    primary: Primary(program, settings, random.new(1)),
    network: Network(settings, random.new(2)),
  }
}

// Returns the frame that the primary sent.
fn Rig.tick(edit self, now: Duration) -> List<u8>? {
  @primary.release(now, edit @network, _ => {})
  @primary.run(now, [], max_instructions: none, edit @network, _ => {})
  @network.log.receive(now)?.records
}

test "an output leaves only when its own record is acknowledged" {
  var rig = Rig(".task 0; send 7; halt")
  expect rig.tick(0us) == [0x00, 0, 0x40, 1, 0x60, 1]

  rig.network.acks.send(1us, Ack { records: 1 })
  _ = rig.tick(1us)
  expect rig.network.primary.outputs.receive(1s) is none

  rig.network.acks.send(2us, Ack { records: 2 })
  _ = rig.tick(2us)
  expect rig.network.primary.outputs.receive(2us) == Output { number: 1, task: 0, value: 7 }
}

test "the primary logs its progress, and waits with heartbeats at the greatest lag" {
  var rig = Rig(".task 0; jump 0")
  expect rig.tick(0us) == [0x00, 0]
  expect rig.tick(1us) == [0x50, 20]
  expect rig.tick(2us) is none
  expect rig.tick(100us) is none
  expect rig.tick(101us) == [0x50, 5]
  expect rig.tick(201us) is some([])
  expect rig.primary.kernel.instructions == 25

  // A slow standby frees a few instructions at a time, which mustn't cost a record each.
  rig.network.acks.send(202us, Ack { records: 3, instructions: 4 })
  expect rig.tick(202us) is none
  expect rig.primary.kernel.instructions == 29
}
