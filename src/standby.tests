import ./assembler
import ./network { Frame }

data Rig { standby: Standby, network: Network }

// The standby runs one instruction a microsecond, and gives up after 2us of silence.
fn Rig.new(take log: List<u8>) -> Rig {
  settings = Settings { standby_speed: 1, heartbeat: 1us, latency: 0s, jitter: 0s }
  program = assembler.assemble(".task 0\nsend 10\nsend 20\nsend 30\nsend 40\nsend 50\nhalt")
  var network = Network(settings, random.new(2))
  network.log.send(0s, Frame { records: log })
  Rig { standby: Standby(program, settings, random.new(1)), network }
}

fn Rig.tick(edit self, now: Duration) {
  @standby.run(now, [], max_instructions: none, edit @network, (_, _) => {})
}

fn Rig.values_sent(edit self) -> List<Int> {
  var values = List<Int>()
  while @network.standby.outputs.receive(1s) is some(output) { values.push(output.value) }
  values
}

// A dispatch, four outputs, and the first byte of a fifth.
const torn_log: List<u8> = [0x00, 0, 0x40, 1, 0x40, 1, 0x40, 1, 0x40, 1, 0x40]

test "whole records are acknowledged before they're replayed, and nothing is sent" {
  var rig = Rig(torn_log)
  rig.tick(0us)
  expect rig.network.acks.receive(0us) == Ack { records: 5, instructions: 1 }
  expect rig.values_sent().is_empty()
}

test "a takeover finishes the log, resends what's unconfirmed, and ignores a late frame" {
  var rig = Rig(torn_log)
  rig.network.log.send(0us, Frame { records: [], confirmed: 2 })
  rig.network.log.send(3us, Frame { records: [0x60, 0] })
  for micros in 0..9 { rig.tick(micros * 1us) }

  expect rig.standby.role == :in_charge(Takeover {
    detected_at: 2us,
    resumed_at: 3us,
    position: 5,
    instructions: 4,
    resent: 2,
  })

  expect rig.values_sent() == [30, 40, 50]
  expect not rig.standby.is_done()

  rig.network.standby.receipts.send(9us, 5)
  rig.tick(9us)
  expect rig.standby.is_done()
}

test "a log that runs past a trap is refused" {
  var rig = Rig([0x00, 0, 0x50, 2])
  expect rig.tick(0us) fails ImpossibleEvent {}
}
