fn encoded(instructions: Size, event: Event) -> List<u8> {
  var log = List<u8>()
  write(edit log, Record { instructions, event })
  log
}

test encoded {
  0, :dispatch(15) => [0x0f, 0]
  300, :preempt(2) => [0x12, 0xac, 0x02]
  1, :input(-1)    => [0x20, 1, 0x7f]
  1, :clock(128)   => [0x30, 1, 0x80, 0x01]
  5, :output       => [0x40, 5]
  5, :progress     => [0x50, 5]
  5, :shutdown     => [0x60, 5]
}

test "a record that a crash cut short is never taken for a whole one" (record: Record) {
  log = encoded(record.instructions, record.event)
  for size in 0..log.size { expect read(log[..size]) is none }
  expect read(log) is some((found, [])) and found == record
}

expect read([0x21, 0, 0]) is none

test "a clock record holds more than the longest run" {
  event: Event = :clock((1 << 56) + 1)
  expect read(encoded(1, event)) is some((found, [])) and found.event == event
}
