test "an output waits until its own record is acknowledged" {
  first = Held { position: 3, output: Output { number: 1, task: 0, value: 10 } }
  second = Held { position: 5, output: Output { number: 2, task: 1, value: 20 } }
  var outbox = Outbox()
  outbox.hold(first)
  outbox.hold(second)

  expect outbox.release(2) is none
  expect outbox.release(3) == first
  expect outbox.release(4) is none
  expect outbox.release(9) == second
  expect outbox.release(9) is none
}
