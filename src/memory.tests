test "each written word is reported once, with its latest value" {
  var memory = Memory()
  memory.store(65_535, 1)
  memory.store(0, 2)
  memory.store(65_535, 3)
  expect memory.take_writes()
    == [Write { address: 65_535, value: 3 }, Write { address: 0, value: 2 }]
  expect memory.take_writes().is_empty()

  memory.store(0, 4)
  expect memory.take_writes() == [Write { address: 0, value: 4 }]
}
