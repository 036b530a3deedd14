fn verdict_after_two(number: Int, value: Int) -> Verdict {
  var receiver = Receiver()
  for earlier in 1..=2 {
    _ = receiver.offer(Output { number: earlier, task: 0, value: 7 })
  }

  receiver.offer(Output { number, task: 0, value })
}

test verdict_after_two {
  3, 7 => :accepted
  1, 7 => :repeat
  2, 8 => :contradiction
  4, 7 => :gap
  0, 7 => :gap
}
