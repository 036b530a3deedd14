import ./assembler { assemble_joined }

fn boot(lines: Str) -> Kernel { Kernel(assemble_joined(lines)) }

// Two tasks add 1 to a counter with no lock, and the first is preempted after `count` instructions.
fn counter_after_preemption_at(count: Size) -> Int {
  var kernel = boot(".task 0; .task 0; load r1, 9; add r1, r1, 1; store r1, 9; halt")
  _ = kernel.apply(:dispatch(0))
  _ = kernel.run(count)
  _ = kernel.apply(:preempt(1))
  _ = kernel.run(100)
  _ = kernel.apply(:dispatch(0))
  _ = kernel.run(100)
  kernel.memory.words[9]
}

test counter_after_preemption_at {
  0 => 2
  1 => 1
  2 => 1
  3 => 2
}

test "a task waits for input, reads the clock and sends" {
  var kernel = boot(".task 0; recv r1; clock r2; add r1, r1, r2; store r1, 3; send r1; halt")
  _ = kernel.apply(:dispatch(0))
  expect kernel.run(100) == 1 and kernel.next_in_turn() is none

  _ = kernel.apply(:input(40))
  expect kernel.next_in_turn() == 0
  _ = kernel.apply(:dispatch(0))
  expect kernel.run(100) == 2
  _ = kernel.apply(:clock(2))
  expect kernel.run(100) == 3

  checkpoint = kernel.apply(:output)
  expect checkpoint.output == Output { number: 1, task: 0, value: 42 }
  expect checkpoint.writes == [Write { address: 3, value: 42 }]
  expect checkpoint.position == 5 and checkpoint.instructions == 6
}

test "a fault stops only its own task" {
  var kernel = boot(".task 0; .task 1; div r1, r1, 0; halt")
  _ = kernel.apply(:dispatch(0))
  expect kernel.run(100) == 1 and kernel.tasks[0].status == :faulted(:bad_division)
  expect kernel.apply(:dispatch(0)) fails ImpossibleEvent {}
  expect kernel.next_in_turn() == 1
}

test "an event that doesn't fit the state is refused" {
  var kernel = boot(".task 0; halt")
  expect kernel.apply(each(:output, :clock(1), :preempt(0), :dispatch(1))) fails ImpossibleEvent {}
}
