import ./assembler { assemble_joined }

// Runs at two instructions a microsecond, and lists each event with its instruction count. With a
// quantum of 1us, the timer fires in every microsecond.
fn events(
  lines: Str,
  inputs: [Input] = [],
  stop_at: Time? = none,
  seed: Int = 1,
  quantum: Interval = 1us,
) -> List<(Int, Event)> {
  var kernel = Kernel(assemble_joined(lines))
  var driver = Driver(random.new(seed), quantum, stop_at, 0s), seen = List<(Int, Event)>()
  for micros in 0..20 {
    var budget: Size = 2
    while driver.advance(edit kernel, inputs, micros * 1us, none, edit budget) is some(checkpoint) {
      seen.push((checkpoint.instructions, checkpoint.event))
    }
  }

  seen
}

test "the timer shares the processor, and can interrupt any instruction" {
  var landings = Set<(Int, Int)>()
  for seed in 0..30 {
    seen = events(".task 0; .task 0; jump 0", stop_at: 3us, seed: seed)
    (first, second) = (seen[1].0, seen[2].0)
    expect seen == [(0, :dispatch(0)), (first, :preempt(1)), (second, :preempt(0)), (6, :shutdown)]
    landings.add((first, second))
  }

  expect landings.keys().sorted() == [(2, 4), (2, 5), (3, 4), (3, 5)]
}

test "turns go round in a circle, past a task that has halted" {
  expect events(".task 0; .task 1; .task 0; .task 0; yield; halt", quantum: 1h) == [
    (0, :dispatch(0)),
    (1, :dispatch(1)),
    (2, :dispatch(2)),
    (3, :dispatch(3)),
    (4, :dispatch(0)),
    (5, :dispatch(2)),
    (6, :dispatch(3)),
    (7, :shutdown),
  ]
}

test "a time slice has any length below twice the quantum" {
  var lengths = Set<Int>()
  for seed in 0..50 {
    (instructions, event) = events(".task 0; .task 0; jump 0", seed: seed, quantum: 3us)[1]
    expect event == :preempt(1)
    lengths.add(instructions / 2)
  }

  expect lengths.keys().sorted() == [1, 2, 3, 4, 5]
}

test "a task that runs alone logs no timer interrupts" {
  expect events(".task 0; jump 0", stop_at: 9us) == [(0, :dispatch(0)), (18, :shutdown)]
}

test "an input wakes a task, and the kernel stops when no more will come" {
  expect events(".task 0; recv r1; clock r2; send r1; jump 0", [Input { at: 7us, value: 5 }]) == [
    (0, :dispatch(0)),
    (1, :input(5)),
    (1, :dispatch(0)),
    (3, :clock(7)),
    (4, :output),
    (6, :shutdown),
  ]
}

test "input that no task is left to read doesn't keep the kernel up" {
  expect events(".task 0; halt", [Input { at: 7us, value: 5 }])
    == [(0, :dispatch(0)), (1, :shutdown)]
}
