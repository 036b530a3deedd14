// What End says of tasks that fault or are stopped.
import server/scenarios { CommandResult, run_command }
import ../main { echo, with_tool }

test "tasks that fault or never finish are reported" with scenarios {
  with_tool(() => {
    report = run_command("run stuck.asm --stop-at 5us").stdout
    expect report.contains("task 0 used an address outside memory, at pc 0\n")
    expect report.contains("task 1 was stopped before it had finished\n")
    expect run_command("run {echo} --stop-at 5us").stdout.contains("1 of 2 inputs delivered\n")
  })
}

test "a task that's stopped before it reads its input is reported" with scenarios {
  with_tool(() => {
    // Task 0 waits, its input comes while task 1 is halting, and then the service is stopped.
    report =
      run_command("run wait_and_halt.asm --input at_2us.in --primary-speed 1 --stop-at 3us").stdout
    expect report.contains(
      "1 of 1 input delivered\n  task 0 was stopped before it had finished\n\n"
    )
  })
}

test "End names each kind of fault, and the other tasks go on" with scenarios {
  expected = """
    Output
      number     accepted  from     task  value
           1        150us  primary     4  5

    Log
      14 bytes in 7 records, for 7 instructions
      0 preemptions, 5 dispatches, 0 inputs, 0 clock readings, 1 output, 1 marker

    Lag
      the standby was at most 7 instructions behind
      from logging to replay: mean 50us, longest 50us
      output held for its ack: mean 100us, longest 100us

    Takeover
      none: no crash was injected

    End
      at 250us, after 7 instructions, with 0 of 0 inputs delivered
      task 0 used an address outside memory, at pc 0
      task 1 divided by zero or overflowed a quotient, at pc 1
      task 2 shifted by less than 0 or more than 63, at pc 2
      task 3 ran outside the code, at pc 99

    Checks
      memory and registers were identical at 7 log positions
      no output left the primary before the standby had its record
      1 output accepted, each once and with no gaps, and 0 repeats dropped

    """

  with_tool(() => {
    expect run_command("run faults.asm --jitter 0s") == CommandResult { stdout: expected }
  })
}
