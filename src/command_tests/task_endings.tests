// What End says of tasks that fault or are stopped.
import server/scenarios { run_command }
import ../main { echo, with_tool }

test "tasks that fault or never finish are reported" with scenarios {
  with_tool(() => {
    report = run_command("run stuck.asm --stop-at 5us").stdout
    expect report.contains("task 0 used an address outside memory, at pc 0\n")
    expect report.contains("task 1 was stopped before it had finished\n")
    expect run_command("run {echo} --stop-at 5us").stdout.contains("1 of 2 inputs delivered\n")
  })
}

test "a task that's stopped before it reads its input is reported" with scenarios {
  with_tool(() => {
    // Task 0 waits, its input comes while task 1 is halting, and then the service is stopped.
    report =
      run_command("run wait_and_halt.asm --input at_2us.in --primary-speed 1 --stop-at 3us").stdout
    expect report.contains(
      "1 of 1 input delivered\n  task 0 was stopped before it had finished\n\n"
    )
  })
}
