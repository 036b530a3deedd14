// A crash with no successor ready, which loses the service unless it had finished.
import server/scenarios { CommandResult, run_command }
import ../main { sum, with_tool }

const unneeded = "none was needed: the service had done all its work\n"

test "a crash of the standby before it takes charge loses the service" with scenarios {
  expected = """
    Output
      number     accepted  from     task  value
           1        250us  primary     0  5

    Log
      11 bytes in 5 records, for 8 instructions
      0 preemptions, 2 dispatches, 1 input, 0 clock readings, 1 output, 1 marker

    Lag
      the standby was at most 8 instructions behind
      from logging to replay: mean 50us, longest 50us
      output held for its ack: mean 100us, longest 100us

    Takeover
      the primary crashed at 480us, at log position 5 and instruction 8
      the standby crashed at 600us, at log position 5 and instruction 8
      the service was lost: no standby was ready

    End
      at 600us, after 8 instructions, with 1 of 4 inputs delivered
      task 0 was stopped before it had finished

    Checks
      memory and registers were identical at 5 log positions
      no output left the primary before the standby had its record
      1 output accepted, each once and with no gaps, and 0 repeats dropped

    """

  with_tool(() => {
    expect run_command("run {sum} --crash-at 480us --crash-at 600us")
      == CommandResult { exit_code: 3, stdout: expected }
    expect run_command(
      "run {sum} --crash-at 480us --crash-at 600us --crash-at 601us --crash-at 1s"
    ).stdout.contains("no standby was ready\n  the run ended before the crash at 601us\n\n")
  })
}

test "a lost service's run ends when the outputs that survive have arrived" with scenarios {
  with_tool(() => {
    // The standby sent the second output at 750us. The third crash has nothing left to hit.
    command = "run {sum} --crash-at 480us --crash-at 760us --crash-at 770us"
    var survivals = 0
    for seed in 1..=10 {
      result = run_command("{command} --seed {seed}")
      expect result.exit_code == 3
      if result.stdout.contains("2        800us  standby     0  11\n") {
        expect result.stdout.contains("no standby was ready\n\nEnd\n  at 800us, after 15 instr")
        survivals += 1
      } else {
        expect result.stdout.contains(
          "before the crash at 770us\n\nEnd\n  at 760us, after 15 instr"
        )
      }
    }

    expect 0 < survivals < 10
  })
}

test "a lost service's End describes the machine that was last in charge" with scenarios {
  expected = """
    Output
      number     accepted  from     task  value
           1        302us  primary     1  120600
           2        345us  primary     1  -130700
           3        359us  primary     2  -140800
           4        607us  primary     3  250300
           5        674us  primary     1  10000
           6        911us  primary     2  561200
           7        932us  primary     2  670050

    Log
      123 bytes in 39 records, for 11,126 instructions
      2 preemptions, 11 dispatches, 9 inputs, 5 clock readings, 9 outputs, 3 markers

    Lag
      the standby was at most 10,275 instructions behind
      from logging to replay: mean 96us, longest 160us
      output held for its ack: mean 125us, longest 130us

    Takeover
      the primary crashed at 1,000us, at log position 39 and instruction 11,126
      the standby crashed at 1,001us, at log position 8 and instruction 878
      the service was lost: no standby was ready

    End
      at 1,001us, after 11,126 instructions, with 9 of 11 inputs delivered
      task 1 was stopped before it had finished
      task 2 was stopped before it had finished
      task 3 was stopped before it had finished

    Checks
      memory and registers were identical at 8 log positions
      no output left the primary before the standby had its record
      7 outputs accepted, each once and with no gaps, and 0 repeats dropped

    """

  with_tool(() => {
    crashes = "--crash-at 1000us --crash-at 1001us"
    expect run_command("run bank.asm --input bank.in --standby-speed 1 {crashes}")
      == CommandResult { exit_code: 3, stdout: expected }
  })
}

test "a service that has shut down is lost only until its last output is accepted" with scenarios {
  with_tool(() => {
    // The standby shuts down at 2,010us, and its last output is accepted at 2,060us.
    expect run_command("run {sum} --crash-at 480us --crash-at 2060us").exit_code == 3
    result = run_command("run {sum} --crash-at 480us --crash-at 2061us")
    expect result.exit_code == 0
    expect result.stdout.contains("instruction 29\n  {unneeded}\nEnd\n  at 2,061us, after 29 instr")
  })
}

test "a service that finished on the primary isn't lost with a standby that's behind"
    with scenarios {
  with_tool(() => {
    command = "run short_work.asm --jitter 0s --standby-speed 1 --crash-at 140us"
    expect run_command("{command} --crash-at 150us").exit_code == 3

    // The seed decides whether the output that the primary sent at 100us gets through.
    results = List.filled_by(10, seed => run_command("{command} --crash-at 151us --seed {seed}"))
    expect results.any(result => result.exit_code == 0)
    for result in results {
      is_accepted = result.stdout.contains("1 output accepted")
      expect result.exit_code == if is_accepted { 0 } else { 3 }
      expect result.stdout.contains("after 1,003 instructions, with 0 of 0 inputs delivered\n\n")
    }
  })
}

test "a service that finished on the primary isn't lost after a takeover" with scenarios {
  expected = """
    Output
      number     accepted  from     task  value
           1        171us  primary     0  5

    Log
      10 bytes in 4 records, for 10,003 instructions
      0 preemptions, 1 dispatch, 0 inputs, 0 clock readings, 1 output, 2 markers

    Lag
      the standby was at most 8,704 instructions behind
      from logging to replay: mean 112us, longest 206us
      output held for its ack: mean 116us, longest 116us

    Takeover
      the primary crashed at 210us, at log position 4 and instruction 10,003
      the standby noticed at 432us
      it took charge at 432us, at log position 3 and instruction 5,050
      1 record lost, 1 unconfirmed output sent from the log
      the standby crashed at 433us, at log position 3 and instruction 5,050
      none was needed: the service had done all its work

    End
      at 488us, after 10,003 instructions, with 0 of 0 inputs delivered

    Checks
      memory and registers were identical at 3 log positions
      no output left the primary before the standby had its record
      1 output accepted, each once and with no gaps, and 1 repeat dropped

    """

  with_tool(() => {
    // The primary shuts down at 200us, and the crash at 210us loses the record of that.
    expect run_command("run long_work.asm --crash-at 210us --crash-at 433us")
      == CommandResult { stdout: expected }
  })
}

test "a service that finished on the primary isn't lost after a copy to a spare" with scenarios {
  expected = """
    Sweep
      521 runs, with a crash from 211us to 731us
      88 takeovers, at most 339us after the crash
      the service was lost in 0 runs
      log records were lost in 44 runs
      the receiver dropped repeats in 40 runs
      every run kept the rules

    """

  with_tool(() => {
    // The primary shuts down at 200us, and the crash at 210us loses the record of that.
    expect run_command("sweep long_work.asm --spare-after 20us --crash-at 210us")
      == CommandResult { stdout: expected }
  })
}

test "a finished service isn't lost just before its successor would make another output"
    with scenarios {
  expected = """
    Output
      number     accepted  from     task  value
           1        171us  primary     0  5

    Log
      14 bytes in 5 records, for 10,006 instructions
      0 preemptions, 1 dispatch, 0 inputs, 1 clock reading, 1 output, 2 markers

    Lag
      the standby was at most 8,704 instructions behind
      from logging to replay: mean 112us, longest 206us
      output held for its ack: mean 116us, longest 116us

    Takeover
      the primary crashed at 210us, at log position 5 and instruction 10,006
      the standby noticed at 432us
      it took charge at 432us, at log position 3 and instruction 5,050
      2 records lost, 1 unconfirmed output sent from the log
      the standby crashed at 574us, at log position 3 and instruction 9,985
      none was needed: the service had done all its work

    End
      at 574us, after 10,006 instructions, with 0 of 0 inputs delivered

    Checks
      memory and registers were identical at 3 log positions
      no output left the primary before the standby had its record
      1 output accepted, each once and with no gaps, and 1 repeat dropped

    """

  with_tool(() => {
    expect run_command("run more_if_late.asm --crash-at 210us --crash-at 574us")
      == CommandResult { stdout: expected }
  })
}

test "a finished service is lost once its successor has made another output" with scenarios {
  expected = """
    Output
      number     accepted  from     task  value
           1        171us  primary     0  5
           2        639us  standby     0  6

    Log
      14 bytes in 5 records, for 10,006 instructions
      0 preemptions, 1 dispatch, 0 inputs, 1 clock reading, 1 output, 2 markers

    Lag
      the standby was at most 8,704 instructions behind
      from logging to replay: mean 112us, longest 206us
      output held for its ack: mean 116us, longest 116us

    Takeover
      the primary crashed at 210us, at log position 5 and instruction 10,006
      the standby noticed at 432us
      it took charge at 432us, at log position 3 and instruction 5,050
      2 records lost, 1 unconfirmed output sent from the log
      the standby crashed at 575us, at log position 5 and instruction 10,020
      the service was lost: no standby was ready

    End
      at 639us, after 10,020 instructions, with 0 of 0 inputs delivered
      task 0 was stopped before it had finished

    Checks
      memory and registers were identical at 3 log positions
      no output left the primary before the standby had its record
      2 outputs accepted, each once and with no gaps, and 1 repeat dropped

    """

  with_tool(() => {
    expect run_command("run more_if_late.asm --crash-at 210us --crash-at 575us")
      == CommandResult { exit_code: 3, stdout: expected }
  })
}
