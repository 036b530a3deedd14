// What tasks read from --primary-clock and --standby-clock.
import server/scenarios { CommandResult, run_command }
import ../main { with_tool }

const stamp = "stamp.asm --input stamp.in --jitter 0s"

test "a task reads the primary's clock, and the first record counts from 0" with scenarios {
  expected = """
    Records
      position       logged  instruction  event
             1          0us            0  dispatch task 0
             2        100us            1  input 1
             3        100us            1  dispatch task 0
             4        100us            3  clock +1,000,100us
             5        100us            5  output
             6        200us            7  progress
             7        400us            7  input 2
             8        400us            7  dispatch task 0
             9        400us            9  clock +300us
            10        400us           11  output
            11        400us           13  shutdown

    Output
      number     accepted  from     task  value
           1        250us  primary     0  1000100
           2        550us  primary     0  1000400

    Log
      29 bytes in 11 records, for 13 instructions
      0 preemptions, 3 dispatches, 2 inputs, 2 clock readings, 2 outputs, 2 markers

    Lag
      the standby was at most 7 instructions behind
      from logging to replay: mean 50us, longest 50us
      output held for its ack: mean 100us, longest 100us

    Takeover
      none: no crash was injected

    End
      at 650us, after 13 instructions, with 2 of 2 inputs delivered

    Checks
      memory and registers were identical at 11 log positions
      no output left the primary before the standby had its record
      2 outputs accepted, each once and with no gaps, and 0 repeats dropped

    """

  with_tool(() => {
    options = "--jitter 0s --primary-clock 1s --show-log"
    expect run_command("run stamp.asm --input two_early_stamps.in {options}")
      == CommandResult { stdout: expected }
  })
}

test "after a takeover, a task reads the standby's clock" with scenarios {
  expected = """
    Output
      number     accepted  from     task  value
           1        250us  primary     0  100
           2      1,550us  standby     0  6500

    Log
      14 bytes in 6 records, for 7 instructions
      0 preemptions, 2 dispatches, 1 input, 1 clock reading, 1 output, 1 marker

    Lag
      the standby was at most 7 instructions behind
      from logging to replay: mean 50us, longest 50us
      output held for its ack: mean 100us, longest 100us

    Takeover
      the primary crashed at 580us, at log position 6 and instruction 7
      the standby noticed at 800us
      it took charge at 800us, at log position 6 and instruction 7
      0 records lost, 0 unconfirmed outputs sent from the log

    End
      at 1,600us, after 13 instructions, with 2 of 2 inputs delivered

    Checks
      memory and registers were identical at 6 log positions
      no output left the primary before the standby had its record
      2 outputs accepted, each once and with no gaps, and 0 repeats dropped

    """

  with_tool(() => {
    expect run_command("run {stamp} --standby-clock 5000us --crash-at 580us")
      == CommandResult { stdout: expected }
  })
}

test "a standby's clock that's behind is read as it is, once it has passed the last reading"
    with scenarios {
  expected = """
    Output
      number     accepted  from     task  value
           1        250us  primary     0  130
           2      1,550us  standby     0  1510

    Log
      15 bytes in 6 records, for 7 instructions
      0 preemptions, 2 dispatches, 1 input, 1 clock reading, 1 output, 1 marker

    Lag
      the standby was at most 7 instructions behind
      from logging to replay: mean 50us, longest 50us
      output held for its ack: mean 100us, longest 100us

    Takeover
      the primary crashed at 580us, at log position 6 and instruction 7
      the standby noticed at 800us
      it took charge at 800us, at log position 6 and instruction 7
      0 records lost, 0 unconfirmed outputs sent from the log

    End
      at 1,600us, after 13 instructions, with 2 of 2 inputs delivered

    Checks
      memory and registers were identical at 6 log positions
      no output left the primary before the standby had its record
      2 outputs accepted, each once and with no gaps, and 0 repeats dropped

    """

  with_tool(() => {
    expect run_command("run {stamp} --primary-clock 30us --standby-clock 10us --crash-at 580us")
      == CommandResult { stdout: expected }
  })
}

test "a clock that's behind repeats the last reading until it catches up" with scenarios {
  with_tool(() => {
    crashes = "--spare-after 50us --crash-at 580us --crash-at 1980us"
    options = "--jitter 0s --primary-clock 3ms {crashes} --show-log"
    report = run_command("run stamp.asm --input five_stamps.in {options}").stdout
    expect report.lines().filter_map(line => line.cut_text("  clock ").1)
      == ["+3,100us", "+0us", "+0us", "+0us", "+1us"]
    expect report.contains("""
             1        250us  primary     0  3100
             2      1,650us  standby     0  3100
             3      3,249us  spare-1     0  3100
             4      3,250us  spare-1     0  3100
             5      3,251us  spare-1     0  3101

      """)
  })
}

test "a spare's clock shows the same as the standby's" with scenarios {
  expected = """
    Output
      number     accepted  from     task  value
           1        250us  primary     0  2100
           2      1,650us  standby     0  8500
           3      3,150us  spare-1     0  10000

    Log
      41 bytes in 16 records, for 19 instructions
      0 preemptions, 4 dispatches, 3 inputs, 3 clock readings, 3 outputs, 3 markers

    Lag
      the standby was at most 7 instructions behind
      from logging to replay: mean 50us, longest 50us
      output held for its ack: mean 100us, longest 100us

    Takeover
      the primary crashed at 580us, at log position 6 and instruction 7
      the standby noticed at 800us
      it took charge at 800us, at log position 6 and instruction 7
      0 records lost, 0 unconfirmed outputs sent from the log
      spare-1 had its copy of 1 word at 901us, after 321us with no standby
      the standby crashed at 1,980us, at log position 11 and instruction 13
      spare-1 noticed at 2,200us
      it took charge at 2,200us, at log position 11 and instruction 13
      0 records lost, 0 unconfirmed outputs sent from the log
      spare-2 had its copy of 1 word at 2,301us, after 321us with no standby

    End
      at 3,250us, after 19 instructions, with 3 of 3 inputs delivered

    Checks
      memory and registers were identical at 16 log positions
      no output left the primary before the standby had its record
      3 outputs accepted, each once and with no gaps, and 0 repeats dropped

    """

  with_tool(() => {
    clocks = "--primary-clock 2000us --standby-clock 7000us"
    crashes = "--spare-after 50us --crash-at 580us --crash-at 1980us"
    expect run_command("run stamp.asm --input three_stamps.in --jitter 0s {clocks} {crashes}")
      == CommandResult { stdout: expected }
  })
}

test "a clock may start at 100 years, and --stop-at still counts from boot" with scenarios {
  expected = """
    Output
      number     accepted  from     task  value
           1        250us  primary     0  3153600000000100

    Log
      23 bytes in 7 records, for 7 instructions
      0 preemptions, 2 dispatches, 1 input, 1 clock reading, 1 output, 2 markers

    Lag
      the standby was at most 7 instructions behind
      from logging to replay: mean 50us, longest 50us
      output held for its ack: mean 100us, longest 100us

    Takeover
      none: no crash was injected

    End
      at 1,050us, after 7 instructions, with 1 of 2 inputs delivered
      task 0 was stopped before it had finished

    Checks
      memory and registers were identical at 7 log positions
      no output left the primary before the standby had its record
      1 output accepted, each once and with no gaps, and 0 repeats dropped

    """

  with_tool(() => {
    expect run_command(
      "run {stamp} --primary-clock 876000h --standby-clock 876000h --stop-at 1000us"
    ) == CommandResult { stdout: expected }
  })
}

test "the limit on a run's length counts from boot, so a clock reading can pass 2^56"
    with scenarios {
  with_tool(() => {
    // Each instruction waits 20 years for a round trip, so the clock is read after 2,220 years.
    delays = "--max-lag 1 --latency 87600h --jitter 0s --heartbeat 87600h"
    result = run_command("run late_reading.asm {delays} --primary-clock 876000h --show-log")
    expect result.exit_code == 0 and result.stdout.contains("clock +73,163,520,000,000,000us\n")
  })
}

test "a sweep takes both clocks, and its crashes still count from boot" with scenarios {
  expected = """
    Sweep
      3 runs, with a crash from 0us to 1,380us
      3 takeovers, at most 250us after the crash
      log records were lost in 0 runs
      the receiver dropped repeats in 0 runs
      every run kept the rules

    """

  with_tool(() => {
    expect run_command("sweep {stamp} --step 690us --primary-clock 1s --standby-clock 1h")
      == CommandResult { stdout: expected }
  })
}
