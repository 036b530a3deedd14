// One crash, and what the report says of it.
import server/scenarios { CommandResult, run_command }
import ../main { echo, with_tool }

test "the report of a takeover gives the outputs, the log, the lag and the checks" with scenarios {
  expected = """
    Output
      number     accepted  from     task  value
           1         30us  primary     0  7
           2        231us  standby     0  8

    Log
      7 bytes in 3 records, for 4 instructions
      0 preemptions, 1 dispatch, 1 input, 0 clock readings, 1 output, 0 markers

    Lag
      the standby was at most 4 instructions behind
      from logging to replay: mean 10us, longest 10us
      output held for its ack: mean 20us, longest 20us

    Takeover
      the primary crashed at 50us, at log position 3 and instruction 4
      the standby noticed at 220us
      it took charge at 220us, at log position 3 and instruction 2
      0 records lost, 1 unconfirmed output sent from the log

    End
      at 241us, after 7 instructions, with 2 of 2 inputs delivered

    Checks
      memory and registers were identical at 3 log positions
      no output left the primary before the standby had its record
      2 outputs accepted, each once and with no gaps, and 1 repeat dropped

    """

  with_tool(() => {
    expect run_command("run {echo} --crash-at 50us") == CommandResult { stdout: expected }
  })
}

test "a crash is reported whether it comes at the start, during an output or too late"
    with scenarios {
  with_tool(() => {
    expect run_command("run {echo}").stdout.contains("none: no crash was injected")
    expect run_command("run {echo} --crash-at 0s").stdout
      .contains("took charge at 210us, at log position 0")
    expect run_command("run {echo} --crash-at 135us").stdout.contains("1 repeat dropped")
    expect run_command("run {echo} --crash-at 1s").stdout.contains("ended before the crash")
    expect run_command("run {echo} --crash-at 15us").stdout.contains("1 unconfirmed output sent")
  })
}

test "a frame that the crash cuts arrives when it would have" with scenarios {
  with_tool(() => {
    // The first frame leaves at 0us. The seed decides how much of it gets through.
    reports =
      List.filled_by(10, seed => run_command("run {echo} --crash-at 9us --seed {seed}").stdout)
    torn = reports.filter(report => report.contains("2 records lost"))
    expect not torn.is_empty()
    for report in torn {
      expect report.contains("from logging to replay: mean 10us, longest 10us\n")
      expect report.contains("the standby noticed at 220us\n")
    }
  })
}

test "no takeover is needed if the last receipt gets through the crash" with scenarios {
  with_tool(() => {
    reports =
      List.filled_by(10, seed => run_command("run {echo} --crash-at 205us --seed {seed}").stdout)
    expect reports.any(report => report.contains("none was needed"))
    expect reports.all(report => report.contains("2 outputs accepted"))
  })
}
