// Copies to a spare, and the crashes that follow them.
import server/scenarios { CommandResult, run_command }
import ../main { sum, with_tool }

const one_spare = "--spare-after 100us --crash-at 480us"

const fill = "fill.asm --input fill.in --jitter 0s"

test "a spare restores the protection after a takeover" with scenarios {
  expected = """
    Output
      number     accepted  from     task  value
           1        250us  primary     0  5
           2        800us  standby     0  11
           3      1,180us  standby     0  18
           4      2,160us  standby     0  27

    Log
      29 bytes in 13 records, for 22 instructions
      0 preemptions, 4 dispatches, 3 inputs, 0 clock readings, 3 outputs, 3 markers

    Lag
      the standby was at most 8 instructions behind
      from logging to replay: mean 50us, longest 50us
      output held for its ack: mean 100us, longest 100us

    Takeover
      the primary crashed at 480us, at log position 5 and instruction 8
      the standby noticed at 700us
      it took charge at 700us, at log position 5 and instruction 8
      0 records lost, 0 unconfirmed outputs sent from the log
      spare-1 had its copy of 1 word at 851us, after 371us with no standby

    End
      at 2,260us, after 29 instructions, with 4 of 4 inputs delivered

    Checks
      memory and registers were identical at 13 log positions
      no output left the primary before the standby had its record
      4 outputs accepted, each once and with no gaps, and 0 repeats dropped

    """

  with_tool(() => {
    expect run_command("run {sum} {one_spare}") == CommandResult { stdout: expected }
  })
}

test "each spare takes over in its turn" with scenarios {
  expected = """
    Output
      number     accepted  from     task  value
           1        250us  primary     0  5
           2        800us  standby     0  11
           3      1,180us  standby     0  18
           4      2,160us  spare-1     0  27
           5      3,170us  spare-2     0  38

    Log
      38 bytes in 17 records, for 29 instructions
      0 preemptions, 5 dispatches, 4 inputs, 0 clock readings, 4 outputs, 4 markers

    Lag
      the standby was at most 8 instructions behind
      from logging to replay: mean 50us, longest 50us
      output held for its ack: mean 100us, longest 100us

    Takeover
      the primary crashed at 480us, at log position 5 and instruction 8
      the standby noticed at 700us
      it took charge at 700us, at log position 5 and instruction 8
      0 records lost, 0 unconfirmed outputs sent from the log
      spare-1 had its copy of 1 word at 851us, after 371us with no standby
      the standby crashed at 1,410us, at log position 12 and instruction 22
      spare-1 noticed at 1,630us
      it took charge at 1,630us, at log position 12 and instruction 22
      0 records lost, 0 unconfirmed outputs sent from the log
      spare-2 had its copy of 1 word at 1,781us, after 371us with no standby
      spare-1 crashed at 2,390us, at log position 16 and instruction 29
      spare-2 noticed at 2,610us
      it took charge at 2,610us, at log position 16 and instruction 29
      0 records lost, 0 unconfirmed outputs sent from the log
      spare-3 had its copy of 1 word at 2,761us, after 371us with no standby
      the run ended before the crash at 9,000us

    End
      at 3,270us, after 36 instructions, with 5 of 5 inputs delivered

    Checks
      memory and registers were identical at 17 log positions
      no output left the primary before the standby had its record
      5 outputs accepted, each once and with no gaps, and 0 repeats dropped

    """

  with_tool(() => {
    crashes = "{one_spare} --crash-at 1410us --crash-at 2390us --crash-at 9000us"
    expect run_command("run sum.asm --input sum_of_five.in --jitter 0s {crashes}")
      == CommandResult { stdout: expected }
  })
}

test "a spare isn't ready in the microsecond that its copy arrives" with scenarios {
  expected = """
    Output
      number     accepted  from     task  value
           1        838us  standby     0  788

    Log
      4 bytes in 2 records, for 1 instruction
      0 preemptions, 1 dispatch, 0 inputs, 0 clock readings, 0 outputs, 1 marker

    Lag
      the standby was at most 1 instruction behind
      from logging to replay: mean 50us, longest 50us
      output held for its ack: none to measure

    Takeover
      the primary crashed at 480us, at log position 2 and instruction 1
      the standby noticed at 700us
      it took charge at 700us, at log position 2 and instruction 1
      0 records lost, 0 unconfirmed outputs sent from the log
      the standby crashed at 852us, at log position 6 and instruction 310
      the service was lost: no standby was ready

    End
      at 852us, after 310 instructions, with 1 of 2 inputs delivered
      task 0 was stopped before it had finished

    Checks
      memory and registers were identical at 2 log positions
      no output left the primary before the standby had its record
      1 output accepted, each once and with no gaps, and 0 repeats dropped

    """

  with_tool(() => {
    expect run_command("run {fill} {one_spare} --crash-at 852us")
      == CommandResult { exit_code: 3, stdout: expected }
  })
}

test "a spare is ready a microsecond after its copy arrives, and resends an earlier output"
    with scenarios {
  expected = """
    Output
      number     accepted  from     task  value
           1        838us  standby     0  788
           2      1,650us  spare-1     0  1500

    Log
      17 bytes in 7 records, for 16 instructions
      0 preemptions, 2 dispatches, 1 input, 1 clock reading, 1 output, 2 markers

    Lag
      the standby was at most 15 instructions behind
      from logging to replay: mean 50us, longest 50us
      output held for its ack: mean 100us, longest 100us

    Takeover
      the primary crashed at 480us, at log position 2 and instruction 1
      the standby noticed at 700us
      it took charge at 700us, at log position 2 and instruction 1
      0 records lost, 0 unconfirmed outputs sent from the log
      spare-1 had its copy of 101 words at 852us, after 372us with no standby
      the standby crashed at 853us, at log position 6 and instruction 310
      spare-1 noticed at 1,102us
      it took charge at 1,102us, at log position 6 and instruction 310
      0 records lost, 1 unconfirmed output sent from the log
      spare-2 had its copy of 101 words at 1,254us, after 401us with no standby

    End
      at 1,750us, after 325 instructions, with 2 of 2 inputs delivered

    Checks
      memory and registers were identical at 7 log positions
      no output left the primary before the standby had its record
      2 outputs accepted, each once and with no gaps, and 1 repeat dropped

    """

  with_tool(() => {
    expect run_command("run {fill} {one_spare} --crash-at 853us")
      == CommandResult { stdout: expected }
  })
}

test "no copy is made of a service that has shut down" with scenarios {
  with_tool(() => {
    // The standby takes charge at 700us, and without a spare would shut down at 2,010us.
    command = "run {sum} --crash-at 480us"
    expect run_command("{command} --spare-after {each("1311us", "876000h")}")
      == run_command(command)

    // The copy comes at the start of its microsecond, so the last output waits for it.
    report = run_command("{command} --spare-after 1310us").stdout
    expect report.contains(
      "spare-1 had its copy of 1 word at 2,061us, after 1,581us with no standby"
    )
    expect report.contains("4      2,161us  standby     0  27\n")
  })
}

test "a busy machine's heartbeats, records and lag count from its copy" with scenarios {
  with_tool(() => {
    // The standby takes charge at 250us, and has run 3,465 instructions when it makes its copy.
    command =
      "run busy.asm --jitter 0s --crash-at 0s --spare-after 100us --stop-at 451us --show-log"
    report = run_command(command).stdout
    expect report.contains("2        450us        7,000  progress\n")
    expect report.contains("5 bytes in 2 records, for 3,535 instructions\n")

    limited = run_command("{command} --max-lag 100").stdout
    expect limited.contains("2        351us        3,535  progress\n")
    expect limited.contains("the standby was at most 100 instructions behind\n")
  })
}
