// The listing of --show-log.
import server/scenarios { CommandResult, run_command }
import ../main { echo, sum, with_tool }

test "the log can be listed, with the records that the crash lost" with scenarios {
  expected = """
    Records
      position       logged  instruction  event
             1          0us            0  input 7
             2          0us            0  dispatch task 0
             3          0us            2  output
             4        100us            4  input 8
             5        100us            4  dispatch task 0
             6        100us            6  output
             7        100us            8  shutdown

    Output
    """

  with_tool(() => {
    expect run_command("run {echo} --show-log").stdout.starts_with(expected)

    var losses = 0
    for seed in 1..=10 {
      report = run_command("run {echo} --show-log --crash-at 101us --seed {seed}").stdout
      lost = report.count("(lost in the crash)")
      expect report.contains("  {lost.with_noun("record")} lost,")
      losses += lost
    }

    expect losses > 0
  })
}

test "each pair's log is listed in turn, with the records that no standby replayed" with scenarios {
  expected = """
    Records
      position       logged  instruction  event
             1          0us            0  dispatch task 0
             2        100us            1  input 5
             3        100us            1  dispatch task 0
             4        100us            6  output
             5        200us            8  progress
             6        750us            8  input 6 (lost in the crash)
             7        750us            8  dispatch task 0 (lost in the crash)
             8        750us           13  output (lost in the crash)

    Output
    """

  with_tool(() => {
    // The copy leaves at 740us, and arrives at 791us.
    command = "run {sum} --show-log --spare-after 40us --crash-at 480us"
    result = run_command("{command} --crash-at 791us")
    expect result.exit_code == 3 and result.stdout.starts_with(expected)
    expect result.stdout.contains("at 791us, after 15 instructions, with 2 of 4 inputs delivered\n")

    var losses = 0
    for seed in 1..=10 {
      report = run_command("{command} --crash-at 792us --crash-at 1200us --seed {seed}").stdout
      lost = report.count("(lost in the crash)")
      expect report.contains("  {lost.with_noun("record")} lost,")
      losses += lost
    }

    expect losses > 0
  })
}

test "the bank's logs are listed across three takeovers, two of which lose records" with scenarios {
  expected = """
    Records
      position       logged  instruction  event
             1          0us            0  dispatch task 0
             2          0us           37  dispatch task 1
             3          0us           38  dispatch task 2
             4          0us           39  dispatch task 3
             5        100us           40  input 120600
             6        100us           40  dispatch task 1
             7        101us           90  input 130700
             8        102us          140  input 140800 (lost in the crash)
             9        124us        1,262  clock +124us (lost in the crash)
            10        124us        1,265  output (lost in the crash)
            11        450us          755  input 0
            12        454us          913  preempt for task 3
            13        463us        1,230  preempt for task 1
            14        496us        2,377  clock +496us
            15        496us        2,380  output
            16        502us        2,595  preempt for task 2
            17        514us        3,016  output
            18        527us        3,466  preempt for task 3
            19        553us        4,368  output
            20        553us        4,374  dispatch task 1
            21        570us        4,989  preempt for task 2
            22        587us        5,583  preempt for task 1
            23        599us        5,980  clock +103us
            24        599us        5,983  output
            25        599us        5,989  dispatch task 2
            26        605us        6,202  output
            27        700us        6,208  input 561200 (lost in the crash)
            28        700us        6,208  dispatch task 3 (lost in the crash)
            29        720us        6,908  input 670050 (lost in the crash)
            30        720us        6,936  preempt for task 1 (lost in the crash)
            31      1,068us        7,429  clock +469us
            32      1,068us        7,432  output
            33      1,071us        7,544  preempt for task 3
            34      1,104us        8,708  preempt for task 1
            35      1,116us        9,124  preempt for task 2
            36      1,143us       10,052  preempt for task 3
            37      1,144us       10,110  clock +76us
            38      1,144us       10,113  output
            39      1,144us       10,119  dispatch task 1
            40      1,145us       10,155  preempt for task 2
            41      1,151us       10,342  clock +7us
            42      1,151us       10,345  output
            43      1,151us       10,351  dispatch task 1
            44      1,173us       11,118  output
            45      1,200us       11,124  input 342000
            46      1,200us       11,124  dispatch task 2
            47      1,234us       12,343  output
            48      1,250us       12,349  input 0
            49      1,250us       12,349  dispatch task 3
            50      1,607us       13,601  output
            51      1,607us       13,607  shutdown

    Output
      number     accepted  from     task  value
           1        664us  standby     1  120600
           2        701us  standby     2  -130700
           3      1,098us  spare-1     3  -140800
           4      1,098us  spare-1     1  250300
           5      1,098us  spare-1     2  10000
           6      1,251us  spare-1     2  561200
           7      1,638us  spare-2     3  980999
           8      1,638us  spare-2     2  670050
           9      1,638us  spare-2     1  -910002
          10      1,638us  spare-2     2  -342000
          11      1,784us  spare-2     3  10000

    Log
      151 bytes in 51 records, for 14,468 instructions
      12 preemptions, 12 dispatches, 8 inputs, 6 clock readings, 12 outputs, 1 marker

    Lag
      the standby was at most 3,418 instructions behind
      from logging to replay: mean 81us, longest 97us
      output held for its ack: mean 118us, longest 124us

    Takeover
      the primary crashed at 130us, at log position 10 and instruction 1,540
      the standby noticed at 430us
      it took charge at 430us, at log position 7 and instruction 90
      3 records lost, 0 unconfirmed outputs sent from the log
      spare-1 had its copy of 11 words at 511us, after 381us with no standby
      the standby crashed at 730us, at log position 30 and instruction 7,258
      spare-1 noticed at 1,032us
      it took charge at 1,032us, at log position 26 and instruction 6,202
      4 records lost, 5 unconfirmed outputs sent from the log
      spare-2 had its copy of 13 words at 1,103us, after 373us with no standby
      spare-1 crashed at 1,260us, at log position 49 and instruction 12,699
      spare-2 noticed at 1,571us
      it took charge at 1,571us, at log position 49 and instruction 12,349
      0 records lost, 5 unconfirmed outputs sent from the log
      spare-3 had its copy of 16 words at 1,655us, after 395us with no standby

    End
      at 1,976us, after 13,607 instructions, with 11 of 11 inputs delivered

    Checks
      memory and registers were identical at 44 log positions
      no output left the primary before the standby had its record
      11 outputs accepted, each once and with no gaps, and 3 repeats dropped

    """

  with_tool(() => {
    crashes = "--spare-after 20us --crash-at 130us --crash-at 730us --crash-at 1260us"
    expect run_command("run bank.asm --input bank.in --seed 7 {crashes} --show-log")
      == CommandResult { stdout: expected }
  })
}
