// The listing of --show-log.
import server/scenarios { run_command }
import ../main { echo, sum, with_tool }

test "the log can be listed, with the records that the crash lost" with scenarios {
  expected = """
    Records
      position       logged  instruction  event
             1          0us            0  input 7
             2          0us            0  dispatch task 0
             3          0us            2  output
             4        100us            4  input 8
             5        100us            4  dispatch task 0
             6        100us            6  output
             7        100us            8  shutdown

    Output
    """

  with_tool(() => {
    expect run_command("run {echo} --show-log").stdout.starts_with(expected)

    var losses = 0
    for seed in 1..=10 {
      report = run_command("run {echo} --show-log --crash-at 101us --seed {seed}").stdout
      lost = report.count("(lost in the crash)")
      expect report.contains("  {lost.with_noun("record")} lost,")
      losses += lost
    }

    expect losses > 0
  })
}

test "each pair's log is listed in turn, with the records that no standby replayed" with scenarios {
  expected = """
    Records
      position       logged  instruction  event
             1          0us            0  dispatch task 0
             2        100us            1  input 5
             3        100us            1  dispatch task 0
             4        100us            6  output
             5        200us            8  progress
             6        750us            8  input 6 (lost in the crash)
             7        750us            8  dispatch task 0 (lost in the crash)
             8        750us           13  output (lost in the crash)

    Output
    """

  with_tool(() => {
    // The copy leaves at 740us, and arrives at 791us.
    command = "run {sum} --show-log --spare-after 40us --crash-at 480us"
    result = run_command("{command} --crash-at 791us")
    expect result.exit_code == 3 and result.stdout.starts_with(expected)
    expect result.stdout.contains("at 791us, after 15 instructions, with 2 of 4 inputs delivered\n")

    var losses = 0
    for seed in 1..=10 {
      report = run_command("{command} --crash-at 792us --crash-at 1200us --seed {seed}").stdout
      lost = report.count("(lost in the crash)")
      expect report.contains("  {lost.with_noun("record")} lost,")
      losses += lost
    }

    expect losses > 0
  })
}
