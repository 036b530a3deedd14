// A sweep's crash times and counts.
import server/scenarios { CommandResult, run_command }
import ../main { echo, sum, with_tool }

test "a sweep crashes at each step of the run" with scenarios {
  expected = """
    Sweep
      5 runs, with a crash from 0us to 200us
      5 takeovers, at most 210us after the crash
      log records were lost in 0 runs
      the receiver dropped repeats in 4 runs
      every run kept the rules

    """

  with_tool(() => {
    expect run_command("sweep {echo} --step 50us") == CommandResult { stdout: expected }
  })
}

test "a sweep's longest takeover includes the time to catch up" with scenarios {
  with_tool(() => {
    // The standby notices the crash at 600us by 810us, but is replaying until 1,009us.
    options = "--latency 10us --jitter 0s --primary-speed 1000 --standby-speed 1 --stop-at 1us"
    expect run_command("sweep stuck.asm {options} --step 600us").stdout
      .contains("2 takeovers, at most 409us after the crash")
  })
}

test "a sweep counts the runs that lost records" with scenarios {
  with_tool(() => {
    // The seed decides whether the frame that's in flight at 105us gets through.
    var total = 0
    for seed in 1..=40 {
      report = run_command("run {echo} --crash-at 105us --seed {seed}").stdout
      lost = if report.contains("  0 records lost,") { 0 } else { 1 }
      expect run_command("sweep {echo} --step 105us --seed {seed}").stdout
        .contains("log records were lost in {lost.with_noun("run")}\n")
      total += lost
    }

    expect 0 < total < 40
  })
}

test "run --crash-at repeats each of a sweep's runs" with scenarios {
  with_tool(() => {
    options = "once.asm --latency 8us --jitter 3us --heartbeat 5us --seed {each(1..=3)}"
    var reports = List<Text>()
    loop {
      report = run_command("run {options} --crash-at {reports.size}us").stdout
      if not report.contains("the primary crashed") { break }
      reports.push(report)
    }

    takeovers = reports.filter(report => report.contains("it took charge"))
    losses = takeovers.count(report => not report.contains("  0 records lost"))
    repeats = reports.count(report => not report.contains("and 0 repeats dropped"))
    summary = run_command("sweep {options}").stdout
    expect summary.contains("  {reports.size} runs, with a crash")
    expect summary.contains("  {takeovers.size} takeovers,")
    expect summary.contains("records were lost in {losses.with_noun("run")}\n")
    expect summary.contains("dropped repeats in {repeats.with_noun("run")}\n")
  })
}

test "a sweep adds one more crash to those that are given" with scenarios {
  expected = """
    Sweep
      7 runs, with a crash from 600us to 1,800us
      5 takeovers, at most 241us after the crash
      the service was lost in 2 runs
      log records were lost in 0 runs
      the receiver dropped repeats in 0 runs
      every run kept the rules

    """

  with_tool(() => {
    options = "--jitter 0s --step 200us --spare-after 240us --crash-at 480us"
    expect run_command("sweep sum.asm --input sum_of_three.in {options}")
      == CommandResult { stdout: expected }
  })
}

test "a sweep with spares and no given crash counts as it does without them" with scenarios {
  with_tool(() => {
    command = "sweep {sum} --step 70us"
    expect run_command("{command} --spare-after 1us") == run_command(command)
  })
}

test "run repeats each run of a sweep with a given crash, which it doesn't count" with scenarios {
  with_tool(() => {
    delays = "--latency 4us --jitter 0s --heartbeat 3us --spare-after 9us --seed {each(1..=3)}"
    options = "sum.asm --input burst.in {delays} --crash-at 13us"

    // The given crash costs a repeat, so counting it would show in every run.
    baseline = run_command("run {options}").stdout
    expect baseline.contains("and 1 repeat dropped")
    repeats_before = baseline.cut_text("no gaps, and ").1

    var runs = 0, lost = 0, takeovers = 0, losses = 0, repeats = 0
    loop {
      result = run_command("run {options} --crash-at {14 + runs}us")
      (_, some(added)) = result.stdout.cut_text("the standby crashed") else break
      runs += 1
      if result.exit_code == 3 { lost += 1 }
      if added.contains("it took charge") {
        takeovers += 1
        if not added.contains("  0 records lost") { losses += 1 }
        if added.cut_text("no gaps, and ").1 != repeats_before { repeats += 1 }
      }
    }

    expect lost > 0 and 0 < losses < takeovers and 0 < repeats < takeovers
    summary = run_command("sweep {options}").stdout
    expect summary.contains(
      "  {runs} runs, with a crash from 14us to {13 + runs}us\n  {takeovers} takeovers,"
    )
    expect summary.contains("the service was lost in {lost} runs\n")
    expect summary.contains("records were lost in {losses.with_noun("run")}\n")
    expect summary.contains("dropped repeats in {repeats.with_noun("run")}\n")
  })
}

test "a sweep counts the crashes that make a task fault" with scenarios {
  expected = """
    Sweep
      3,352 runs, with a crash from 0us to 3,351us
      3,326 takeovers, at most 338us after the crash
      log records were lost in 143 runs
      the receiver dropped repeats in 517 runs
      a task faulted in 2,902 runs, first with a crash at 101us
      every run kept the rules

    """

  with_tool(() => {
    expect run_command("sweep rate.asm --input rate.in --primary-clock 1s")
      == CommandResult { stdout: expected }
  })
}

test "a sweep counts the crashes that leave a task unfinished" with scenarios {
  expected = """
    Sweep
      389 runs, with a crash from 0us to 388us
      354 takeovers, at most 335us after the crash
      log records were lost in 47 runs
      the receiver dropped repeats in 196 runs
      a task was left unfinished in 27 runs, first with a crash at 0us
      every run kept the rules

    """

  with_tool(() => {
    expect run_command("sweep locks.asm --stop-at 10ms") == CommandResult { stdout: expected }
  })
}

test "a sweep counts both kinds of harm, but not a fault that needs no crash" with scenarios {
  expected = """
    Sweep
      106 runs, with a crash from 0us to 1,050us
      103 takeovers, at most 326us after the crash
      log records were lost in 13 runs
      the receiver dropped repeats in 21 runs
      a task faulted in 102 runs, first with a crash at 0us
      a task was left unfinished in 64 runs, first with a crash at 0us
      every run kept the rules

    """

  with_tool(() => {
    options = "--standby-clock 1s --stop-at 2000us --step 10us"
    expect run_command("sweep harm.asm --input harm.in {options}")
      == CommandResult { stdout: expected }
  })
}
