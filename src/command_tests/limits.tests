// Work that's refused, or given up, for its size.
import server/scenarios { CommandResult, run_command }
import ../main { echo, refusal, with_tool }

const late_input =
  "the last input is more than 1,000,000,000 times --heartbeat away, as times count from boot"

const slow_links = "--latency plus --jitter is more than 1,000,000 times --heartbeat"

fn runaway(crash_at: Str, limit: Str) -> Text {
  "a crash at {crash_at} made a run go over {limit} instructions: use --stop-at"
}

fn instructions_at_end(command: Str) -> Int {
  (_, some(end)) = run_command(command).stdout.cut_text("\nEnd\n") else panic("there's a report")
  end.words().get(3)?.replace(",", "").to_int() else panic("End has a count")
}

test "an input that's stamped with the time since 1970 is refused" with scenarios {
  with_tool(() => {
    expect refusal("run echo.asm --input since_1970.in") == late_input
    expect refusal("sweep echo.asm --input since_1970.in") == late_input
  })
}

test "the limit on the last input's time applies to --stop-at, if that's earlier" with scenarios {
  expected = """
    Output
      none

    Log
      6 bytes in 3 records, for 1 instruction
      0 preemptions, 1 dispatch, 0 inputs, 0 clock readings, 0 outputs, 2 markers

    Lag
      the standby was at most 1 instruction behind
      from logging to replay: mean 50us, longest 50us
      output held for its ack: none to measure

    Takeover
      none: no crash was injected

    End
      at 1,050us, after 1 instruction, with 0 of 1 input delivered
      task 0 was stopped before it had finished

    Checks
      memory and registers were identical at 3 log positions
      no output left the primary before the standby had its record
      0 outputs accepted, each once and with no gaps, and 0 repeats dropped

    """

  with_tool(() => {
    expect run_command("run echo.asm --input since_1970.in --jitter 0s --stop-at 1ms")
      == CommandResult { stdout: expected }
    expect run_command("run once.asm --input since_1970.in --stop-at 100000000000us").exit_code == 0
    expect refusal("run once.asm --input since_1970.in --stop-at 100000000001us") == late_input

    // A late stop is no reason to refuse a run whose inputs are early, or that has none.
    expect run_command("run {echo} --stop-at 876000h").exit_code == 0
    expect run_command("run once.asm --stop-at 876000h").exit_code == 0
  })
}

test "the last input may be a billion heartbeats away, and no more" with scenarios {
  expected = """
    Output
      number     accepted  from     task  value
           1        150us  primary     0  5

    Log
      6 bytes in 3 records, for 2 instructions
      0 preemptions, 1 dispatch, 0 inputs, 0 clock readings, 1 output, 1 marker

    Lag
      the standby was at most 2 instructions behind
      from logging to replay: mean 50us, longest 50us
      output held for its ack: mean 100us, longest 100us

    Takeover
      none: no crash was injected

    End
      at 250us, after 2 instructions, with 0 of 1 input delivered

    Checks
      memory and registers were identical at 3 log positions
      no output left the primary before the standby had its record
      1 output accepted, each once and with no gaps, and 0 repeats dropped

    """

  with_tool(() => {
    expect run_command("run once.asm --input latest_allowed.in --jitter 0s")
      == CommandResult { stdout: expected }

    for file in ["just_too_late.in", "last_too_late.in"] {
      command = "run once.asm --input {file} --jitter 0s"
      expect refusal(command) == late_input
      expect refusal("{command} --crash-at 1us") == late_input
      expect run_command("{command} --heartbeat 101us").exit_code == 0
      expect run_command("{command} --heartbeat 876000h").exit_code == 0
    }
  })
}

// A run that's exactly at this limit is slow, so it's in test/large.sh.
test "a delay of more than a million heartbeats is refused" with scenarios {
  with_tool(() => {
    expect refusal("run once.asm --latency 100s --jitter 1us") == slow_links
    expect refusal("sweep once.asm --latency 1us --jitter 1s --heartbeat 1us") == slow_links
  })
}

test "a late input is reported before a long delay" with scenarios {
  with_tool(() => {
    for command in ["run", "sweep"] {
      expect refusal("{command} echo.asm --input since_1970.in --latency 10m") == late_input
    }
  })
}

test "a sweep of more than a million crash times is refused, with a step that would do"
    with scenarios {
  with_tool(() => {
    expect refusal("sweep echo.asm --input at_2s.in")
      == "2,000,370 crash times are more than a sweep's 1,000,000: use at least --step 3us"

    // This run ends at 1,000s. The step has no comma, so that it can be pasted.
    expect refusal(
      "sweep echo.asm --input at_999s.in --latency 0s --jitter 0s --heartbeat 1s --step 1ms"
    ) == "1,000,001 crash times are more than a sweep's 1,000,000: use at least --step 1001us"
  })
}

test "a sweep's limit on crash times counts only those after the given crashes" with scenarios {
  with_tool(() => {
    // The run ends at 3,000,100us.
    expect refusal("sweep sum.asm --input at_3s.in --jitter 0s --crash-at 1500ms")
      == "1,500,100 crash times are more than a sweep's 1,000,000: use at least --step 2us"
  })
}

test "a sweep gives up on a run that a crash has deadlocked" with scenarios {
  with_tool(() => {
    expect run_command("run locks.asm").stdout.contains("at 388us, after 1,225 instructions")
    expect refusal("sweep locks.asm") == runaway("0us", "10,012,250")
  })
}

test "a sweep gives up on a runaway within one microsecond, and before a spare hears of it"
    with scenarios {
  with_tool(() => {
    // This takes 6 instructions on the primary's clock, and spins forever on the standby's.
    most = 1 << 56
    speed = "--standby-clock 876000h --standby-speed {most} --max-lag {most}"
    delays = "--latency 1h --heartbeat 1h --step 1h{each("", " --spare-after 1us")}"
    expect refusal("sweep spin.asm --input at_10h.in {speed} {delays}")
      == runaway("0us", "10,000,060")
  })
}

test "a sweep gives up on just the first run whose End would be over the limit" with scenarios {
  with_tool(() => {
    // Without a crash there are 10 instructions, so 5,000,045 loops are exactly at the limit.
    input = each("detour_at_limit.in", "detour_over_limit.in")
    speed = each("--standby-speed 5000", "--standby-speed 72057594037927936")
    spares = each("", " --spare-after 1us --max-lag 1000000")
    options = "detour.asm --input {input} --standby-clock 1s {speed}{spares}"
    limit = 10 * instructions_at_end("run {options}") + 10_000_000
    first =
      [0, 700].first_where(at => instructions_at_end("run {options} --crash-at {at}us") > limit)

    command = "sweep {options} --step 700us"
    if first is some(at) {
      expect refusal(command) == runaway("{at}us", limit.with_commas())
      expect run_command("{command} --stop-at 1h").exit_code == 0
    } else {
      result = run_command(command)
      expect result.exit_code == 0 and result.stdout.contains("2 runs, with a crash")
    }
  })
}

test "a sweep's run may end exactly at its limit on instructions" with scenarios {
  expected = """
    Sweep
      1 run, with a crash from 0us to 0us
      1 takeover, at most 250us after the crash
      log records were lost in 0 runs
      the receiver dropped repeats in 0 runs
      every run kept the rules

    """

  with_tool(() => {
    options = "--standby-clock 1s --standby-speed 5000 --jitter 0s --step 1s"
    expect run_command("sweep loop_if_ahead.asm --input loops_at_limit.in {options}")
      == CommandResult { stdout: expected }
  })
}

test "a sweep that gives up names the crash that it added, and not a given one" with scenarios {
  with_tool(() => {
    options = "--standby-speed 5000 --jitter 0s --spare-after 10us --crash-at 0us --step 100us"
    expect refusal("sweep spin_if_late.asm --input spin_if_late.in {options}")
      == runaway("900us", "10,000,050")
  })
}

test "a run that outlasts the clock says so" with scenarios {
  with_tool(() => {
    century = "876000h"
    expect refusal("run many_readings.asm --max-lag 1 --latency {century} --heartbeat {century}")
      == "the simulated clock ran out, after more than 2,000 years"
  })
}
