// What the tests of the whole command share. Those are in command_tests/, by subject.
import server/scenarios { CommandResult, run_command, write_file }

const test_files = embed "command_tests/files/"
const examples = embed "../examples/"

// Runs the scene on a machine that has the tool, and those files. No test overwrites one of them.
pub fn with_tool(scene: fn()) {
  scenarios.run(main, autostart: false, files: test_files[..] + examples, scene)
}

// Checks that the command exits with 2 and prints no report, and returns the reason that it gives.
pub fn refusal(command: Str) -> Text {
  result = run_command(command)
  expect result.exit_code == 2 and result.stdout.is_empty()
  expect result.stderr.starts_with("shadow: ") and result.stderr.ends_with("\n")
  result.stderr.trim_prefix("shadow: ").trim_suffix("\n")
}

// With no jitter, every message takes just the latency, so the times can be worked out by hand.
pub const echo = "echo.asm --input echo.in --latency 10us --jitter 0s"
pub const sum = "sum.asm --input sum.in --jitter 0s"

test "bad files and options are refused" with scenarios {
  with_tool(() => {
    expect refusal("run bad.asm") == "bad.asm:2: 'fly' isn't an instruction"
    expect refusal("run missing") == "missing: no such file or folder"
    expect refusal("run echo.asm --input bad.asm").starts_with("bad.asm:1: expected a time")
    for option in [
      "--max-lag 0",
      "--standby-speed 0",
      "--quantum 0s",
      "--heartbeat 0s",
      "--latency=-1us",
      "--crash-at 900000h",
      "--spare-after 0s",
      "--spare-after 876001h",
    ] {
      expect refusal("run echo.asm {option}").contains(option.replace("=", " ").cut(' ').0)
    }
  })
}

fn crashes_at_each_second(count: Int) -> Text {
  List.filled_by(count, index => "--crash-at {index + 1}s").join(" ")
}

test "a run takes up to nine crashes, each later than the last" with scenarios {
  with_tool(() => {
    expect run_command("run {sum} {crashes_at_each_second(9)}").stdout
      .contains("Takeover\n  none: the run ended before the crash at 1,000,000us\n\n")
    for crashes in [
      crashes_at_each_second(10),
      "--crash-at 480us --crash-at 480us",
      "--crash-at 1us --crash-at 3us --crash-at 2us",
      "--crash-at 1us --crash-at 900000h",
      "--crash-at=-1us --crash-at 1us",
    ] {
      expect refusal("run {sum} {crashes}").contains("--crash-at")
    }
  })
}

test "a sweep refuses crashes that are too many, lose the service or leave no time" with scenarios {
  with_tool(() => {
    // With a crash at 480us, the run ends at 2,110us.
    for options in [
      "--crash-at 480us --crash-at 600us",
      "--crash-at 480us --crash-at 480us",
      "--crash-at 1s",
      "--crash-at 480us --step 2111us",
      "--crash-at 480us --crash-at 2061us",
    ] {
      expect refusal("sweep {sum} {options}").contains("--crash-at")
    }

    expect run_command("sweep {sum} --crash-at 480us --step 2110us").stdout
      .contains("1 run, with a crash from 2,110us to 2,110us\n")
    expect run_command("sweep {sum} --crash-at 480us --step 480us").stdout
      .contains("3 runs, with a crash from 960us to 1,920us\n")

    delays = "--jitter 0s --heartbeat 100ms --spare-after 1us"
    command = "sweep sum.asm --input at_10s.in {delays} --step 1500ms"
    expect run_command("{command} {crashes_at_each_second(8)}").stdout
      .contains("1 run, with a crash from 9,000,000us to 9,000,000us\n  1 takeover,")
    expect refusal("{command} {crashes_at_each_second(9)}")
      .contains("--crash-at may be given at most 8")
  })
}

test "both commands describe the clocks, and refuse a bad one" with scenarios {
  with_tool(() => {
    (command, option) = (each("run", "sweep"), each("--primary-clock", "--standby-clock"))
    expect run_command("{command} --help").stdout.contains("{option} TIME")
    for value in ["876001h", "3153600000000001us", "-1us", "noon", "5"] {
      expect refusal("{command} stamp.asm {option} {value}").contains(option)
    }
  })
}

test "a lone CR ends a line, in a program and in an input file" with scenarios {
  expected = """
    Output
      number     accepted  from     task  value
           1        250us  primary     0  7
           2        550us  primary     0  8

    Log
      20 bytes in 9 records, for 9 instructions
      0 preemptions, 3 dispatches, 2 inputs, 0 clock readings, 2 outputs, 2 markers

    Lag
      the standby was at most 5 instructions behind
      from logging to replay: mean 50us, longest 50us
      output held for its ack: mean 100us, longest 100us

    Takeover
      none: no crash was injected

    End
      at 650us, after 9 instructions, with 2 of 2 inputs delivered

    Checks
      memory and registers were identical at 9 log positions
      no output left the primary before the standby had its record
      2 outputs accepted, each once and with no gaps, and 0 repeats dropped

    """

  with_tool(() => {
    write_file("cr.asm", "# echo\r.task go\rgo: recv r1\rsend r1\rjump go\r")
    write_file("cr.in", "# requests\r100 7 # first\r400 8\r")
    expect run_command("run cr.asm --input cr.in --jitter 0s") == CommandResult { stdout: expected }

    write_file("bad_cr.asm", ".task 0\r\rfly r1\r")
    expect refusal("run bad_cr.asm") == "bad_cr.asm:3: 'fly' isn't an instruction"
    write_file("bad_cr.in", "# requests\r2 7\r\r\n1 8\r")
    expect refusal("run cr.asm --input bad_cr.in")
      == "bad_cr.in:4: the time is earlier than the one before"
  })
}

table ProgramLine | text: Str {
  blank           | ""
  comment         | "# a comment"
  task            | ".task 0 # starts at the top"
  echo            | "recv r1"
  send            | "send r1"
  mistake         | "fly r1"
}

table InputLine | text: Str {
  blank         | ""
  comment       | "# a comment"
  early         | "1 7 # a request"
  late          | "2 8"
}

table LineEnd | text: Str {
  lf          | "\n"
  cr_lf       | "\r\n"
  cr          | "\r"
}

// The space stops a CR from pairing up with the LF that ends a blank line after it.
fn with_ends(lines: [(Str, LineEnd)], end: LineEnd?) -> Text {
  lines.map(((text, own)) => " {text}{(end else own).text}").join("")
}

test "files give the same report or error, however their lines end" (
  program: List<(ProgramLine, LineEnd)>,
  requests: List<(InputLine, LineEnd)>,
) with scenarios {
  with_tool(() => {
    var results = List<CommandResult>()
    for end in [some(LineEnd.lf), :cr_lf, :cr, none] {
      write_file("any.asm", with_ends(program.map(((line, own)) => (line.text, own)), end))
      write_file("any.in", with_ends(requests.map(((line, own)) => (line.text, own)), end))
      results.push(run_command("run any.asm --input echo.in"))
      results.push(run_command("run echo.asm --input any.in"))
    }

    for index, result in results { expect result == results[index % 2] }
  })
}

test "a second --input is refused" with scenarios {
  with_tool(() => {
    command = "{each("run", "sweep")} echo.asm --input echo.in"
    for second in ["--input sum.in", "--input=sum.in", "--input echo.in", "--input missing"] {
      expect refusal("{command} {second}").contains("--input")
    }
  })
}

test "a file that's named --input doesn't count as a second --input" with scenarios {
  with_tool(() => {
    write_file("--input", "0 7\n")
    expect run_command("run echo.asm --input=--input").stdout.contains("1 of 1 input delivered")
    write_file("--input", ".task 0\nhalt\n")
    expect run_command("run --input echo.in -- --input").exit_code == 0
  })
}

test "a setting may be given twice, and its last value counts" with scenarios {
  with_tool(() => {
    command = "{each("run", "sweep --step 50us")} {echo}"
    expect run_command("{command} --latency 3us").stdout
      == run_command(command.replace("10us", "3us")).stdout
    expect run_command("{command} --seed 2 --seed 3").exit_code == 0
  })
}
