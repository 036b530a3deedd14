// Which options and files are accepted, and which are refused.
import server/scenarios { run_command, write_file }
import ../main { echo, refusal, sum, with_tool }

fn crashes_at_each_second(count: Int) -> Text {
  List.filled_by(count, index => "--crash-at {index + 1}s").join(" ")
}

test "bad files and options are refused" with scenarios {
  with_tool(() => {
    expect refusal("run bad.asm") == "bad.asm:2: 'fly' isn't an instruction"
    expect refusal("run missing") == "missing: no such file or folder"
    expect refusal("run echo.asm --input bad.asm").starts_with("bad.asm:1: expected a time")
    for option in [
      "--max-lag 0",
      "--standby-speed 0",
      "--quantum 0s",
      "--heartbeat 0s",
      "--latency=-1us",
      "--crash-at 900000h",
      "--spare-after 0s",
      "--spare-after 876001h",
    ] {
      expect refusal("run echo.asm {option}").contains(option.replace("=", " ").cut(' ').0)
    }
  })
}

test "a run takes up to nine crashes, each later than the last" with scenarios {
  with_tool(() => {
    expect run_command("run {sum} {crashes_at_each_second(9)}").stdout
      .contains("Takeover\n  none: the run ended before the crash at 1,000,000us\n\n")
    for crashes in [
      crashes_at_each_second(10),
      "--crash-at 480us --crash-at 480us",
      "--crash-at 1us --crash-at 3us --crash-at 2us",
      "--crash-at 1us --crash-at 900000h",
      "--crash-at=-1us --crash-at 1us",
    ] {
      expect refusal("run {sum} {crashes}").contains("--crash-at")
    }
  })
}

test "a sweep refuses crashes that are too many, lose the service or leave no time" with scenarios {
  with_tool(() => {
    // With a crash at 480us, the run ends at 2,110us.
    for options in [
      "--crash-at 480us --crash-at 600us",
      "--crash-at 480us --crash-at 480us",
      "--crash-at 1s",
      "--crash-at 480us --step 2111us",
      "--crash-at 480us --crash-at 2061us",
    ] {
      expect refusal("sweep {sum} {options}").contains("--crash-at")
    }

    expect run_command("sweep {sum} --crash-at 480us --step 2110us").stdout
      .contains("1 run, with a crash from 2,110us to 2,110us\n")
    expect run_command("sweep {sum} --crash-at 480us --step 480us").stdout
      .contains("3 runs, with a crash from 960us to 1,920us\n")

    delays = "--jitter 0s --heartbeat 100ms --spare-after 1us"
    command = "sweep sum.asm --input at_10s.in {delays} --step 1500ms"
    expect run_command("{command} {crashes_at_each_second(8)}").stdout
      .contains("1 run, with a crash from 9,000,000us to 9,000,000us\n  1 takeover,")
    expect refusal("{command} {crashes_at_each_second(9)}")
      .contains("--crash-at may be given at most 8")
  })
}

test "both commands describe the clocks, and refuse a bad one" with scenarios {
  with_tool(() => {
    (command, option) = (each("run", "sweep"), each("--primary-clock", "--standby-clock"))
    expect run_command("{command} --help").stdout.contains("{option} TIME")
    for value in ["876001h", "3153600000000001us", "-1us", "noon", "5"] {
      expect refusal("{command} stamp.asm {option} {value}").contains(option)
    }
  })
}

test "a second --input is refused" with scenarios {
  with_tool(() => {
    command = "{each("run", "sweep")} echo.asm --input echo.in"
    for second in ["--input sum.in", "--input=sum.in", "--input echo.in", "--input missing"] {
      expect refusal("{command} {second}").contains("--input")
    }
  })
}

test "a file that's named --input doesn't count as a second --input" with scenarios {
  with_tool(() => {
    write_file("--input", "0 7\n")
    expect run_command("run echo.asm --input=--input").stdout.contains("1 of 1 input delivered")
    write_file("--input", ".task 0\nhalt\n")
    expect run_command("run --input echo.in -- --input").exit_code == 0
  })
}

test "a setting may be given twice, and its last value counts" with scenarios {
  with_tool(() => {
    command = "{each("run", "sweep --step 50us")} {echo}"
    expect run_command("{command} --latency 3us").stdout
      == run_command(command.replace("10us", "3us")).stdout
    expect run_command("{command} --seed 2 --seed 3").exit_code == 0
  })
}
