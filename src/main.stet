import cli
import io
import system
import ./assembler
import ./audit { Violation }
import ./bytecode { Program }
import ./inputs { Input }
import ./report
import ./settings { Settings }
import ./simulation { OutOfTime }
import ./sweep { BrokenByCrash, NothingToTry }
import ./times { Interval, Time }
import ./workload { Runaway, TooMuchWork }

// Keeps a simulated standby kernel in step with a primary, and lets it take over after a crash.
type Command =
  | run(program: cli.File, Run, Settings)      // run a program on both kernels, and report
  | sweep(program: cli.File, Sweep, Settings)  // run it again and again, crashing later each time

type CrashTimes = List<Time>
  where every i in 1..it.size { it[i - 1] < it[i] }, "must be later each time"

data Run {
  input: cli.File?,      // lines of a time in microseconds and a value
  crash_at: CrashTimes,  // crash the primary at this time, such as 800us, and then each successor
  show_log: Bool,        // list every record of the log
} where crash_at.size <= 9, "--crash-at may be given at most 9 times"

data Sweep {
  input: cli.File?,      // lines of a time in microseconds and a value
  step: Interval = 1us,  // how much later each crash is than the last
  crash_at: CrashTimes,  // a crash that every run has, before the one that the sweep adds
} where crash_at.size <= 8, "--crash-at may be given at most 8 times"

Command is cli.Cli
Run is cli.Cli { input as "--input FILE" }
Sweep is cli.Cli { input as "--input FILE" }

// `cli.read` keeps the last value of a repeated option, which for --input would drop requests. It
// can only refuse repeats of every option, and --help would say that a List "can be repeated".
fn read_command() -> Command {
  command = cli.read<Command>("shadow")
  var input_count = 0
  for word in Env.args() {
    if word == "--" { break }
    if word == "--input" or word.starts_with("--input=") { input_count += 1 }
  }

  if input_count > 1 { fail cli.invalid("shadow", "--input may be given only once") }
  command
}

data BadFile { message: Text }

fn read_text(file: cli.File) -> Text {
  io.read_text(file.path()) catch e { fail BadFile { message: e.unquoted() } }
}

fn read_program(file: cli.File) -> Program {
  source = read_text(file)
  assembler.assemble(source) catch e {
    fail BadFile { message: "{file.text()}:{e.line}: {e.problem.message()}" }
  }
}

fn read_inputs(named: cli.File?) -> List<Input> {
  file = named else return []
  text = read_text(file)
  inputs.parse(text) catch e {
    fail BadFile { message: "{file.text()}:{e.line}: {e.problem.message}" }
  }
}

data Outcome { report: Text, exit_code: u8 = 0 }

fn execute(command: Command) -> Outcome {
  match command {
    :run(file, options, settings) => {
      program = read_program(file)
      requests = read_inputs(options.input)
      world = simulation.run(program, requests, settings, options.crash_at, options.show_log)
      exit_code: u8 = if world.is_lost() { 3 } else { 0 }
      Outcome { report: report.describe_run(world, requests.size), exit_code }
    }
    :sweep(file, options, settings) => {
      program = read_program(file)
      summary =
        sweep.run(program, read_inputs(options.input), settings, options.step, options.crash_at)
      Outcome { report: report.describe_sweep(summary) }
    }
  }
}

fn complain(exit_code: u8, message: Str) -> u8 {
  io.report(exit_code, "shadow: {system.unquoted_line(message)}")
}

fn main() -> u8 {
  // A run that fails its checks is never passed over, even as one of a sweep's.
  claim result == 1 or not simulation.run failed Violation

  command = read_command() catch e { return cli.report(e) }
  outcome = execute(command) catch e {
    return match e {
      Violation(violation) => complain(1, "a rule was broken: {violation.message()}")
      BrokenByCrash(crash) =>
        complain(1, "a crash at {crash.at.micros()}us broke a rule: {crash.violation.message()}")
      OutOfTime(_) => complain(2, "the simulated clock ran out, after more than 2,000 years")
      TooMuchWork(excess) => complain(2, excess.message())
      Runaway(runaway) => complain(2, runaway.message())
      NothingToTry(reason) => complain(2, reason.message)
      BadFile(bad) => complain(2, bad.message)
    }
  }

  io.with_stdout(add => add(outcome.report)) catch e {
    return complain(101, "output was lost: {e}")
  }

  outcome.exit_code
}
