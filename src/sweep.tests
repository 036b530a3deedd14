import ./assembler
import ./report

// What a task does if it reads one machine's clock, and not the other's.
table Mishap  | text: Str {
  nothing     | "yield"
  divide      | "div r1, r1, 0"
  bad_address | "load r1, -1"
  spin        | "jump r3"
  wait        | "recv r1"
}

data Behavior { on_primary: Mishap, on_standby: Mishap }
type Behaviors = List<Behavior> where 1 <= it.size <= 3
type Small = Int where 1 <= it <= 8
type ShortTime = Int where 0 <= it <= 40  // In microseconds.

data SweepCase {
  tasks: Behaviors,
  arrivals: (ShortTime, ShortTime),
  speeds: (Small, Small),
  jitter: Small,
  spare_after: Small?,
  given: ShortTime?,
  step: Small,
  stop_at: ShortTime,
  seed: Int,
}

// Each task echoes an input, and then looks at the clock. The standby's is a second ahead.
fn SweepCase.program(self) -> Program {
  var source = ""
  for id, task in @tasks {
    source.add("""
      .task start{id}
      start{id}: recv r1
      send r1
      set r2, 1000000
      call r3, look{id}
      look{id}: clock r1
      bge r1, r2, late{id}
      {task.on_primary.text}
      halt
      late{id}: {task.on_standby.text}
      halt

      """)
  }

  assembler.assemble(source)
}

fn SweepCase.requests(self) -> List<Input> {
  [0, @arrivals.0, @arrivals.1].sorted().map(micros => Input { at: micros * 1us, value: micros })
}

fn SweepCase.settings(self) -> Settings {
  Settings {
    primary_speed: @speeds.0,
    standby_speed: @speeds.1,
    standby_clock: 1s,
    quantum: 2us,
    latency: 2us,
    jitter: (@jitter - 1) * 1us,
    heartbeat: 2us,
    stop_at: (@stop_at + 20) * 1us,
    spare_after: @spare_after.map(micros => micros * 1us),
    seed: @seed,
  }
}

fn SweepCase.given_times(self) -> List<Duration> {
  if @given is some(micros) { [micros * 1us] } else { [] }
}

fn SweepCase.run_with(self, added: [Duration]) -> Simulation {
  simulation.run(@program(), @requests(), @settings(), @given_times() + added)
}

// The crash times that its sweep should try.
fn SweepCase.times(self) -> List<Duration> {
  end = @run_with([]).now.micros()
  List
    .filled_by(end / @step + 1, index => index * @step)
    .filter(micros => micros > (@given else -1))
    .map(micros => micros * 1us)
}

// The tasks of which the report says this.
fn tasks_with(words: Str, text: Str) -> List<Int> {
  text.lines()
    .filter(line => line.starts_with("  task ") and line.contains(words))
    .filter_map(line => line.words().get(1)?.to_int())
}

// This reads each run's report, as its user would.
test "a sweep's counts of harm agree with its runs, made one by one" (sample: SweepCase) {
  times = sample.times()
  if times.is_empty() { return }
  baseline = report.describe_run(sample.run_with([]), 3)
  reports = times.map(at => (at, report.describe_run(sample.run_with([at]), 3)))
  survivors = reports.filter(((_, text)) => not text.contains("the service was lost"))

  var expected = ""
  for (words, harm) in [
    (", at pc ", "faulted"),
    ("before it had finished", "was left unfinished"),
  ] {
    already = tasks_with(words, baseline)
    hits = survivors.filter(((_, text)) => tasks_with(words, text).any(id => not already.has(id)))
    if hits.first() is some((at, _)) {
      first = "first with a crash at {at.micros()}us"
      expected.add("  a task {harm} in {hits.size.with_noun("run")}, {first}\n")
    }
  }

  text = report.describe_sweep(
    run(
      sample.program(),
      sample.requests(),
      sample.settings(),
      sample.step * 1us,
      sample.given_times(),
    )
  )
  expect text.starts_with("Sweep\n  {times.size.with_noun("run")}, ")
  expect text.cut_text("dropped repeats").1?.cut('\n').1 == "{expected}  every run kept the rules\n"
  if sample.given is not none {
    expect text.contains("service was lost in {(times.size - survivors.size).with_noun("run")}\n")
  }
}
