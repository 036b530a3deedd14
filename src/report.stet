// Words the result of a run or a sweep.
import ./audit { Delays, Logged }
import ./event_log { Event }
import ./simulation { Machine, Simulation, successor }
import ./sweep { Harm, Summary }

pub fn describe_run(world: Simulation, input_count: Size) -> Text {
  var sections = List<Text>()
  if world.audit.listing is some(listing) { sections.push(list_records(listing)) }
  sections.append([
    outputs(world),
    log_size(world),
    lag(world),
    takeover(world),
    ending(world, input_count),
    checks(world),
  ])

  sections.join("\n")
}

pub fn describe_sweep(summary: Summary) -> Text {
  var lines: List<Text> = [
    "{summary.runs.with_noun("run")}, with a crash from {micros(summary.first_crash_at)} to {micros(summary.last_crash_at)}",
    "{summary.takeovers.with_noun("takeover")}, at most {micros(summary.longest_outage)} after the crash",
  ]
  if summary.follows_crashes {
    lines.push("the service was lost in {summary.runs_with_lost_service.with_noun("run")}")
  }

  lines.append([
    "log records were lost in {summary.runs_with_lost_records.with_noun("run")}",
    "the receiver dropped repeats in {summary.runs_with_repeats.with_noun("run")}",
  ])
  if summary.faults is some(harm) { lines.push("a task faulted {extent(harm)}") }
  if summary.unfinished is some(harm) { lines.push("a task was left unfinished {extent(harm)}") }

  lines.push("every run kept the rules")
  section("Sweep", lines)
}

fn extent(harm: Harm) -> Text {
  "in {harm.runs.with_noun("run")}, first with a crash at {micros(harm.first_crash_at)}"
}

fn micros(time: Duration) -> Text { "{time.micros().with_commas()}us" }

table name(machine: Machine) -> Text {
  0    => "primary"
  1    => "standby"
  else => "spare-{machine - 1}"
}

fn subject(machine: Machine) -> Text {
  if machine <= 1 { "the {name(machine)}" } else { name(machine) }
}

fn section(title: Str, lines: [Text]) -> Text {
  var text = "{title}\n"
  for line in lines { text.add("  {line}\n") }
  text
}

fn list_records(listing: [Logged]) -> Text {
  var text = "Records\n  position       logged  instruction  event\n"
  for logged in listing {
    position = "{logged.position}".pad_start(10)
    time = micros(logged.at).pad_start(11)
    instruction = logged.instructions.with_commas().pad_start(11)
    fate = if logged.was_replayed { "" } else { " (lost in the crash)" }
    text.add("{position}  {time}  {instruction}  {describe_event(logged.event)}{fate}\n")
  }

  text
}

fn describe_event(event: Event) -> Text {
  match event {
    :dispatch(task) => "dispatch task {task}"
    :preempt(task) => "preempt for task {task}"
    :input(value) => "input {value}"
    :clock(elapsed) => "clock +{micros(elapsed * 1us)}"
    :output => "output"
    :progress => "progress"
    :shutdown => "shutdown"
  }
}

fn outputs(world: Simulation) -> Text {
  if world.deliveries.is_empty() { return section("Output", ["none"]) }
  var text = "Output\n  number     accepted  from     task  value\n"
  for index, output in world.receiver.accepted {
    delivery = world.deliveries[index]
    number = "{output.number}".pad_start(8)
    time = micros(delivery.at).pad_start(11)
    task = "{output.task}".pad_start(4)
    text.add("{number}  {time}  {name(delivery.sender)}  {task}  {output.value}\n")
  }

  text
}

fn log_size(world: Simulation) -> Text {
  events = world.audit.events
  size = world.log_size()
  records = events.total().with_noun("record")
  instructions = size.instructions.with_noun("instruction")
  section("Log", [
    "{size.bytes.with_noun("byte")} in {records}, for {instructions}",
    [
      events.preemptions.with_noun("preemption"),
      events.dispatches.with_noun("dispatch", "dispatches"),
      events.inputs.with_noun("input"),
      events.clock_readings.with_noun("clock reading"),
      events.outputs.with_noun("output"),
      events.markers.with_noun("marker"),
    ].join(", "),
  ])
}

fn lag(world: Simulation) -> Text {
  section("Lag", [
    "the standby was at most {world.most_instructions_behind.with_noun("instruction")} behind",
    "from logging to replay: {spread(world.audit.replay_lag)}",
    "output held for its ack: {spread(world.audit.output_hold)}",
  ])
}

fn spread(delays: Delays) -> Text {
  mean = delays.mean() else return "none to measure"
  "mean {micros(mean)}, longest {micros(delays.longest)}"
}

fn takeover(world: Simulation) -> Text {
  var lines = List<Text>()
  for machine, crash in world.crashes {
    crashed = "{subject(machine)} crashed at {micros(crash.at)}"
    lines.push("{crashed}, {place(crash.position, crash.instructions)}")
    if world.takeover_from(machine) is some(resumed) {
      lost = crash.position - resumed.position
      lines.append([
        "{subject(successor(machine))} noticed at {micros(resumed.detected_at)}",
        "it took charge at {micros(resumed.resumed_at)}, {place(resumed.position, resumed.instructions)}",
        "{lost.with_noun("record")} lost, {resumed.resent.with_noun("unconfirmed output")} sent from the log",
      ])
    } else if machine == world.crashes.size - 1 {
      lines.push(
        if world.is_lost() {
          "the service was lost: no standby was ready"
        } else {
          "none was needed: the service had done all its work"
        }
      )
    }

    if world.spare_for(machine) is some(spare) {
      copied = "{subject(spare.machine)} had its copy of {spare.words.with_noun("word")}"
      exposed = micros(spare.arrives_at - crash.at)
      lines.push("{copied} at {micros(spare.arrives_at)}, after {exposed} with no standby")
    }
  }

  if world.crash_times.first_where(at => at > world.now) is some(at) {
    missed = "the run ended before the crash at {micros(at)}"
    lines.push(if lines.is_empty() { "none: {missed}" } else { missed })
  }

  if lines.is_empty() { lines.push("none: no crash was injected") }
  section("Takeover", lines)
}

fn place(position: Int, instructions: Int) -> Text {
  "at log position {position.with_commas()} and instruction {instructions.with_commas()}"
}

fn ending(world: Simulation, input_count: Size) -> Text {
  kernel = world.reported_kernel()
  delivered = "{kernel.inputs.with_commas()} of {input_count.with_noun("input")} delivered"
  var lines: List<Text> = [
    "at {micros(world.now)}, after {kernel.instructions.with_noun("instruction")}, with {delivered}",
  ]
  unfinished = world.unfinished_tasks(input_count)
  for id, task in kernel.tasks {
    if task.status is :faulted(fault) {
      lines.push("task {id} {fault.message}, at pc {task.context.pc}")
    }

    if unfinished.has(id) { lines.push("task {id} was stopped before it had finished") }
  }

  section("End", lines)
}

// A run that breaks a rule fails, and so never gets a report.
fn checks(world: Simulation) -> Text {
  accepted = world.receiver.accepted.size.with_noun("output")
  section("Checks", [
    "memory and registers were identical at {world.audit.matched.with_noun("log position")}",
    "no output left the primary before the standby had its record",
    "{accepted} accepted, each once and with no gaps, and {world.repeats.with_noun("repeat")} dropped",
  ])
}
