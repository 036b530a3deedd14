import ./assembler
import ./inputs
import ./kernel { Output, Task }
import ./link
import ./network { Ack, Frame }
import ./report
import ./times { Time }

const race: Str = embed "../examples/race.asm"
const bank: Str = embed "../examples/bank.asm"
const bank_requests: Str = embed "../examples/bank.in"

fn Simulation.values(self) -> List<Int> { @receiver.accepted.map(output => output.value) }

// Ticks through every microsecond, and leaves `now` at the last. It checks `finish`, which skips
// the quiet ones, so the two mustn't share a loop.
fn Simulation.play(
  edit self,
  requests: [Input],
  until: fn(Simulation) -> Bool = run_is_over,
  before_tick: fn(edit Simulation) = leave_alone,
  after_tick: fn(Simulation) = ignore,
) {
  loop {
    before_tick(edit self)
    @tick(requests)
    after_tick(self)
    if until(self) { break }
    @now += 1us
  }
}

fn run_is_over(world: Simulation) -> Bool { world.is_over() }
fn leave_alone(edit _world: Simulation) {}
fn ignore(_world: Simulation) {}

test "a race comes out differently for each seed, and the same on both machines" {
  var outcomes = Set<List<Int>>()
  for seed in 1..=3 {
    world = run(assembler.assemble(race), [], Settings { seed }, [])
    expect world.standby.role is :following and world.repeats == 0
    expect world.primary.kernel.tasks == world.standby.kernel.tasks
    expect world.primary.kernel.memory.words == world.standby.kernel.memory.words
    expect world.audit.matched == world.primary.kernel.position
    outcomes.add(world.values())
  }

  expect outcomes.size == 3
}

test "whenever the primary crashes, the bank's replies are those of one plain ledger" {
  requests = inputs.parse(bank_requests)
  step = each(0..40)
  world = run(assembler.assemble(bank), requests, Settings { seed: step }, [step * 37us])
  expect world.primary_has_crashed()
  check_ledger(world, requests)
}

test "after nine crashes with a spare for each, the bank's replies are those of one plain ledger" {
  requests = inputs.parse(bank_requests)
  step = each(0..20)
  settings = Settings { latency: 9us, heartbeat: 10us, max_lag: 500, spare_after: 1us, seed: step }
  crash_times = List.filled_by(9, index => step * 5us + index * 130us)
  world = run(assembler.assemble(bank), requests, settings, crash_times)
  expect world.crashes.size == 9 and not world.is_lost()
  check_ledger(world, requests)
}

fn check_ledger(world: Simulation, requests: [Input]) {
  var balances = [1000; 10], answered = List<Int>()
  for reply in world.values() {
    request = if reply == 10_000 { 0 } else { reply.abs() }
    answered.push(request)
    (payer, payee, amount) = (request / 100_000, request / 10_000 % 10, request % 10_000)
    expect (reply > 0) == (balances[payer] >= amount)
    if reply > 0 {
      balances[payer] -= amount
      balances[payee] += amount
    }
  }

  expect answered.sorted() == requests.map(request => request.value).sorted()
  expect world.standby.kernel.memory.words[10..20] == balances[..]
}

test "at every crash time, each input is answered once, and the clock goes forward" {
  echo = assembler.assemble(".task 0\nrecv r1\nsend r1\nclock r1\nsend r1\njump 0")
  requests = inputs.parse("0 101\n0 102\n0 103\n9 104\n10 105\n30 106")
  settings = Settings {
    primary_speed: 3,
    standby_speed: 1,
    primary_clock: each(0s, 40us, 1h),
    latency: 2us,
    jitter: 4us,
    heartbeat: 5us,
    seed: each(1..=3),
  }

  values = run(echo, requests, settings, [each(0..55) * 1us]).values()
  expect values.size == 2 * requests.size
  var last_reading = 0
  for index, request in requests {
    reading = values[2 * index + 1]
    expect values[2 * index] == request.value
    expect reading >= max(last_reading, request.at.micros())
    last_reading = reading
  }
}

test "after a takeover, the standby runs at its own speed, and with its own timer" {
  program = assembler.assemble(".task 0\n.task 1\njump 0\nclock r1\nsend r1\nhalt")
  world = run(program, [], Settings { standby_speed: 7, quantum: 1us, stop_at: 371us }, [0s])

  // It takes charge at 270us, runs from 271us, and preempts task 0 a microsecond later.
  expect world.standby.kernel.instructions == 700
  expect world.values() == [272]
}

test "a reading holds a slower clock back only if its record survives the crash" {
  program = assembler.assemble(".task 0\nclock r1\nrecv r2\nclock r2\nsend r1\nsend r2\nhalt")
  var outcomes = Set<List<Int>>()
  for seed in 1..=20 {
    settings = Settings { primary_clock: 1s, jitter: 0s, seed }
    outcomes.add(run(program, inputs.parse("500 7"), settings, [1us]).values())
  }

  // The takeover is 50us later if any of the frame gets through.
  expect outcomes.keys().sorted() == [[251, 500], [301, 500], [1_000_000, 1_000_000]]
}

test "with any seed, one early crash loses a record and another loses none" {
  program = assembler.assemble(".task 0\nsend 5\nhalt")
  settings = Settings { seed: each(1..=200) }
  var outcomes = Set<Bool>()
  for micros in 1..=49 {
    world = run(program, [], settings, [micros * 1us])
    outcomes.add(world.audit.matched < world.primary.kernel.position)
    if outcomes.size == 2 { break }
  }

  expect outcomes.size == 2
}

type Fate = whole | torn | lost
data Loss { frame: Fate, is_output_lost: Bool }

// Crashes this long after 2s. Until 3s, the same output and frame of four records are in flight.
fn loss_at(seed: Int, micros: Int) -> Loss {
  settings = Settings { latency: 1s, jitter: 0s, heartbeat: 1h, seed }
  requests = inputs.parse("0 7\n2000000 8")
  world = run(assembler.assemble(echo_each), requests, settings, [2s + micros * 1us])
  frame: Fate = match world.primary.kernel.position - world.audit.matched {
    0 => :whole
    4 => :lost
    else => :torn
  }

  Loss { frame, is_output_lost: world.deliveries[0].sender == 1 }
}

// Independent crashes give all 36 pairs of the six losses. That takes about 400 tries, and the
// chance that it takes 6,000 is under one in a trillion.
fn check_independent<E>(pair_for: fn(Int) -> (Loss, Loss) fails E) {
  var pairs = Set<(Loss, Loss)>()
  for index in 0..6000 {
    pairs.add(pair_for(index))
    if pairs.size == 36 { break }
  }

  expect pairs.size == 36
}

test "under one seed, what a crash loses says nothing of the next microsecond's" (seed: Int) {
  check_independent(index => (loss_at(seed, 2 * index + 1), loss_at(seed, 2 * index + 2)))
}

test "no two neighboring crash times are tied together, whatever the seed" (offset: u16) {
  micros = Int(offset) + 1
  check_independent(seed => (loss_at(seed, micros), loss_at(seed, micros + 1)))
}

const honest = ".task 0\nset r1, 5\nstore r1, 9\nsend 1\nhalt"

test "a standby that computes anything else is caught" {
  (right, wrong) = each(("store r1, 9", "store r1, 8"), ("set r1", "set r2"), ("send 1", "yield"))
  var world = Simulation(assembler.assemble(honest), Settings {}, [])
  world.standby =
    Standby(assembler.assemble(honest.replace(right, wrong)), Settings {}, random.new(1))
  expect world.finish([]) fails Violation.diverged(2)
}

test "a forged ack, a wrong output and a gap are caught" {
  var world = Simulation(assembler.assemble(honest), Settings {}, [])
  match each(0..3) {
    0 => {
      world.network.acks.send(-1s, Ack { records: 9 })
      expect world.finish([]) fails Violation.released_early(1)
    }
    1 => {
      world.network.standby.outputs.send(0s, Output { number: 1, task: 0, value: 2 })
      expect world.finish([]) fails Violation.contradicted(1)
    }
    else => {
      world.network.standby.outputs.send(0s, Output { number: 2, task: 0, value: 2 })
      expect world.finish([]) fails Violation.skipped(1)
    }
  }
}

test "a standby that gives up on a live primary is caught" {
  program = assembler.assemble(honest)
  var world = Simulation(program, Settings {}, [])
  world.standby = Standby(program, Settings { latency: 0s, heartbeat: 1us }, random.new(1))
  expect world.finish([]) fails Violation.deposed
}

test "a run that loses its last output is caught" {
  // The log arrives at once, and the primary crashes before the ack does.
  var world = Simulation(assembler.assemble(honest), Settings {}, [1us])
  world.network.log = link.new(random.new(1), 0s, 0s)

  // A forged receipt makes the standby forget the output that the primary never sent.
  world.network.standby.receipts.send(0s, 1)
  expect world.finish([]) fails Violation.skipped(1)
}

const echo_each = ".task 0\nrecv r1\nsend r1\njump 0"

test "an input that's lost or doubled across a takeover is caught" {
  requests = inputs.parse("0 7\n900 8\n900 9")
  var world = Simulation(assembler.assemble(echo_each), Settings {}, [500us])
  world.play(requests, until: seen => seen.standby.role is :in_charge(_))

  // The standby is given a shifted list, as if it had resumed at the wrong input.
  shifted = inputs.parse(each("0 7\n900 9", "0 7\n0 7\n900 8"))
  expect world.standby.run(900us, shifted, none, edit world.network, (checkpoint, _) => {
    world.audit.applied_on_standby(checkpoint.event, requests)
  }) fails Violation.misdelivered(2)
}

test "a service that shuts down with work left is caught" {
  // A task is still running, waits for an input that's to come, or has yet to answer one.
  (source, requests) = each((".task 0\njump 0", ""), (echo_each, "900 7"), (echo_each, "4 7"))
  program = assembler.assemble(source)
  var world = Simulation(program, Settings { stop_at: each(none, 1s) }, [])
  world.primary = Primary(program, Settings { stop_at: 5us, primary_speed: 1 }, random.new(1))
  expect world.finish(inputs.parse(requests)) fails Violation.stopped_early
}

test "a shutdown before --stop-at is caught, though the run ends after it" {
  program = assembler.assemble(".task 0\njump 0")
  var world = Simulation(program, Settings { stop_at: 40us }, [])
  world.primary = Primary(program, Settings { stop_at: 5us }, random.new(1))
  expect world.finish([]) fails Violation.stopped_early
}

// Generated programs are made of these lines, and so use only the first two words of memory.
table Line  | text: Str {
  count     | "load r1, 0\nadd r1, r1, 1\nstore r1, 0"
  mix       | "mul r2, r2, 31\nxor r2, r2, r1"
  swap      | "swap r2, 1"
  send      | "send r2"
  echo      | "recv r1\nsend r1"
  clock     | "clock r1"
  yield     | "yield"
  repeat    | "blt r1, r2, 0"
  may_fault | "div r1, r2, r1"
  halt      | "halt"
}

type Small = Int where 1 <= it <= 8
type Soon = Int where 0 <= it <= 70

// A generated program, its requests and its machines.
data Trial {
  lines: List<Line>,
  tasks: Small,
  arrivals: List<Soon>,
  speeds: (Small, Small),
  clocks: (Time, Time),
  max_lag: Soon,
  quantum: Small,
  latency: Small,
  jitter: Soon,
  heartbeat: Small,
  seed: Int,
}

// A spare follows each takeover. Each of `waits` is the time from when a machine's successor is
// ready until that machine crashes.
data Relay { spare_after: Soon, waits: Waits }
type Waits = List<Soon> where it.size <= 9

// A relay's crash times depend on the run, so `Relay.play` adds them as it goes.
type Crashes = at_most_one(micros: Soon?) | relay(Relay)

// Each task loops over `body`, or by default over the trial's own lines.
fn Trial.start(
  self,
  crashes: Crashes,
  stop_at: Duration?,
  body: Str? = none,
) -> (Simulation, List<Input>) {
  generated = @lines.map(line => line.text).join("\n")
  program = assembler.assemble("{".task 0\n".repeat(@tasks)}{body else generated}\njump 0")
  var settings = @settings(stop_at), crash_times = List<Duration>()
  var requests = @arrivals.sorted().map(micros => Input { at: micros * 1us, value: micros })
  match crashes {
    :at_most_one(crash_at) => if crash_at is some(micros) { crash_times.push(micros * 1us) }
    :relay(relay) => {
      settings.spare_after = (relay.spare_after + 1) * 1us

      // The requests are spread out, so that the run is long enough for many crashes.
      for index, edit request in requests { request = Input { at: request.at * 15, value: index } }
    }
  }

  (Simulation(program, settings, crash_times), requests)
}

fn Trial.settings(self, stop_at: Duration?) -> Settings {
  Settings {
    primary_speed: @speeds.0,
    standby_speed: @speeds.1,
    primary_clock: @clocks.0,
    standby_clock: @clocks.1,
    max_lag: @max_lag + 1,
    quantum: @quantum * 1us,
    latency: (@latency - 1) * 1us,
    jitter: @jitter * 1us,
    heartbeat: @heartbeat * 1us,
    stop_at,
    seed: @seed,
  }
}

fn Simulation.standby_ready_at(self) -> Duration {
  @latest_spare().map(spare => spare.arrives_at + 1us) else 0s
}

// Settles each crash only when it's next.
fn Relay.play(
  self,
  edit world: Simulation,
  requests: [Input],
  after_tick: fn(Simulation) = ignore,
) {
  world.play(requests, before_tick: (edit seen) => @plan_crash(edit seen), after_tick: after_tick)
}

fn Relay.plan_crash(self, edit world: Simulation) {
  victim = world.primary_number()
  if world.crash_times.size == victim and @waits.get(victim) is some(wait) {
    world.crash_times.push(world.standby_ready_at() + wait * 1us)
  }
}

// Rehearses the run to find its crash times, and adds one, which may find no successor ready.
fn Relay.times_with_one_more(
  self,
  take rehearsal: Simulation,
  requests: [Input],
  gap: Soon,
) -> List<Duration> {
  @play(edit rehearsal, requests)
  last = rehearsal.crash_times.last() else 0s
  rehearsal.crash_times + [last + (3 * gap + 1) * 1us]
}

data Point { pair: Machine, position: Size, instructions: Size }
data WholeState { tasks: List<Task>, words: List<Int> }

fn Kernel.point(self, pair: Machine) -> Point {
  Point { pair, position: @position, instructions: @instructions }
}

fn Kernel.whole_state(self) -> WholeState {
  WholeState { tasks: @tasks, words: @memory.words[..2] }
}

// This compares whole states, and so doesn't rely on the audit or its lists of writes. `states` has
// each that a primary was in after a tick.
fn Trial.check_agreement(self, world: Simulation, edit states: Map<Point, WholeState>) {
  (pair, ahead, behind) = (world.primary_number(), world.primary.kernel, world.standby.kernel)
  states[ahead.point(pair)] = ahead.whole_state()
  if world.standby.role is :in_charge(_) { return }
  expect 0 <= ahead.instructions - behind.instructions <= @max_lag + 1
  if states.get(behind.point(pair)) is some(state) { expect behind.whole_state() == state }
}

test "on any program, the machines agree wherever they've been at the same point" (
  trial: Trial,
  crash_at: Soon?,
) {
  var (world, requests) = trial.start(:at_most_one(crash_at), stop_at: 60us)
  var states = Map<Point, WholeState>()
  world.play(requests, after_tick: seen => {
    expect seen.now < 10ms
    trial.check_agreement(seen, edit states)
  })

  expect world.primary_has_crashed() or world.standby.role is :following
  expect world.receiver.accepted.size == world.standby.kernel.outputs
}

test "skipping quiet microseconds changes nothing" (trial: Trial, crash_at: Soon?) {
  var (plain, requests) = trial.start(:at_most_one(crash_at), stop_at: 60us)
  var fast = copy plain
  fast.finish(requests)
  plain.play(requests)

  expect fast.now == plain.now and fast.standby.role == plain.standby.role
  expect fast.receiver.accepted == plain.receiver.accepted and fast.deliveries == plain.deliveries
  expect fast.primary.log_bytes == plain.primary.log_bytes
  expect fast.standby.kernel.tasks == plain.standby.kernel.tasks
}

test "the report says so whenever a later stop would have let a task do more" (
  trial: Trial,
  stop_at: Soon,
) {
  var (stopped, requests) = trial.start(:at_most_one(none), stop_at * 1us)
  var longer = trial.start(:at_most_one(none), 1ms).0
  stopped.finish(requests)
  longer.finish(requests)

  text = report.describe_run(stopped, requests.size)
  (before, after) = (stopped.standby.kernel, longer.standby.kernel)
  expect text.contains("was stopped") == (after.instructions > before.instructions)
  for id, task in before.tasks {
    if task != after.tasks[id] { expect text.contains("task {id} was stopped") }
  }
}

test "on either machine, a busy service may be shut down from --stop-at on, and no sooner" (
  trial: Trial,
  crash_at: Soon?,
) {
  var (watched, requests) = trial.start(:at_most_one(crash_at), stop_at: 60us, body: "jump 0")
  var world = copy watched
  watched.play(requests, until: seen => {
    seen.primary.kernel.mode is :off or seen.standby.kernel.mode is :off
  })

  // A later crash could lose that shutdown.
  if not watched.primary_has_crashed() { world.crash_times = [] }

  // The machines stop as they did, while the audit is given another time.
  is_early = each(false, true)
  world.stop_at = if is_early { watched.now + 1us } else { watched.now }
  if is_early {
    expect world.finish(requests) fails Violation.stopped_early
  } else {
    expect world.finish(requests) succeeds
  }
}

// Nothing stops this service, so it has to finish by itself. The check doesn't rely on the audit.
fn check_each_input_is_answered(trial: Trial, crash_at: Soon?) {
  body = "recv r1\nyield\nsend r1"
  var (world, requests) = trial.start(:at_most_one(crash_at), stop_at: none, body)
  for index, edit request in requests { request.value = index }

  // A request takes up to five instructions, and at the least lag each waits for a round trip. The
  // other trips allow for the start, the takeover and the end.
  longest_round_trip = 160us
  deadline = (5 * requests.size + 20) * longest_round_trip
  world.play(requests, after_tick: seen => { expect seen.now < deadline })

  expect world.values().sorted() == List.filled_by(requests.size, index => index)
}

test "under any timing, a takeover finishes, and answers each input once" (
  trial: Trial,
  crash_at: Soon?,
) {
  check_each_input_is_answered(trial, crash_at)
}

test "a long queue is answered, even at one instruction for each round trip" {
  trial = Trial {
    lines: [],
    tasks: 1,
    arrivals: List.filled(247, 0),
    speeds: (1, 1),
    clocks: (0s, 0s),
    max_lag: 0,
    quantum: 1,
    latency: 4,
    jitter: 70,
    heartbeat: 1,
    seed: 1,
  }

  check_each_input_is_answered(trial, crash_at: none)
}

test "once a spare is ready, no crash loses an input, or turns back the clock" (
  trial: Trial,
  relay: Relay,
) {
  body = "recv r1\nyield\nsend r1\nclock r1\nxor r1, r1, -1\nsend r1"
  var (world, requests) = trial.start(:relay(relay), stop_at: none, body)
  deadline = (8 * requests.size + 100) * 160us
  relay.play(edit world, requests, seen => { expect seen.now < deadline })

  expect not world.is_lost()
  expect world.values().filter(value => value >= 0).sorted()
    == List.filled_by(requests.size, index => index)
  for task in 0..trial.tasks {
    readings = world.receiver.accepted.filter(output => output.task == task and output.value < 0)
    expect readings.map(output => -output.value).is_sorted()
  }
}

test "on any program, each later pair agrees, and keeps within the lag" (
  trial: Trial,
  relay: Relay,
) {
  var (world, requests) = trial.start(:relay(relay), stop_at: 1100us)
  var states = Map<Point, WholeState>()
  relay.play(edit world, requests, seen => {
    expect seen.now < 20ms
    trial.check_agreement(seen, edit states)
  })

  expect not world.is_lost() and world.receiver.accepted.size == world.standby.kernel.outputs
}

test "with spares too, a run is the same if it skips quiet time, and knows its crashes from boot" (
  trial: Trial,
  relay: Relay,
  one_more: Soon?,
) {
  var (plain, requests) = trial.start(:relay(relay), stop_at: 1100us)
  var fast = copy plain
  if one_more is some(gap) {
    plain.crash_times = relay.times_with_one_more(plain, requests, gap)
  }

  relay.play(edit plain, requests)
  fast.crash_times = plain.crash_times
  fast.finish(requests)
  plain.audit_ending(requests)
  expect report.describe_run(fast, requests.size) == report.describe_run(plain, requests.size)
}

test "a limit on instructions stops just the runs whose End is over it, and changes no other" (
  trial: Trial,
  relay: Relay,
  last_gap: Soon,
) {
  var (plain, requests) = trial.start(:relay(relay), stop_at: 1100us)
  plain.crash_times = relay.times_with_one_more(plain, requests, last_gap)
  from_crash_at = try plain.crash_times.last()
  var enough = copy plain, too_few = copy plain
  plain.finish(requests)

  instructions = plain.reported_kernel().instructions
  enough.limit = InstructionLimit { instructions, from_crash_at }
  enough.finish(requests)
  expect report.describe_run(enough, requests.size) == report.describe_run(plain, requests.size)
  too_few.limit = InstructionLimit { instructions: instructions - 1, from_crash_at }
  expect too_few.finish(requests) fails Runaway { .. }
}

test "instructions that a crash undoes don't count toward a run's limit" {
  // The primary spins until its timer is due, and logs none of it. The standby's is due much
  // sooner, in instructions.
  program =
    assembler.assemble(".task 0\n.task 3\nload r1, 0\nbeq r1, r0, 0\nhalt\nset r1, 1\nstore r1, 0")
  settings = Settings { primary_speed: 100_000, standby_speed: 1, max_lag: 1_000_000 }
  limit = InstructionLimit { instructions: 100, from_crash_at: 1us }
  world = run(program, [], settings, [1us], limit: limit)
  expect world.crashes[0].instructions == 100_000
}

test "the clocks change nothing for a program that never reads them" (trial: Trial, relay: Relay) {
  lines = trial.lines.filter(line => line is not :clock)
  var reports = List<Text>()
  for clocks in [trial.clocks, (0s, 0s)] {
    clockless = Trial { ..trial, lines, clocks }
    var (world, requests) = clockless.start(:relay(relay), stop_at: 1100us)
    world.audit = Audit(keeps_listing: true)
    relay.play(edit world, requests)
    reports.push(report.describe_run(world, requests.size))
  }

  expect reports[0] == reports[1]
}

test "a machine that makes a copy keeps its speed and its timer" {
  // The time slices decide what the race sends, and nothing waits for the spare.
  settings = Settings { standby_speed: 20, max_lag: 1_000_000, seed: each(1..=3) }
  alone = run(assembler.assemble(race), [], settings, [0s])
  paired = run(assembler.assemble(race), [], Settings { ..settings, spare_after: 33us }, [0s])
  expect paired.primary_number() == 1 and paired.values() == alone.values()
  expect paired.audit.tally.last_event_at == alone.audit.tally.last_event_at
}

test "a copy takes a message's delay, and 1us for each 100 nonzero words" {
  (words, micros) = each((0, 0), (1, 1), (100, 1), (101, 2), (65_536, 656))
  fill = "set r1, {words}\nbeq r1, r0, 6\nsub r1, r1, 1\nset r2, -1\nstore r2, r1\njump 1\nrecv r1"
  var delays = Set<Int>()
  for seed in 1..=12 {
    settings = Settings { standby_speed: 1_000_000, jitter: 1us, spare_after: 9us, seed }
    world = run(assembler.assemble(".task 0\n{fill}"), inputs.parse("300 1"), settings, [0s])
    [Retired { takeover, spare, .. }] = world.retired else panic("there's one takeover")
    expect spare.words == words
    delays.add((spare.arrives_at - takeover.resumed_at - 9us).micros())
  }

  expect delays.keys().sorted() == [50 + micros, 51 + micros]
}

test "an output of a primary that's long gone still arrives, after the copy" {
  settings = Settings { spare_after: 1us }
  var world = Simulation(assembler.assemble(echo_each), settings, [0s])
  requests = inputs.parse("0 7\n900 8")
  world.play(requests, until: seen => seen.primary_has_crashed())

  value = each(7, 9)
  world.network.primary.outputs.send(5ms, Output { number: 1, task: 0, value })
  world.now += 1us
  if value == 7 {
    world.finish(requests)
    expect world.primary_number() == 1 and world.repeats == 1 and world.now > 5ms
  } else {
    expect world.finish(requests) fails Violation.contradicted(1)
  }
}

test "the audit watches a later pair as it does the first" {
  program = assembler.assemble(echo_each)
  requests = inputs.parse("0 7\n900 8")
  var world = Simulation(program, Settings { spare_after: 100us }, [0s])
  world.play(requests, until: seen => seen.latest_spare() is not none)
  world.now += 1us

  match each(0..3) {
    0 => {
      world.network.acks.send(0s, Ack { records: 99, instructions: 4 })
      expect world.finish(requests) fails Violation.released_early(2)
    }
    1 => {
      world.network.log.send(world.now, Frame { records: [0x20, 0, 9] })
      expect world.finish(requests) fails Violation.diverged(4)
    }
    else => {
      world.network.log = link.new(random.new(1), 1s, 0s)
      expect world.finish(requests) fails Violation.deposed
    }
  }
}

// A task made of these ends by itself. A successor that does them again may send the same outputs,
// or others, or more or fewer.
type Chore = work | send_constant | send_clock | halt_if_early | halt_if_late | halt_if_odd

fn Chore.text(self, line: Int) -> Text {
  unless = "next{line}\nhalt\nnext{line}:"
  match self {
    :work => "set r1, 5\nwork{line}: sub r1, r1, 1\nbne r1, r0, work{line}"
    :send_constant => "send {line}"
    :send_clock => "clock r1\nand r1, r1, 1\nsend r1"
    :halt_if_early => "clock r1\nset r2, 1000000\nbge r1, r2, {unless}"
    :halt_if_late => "clock r1\nset r2, 1000000\nblt r1, r2, {unless}"
    :halt_if_odd => "clock r1\nand r1, r1, 1\nbeq r1, r0, {unless}"
  }
}

// What one machine did, as seen from outside while it was in charge.
data Career {
  made: List<Output> = [],
  outputs: Int = 0,
  instructions: Int = 0,
  is_off: Bool = false,
}

fn Career.watch(edit self, kernel: Kernel, waiting: [Output]) {
  for output in waiting { @made.push_unique(output) }
  (@outputs, @instructions, @is_off) = (kernel.outputs, kernel.instructions, kernel.mode is :off)
}

fn watch_careers(edit careers: List<Career>, world: Simulation) {
  held = world.primary.outbox.held.map(item => item.output)
  careers[world.primary_number()].watch(world.primary.kernel, held)
  if world.standby.role is :in_charge(_) {
    if careers.size == world.standby_number() { careers.push(Career {}) }
    unconfirmed = world.standby.unconfirmed.map(output => output)
    careers[world.standby_number()].watch(world.standby.kernel, unconfirmed)
  }
}

// The latest machine that shut down with exactly its outputs accepted, and with no successor that
// made any other.
fn finisher(careers: [Career], accepted: [Output]) -> Int? {
  List.filled_by(careers.size, machine => machine).last_where(machine => {
    careers[machine].is_off
      and careers[machine].outputs == accepted.size
      and careers[machine..].all(career => career.made.all(output => accepted.has(output)))
  })
}

// `careers` and `accepted` are as they were just before the last crash of the run that has `ended`.
fn check_verdict(ended: Simulation, careers: [Career], accepted: [Output]) {
  machine = finisher(careers, accepted)
  career = careers[machine else careers.size - 1]
  expect ended.is_lost() == (machine is none)
  expect ended.reported_kernel().instructions == career.instructions
  expect ended.reported_kernel().outputs == career.outputs
  expect ended.receiver.accepted.size <= career.outputs
}

// Up to three machines crash in turn, each once its successor is ready and it has either shut down
// or worked for `patience`. This checks one more crash at each moment when no successor is ready.
fn check_exposed_crashes(chores: [Chore], settings: Settings, patience: Duration) {
  var source = ".task 0\n"
  for line, chore in chores { source.add("{chore.text(line)}\n") }
  program = assembler.assemble("{source}halt")
  var world = Simulation(program, settings, []), careers: List<Career> = [Career {}]
  world.play([], before_tick: (edit seen) => {
    watch_careers(edit careers, seen)
    ready_at = seen.standby_ready_at()
    if seen.primary_has_crashed() or seen.now < ready_at {
      ended = run(program, [], settings, seen.crash_times + [seen.now])
      check_verdict(ended, careers, seen.receiver.accepted)
    } else if seen.crashes.size < 3 {
      is_due = seen.primary.kernel.mode is :off or seen.now >= ready_at + patience
      if is_due { seen.crash_times.push(seen.now) }
    }
  })
}

fn short_delays(seed: Int) -> Settings {
  Settings { standby_clock: 1s, latency: 3us, jitter: 3us, heartbeat: 2us, seed }
}

type Chores = List<Chore> where it.size <= 8

test "an exposed crash is no loss just if a machine had done all the work" (
  chores: Chores,
  speeds: (Small, Small),
  spare_after: Small?,
  patience: Small?,
  seed: Int,
) {
  settings = Settings {
    ..short_delays(seed),
    primary_speed: 4 * speeds.0,
    standby_speed: speeds.1,
    spare_after: spare_after.map(micros => micros * 1us),
  }

  check_exposed_crashes(chores, settings, patience.map(micros => micros * 1us) else 1s)
}

// Generated trials seldom have a successor that's still busy when its output is accepted.
test "a loss is judged rightly if a slow successor repeats, changes, adds or drops an output" {
  (first, second): (Chore, Chore) = each(
    (:work, :send_constant),
    (:work, :send_clock),
    (:halt_if_early, :send_constant),
    (:halt_if_odd, :send_constant),
    (:halt_if_late, :send_constant),
  )
  settings = Settings {
    ..short_delays(each(1..=6)),
    primary_speed: 100,
    standby_speed: 1,
    spare_after: each(none, 1us),
  }

  check_exposed_crashes([first, second, :work, :work], settings, each(1us, 8us, 1s))
}

test "a primary that shut down with work left is caught, even after its successors have crashed" {
  // The first crash loses the shutdown's record, and the second comes before or after a copy.
  program = assembler.assemble(".task 0\njump 0")
  settings = Settings { spare_after: each(none, 1us), stop_at: 1s, jitter: 0s }
  var world = Simulation(program, settings, [6us, 290us])
  world.primary = Primary(program, Settings { stop_at: 5us }, random.new(1))
  world.play([], until: seen => seen.now == 5us)
  world.now += 1us

  world.network.log = link.new(random.new(1), 50us, 0s)
  expect world.finish([]) fails Violation.stopped_early
  expect world.service == :finished(0) and world.takeover_from(0) is not none
}
