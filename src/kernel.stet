// The state that's replicated. It changes in two ways only: by running instructions, and by
// applying an event. So the same events at the same instruction counts give the same kernel at any
// speed.
part proofs/kernel

import ./bytecode { Program, Register, TaskId, max_tasks }
import ./cpu { Context, Fault, Trap }
import ./event_log { Event, Micros }
import ./memory { Memory, Write }

pub type Status = ready | awaiting_input | halted | faulted(Fault)
pub data Task { context: Context, status: Status = :ready }

// What the processor is doing for the current task. Only an event ends a mode other than `running`.
pub type Mode = idle | running | reading_clock(Register) | sending(Int) | off

// Outputs are numbered from 1, across all tasks.
pub data Output { number: Int, task: TaskId, value: Int }

// The event couldn't have happened in this state.
pub data ImpossibleEvent {}

pub type Kernel {
  code: List<u8>,
  pub readonly memory: Memory,
  pub readonly tasks: List<Task>,
  pub readonly current: TaskId,  // The task that has the processor, or had it last.
  pub readonly mode: Mode = :idle,
  pub readonly inbox: Deque<Int> = Deque(),
  pub readonly clock: Micros = 0,  // The latest reading.
  pub readonly instructions: Size = 0,
  pub readonly position: Size = 0,  // How many events have been applied.
  pub readonly inputs: Size = 0,
  pub readonly outputs: Size = 0,
} where current < tasks.size <= max_tasks

// A kernel just after an event, with its memory given as the writes since the event before.
pub data Checkpoint {
  position: Size,
  instructions: Size,
  event: Event,
  output: Output?,
  tasks: List<Task>,
  writes: List<Write>,
}

pub fn Kernel.new(program: Program) -> Kernel {
  // Each task starts at its entry, ready to run, and every register and word starts at 0.
  claim result.code == program.code and result.tasks.size == program.entries.size
  claim every id, task in result.tasks {
    task.context.pc == program.entries[id]
      and task.status is :ready
      and every value in task.context.registers { value == 0 }
  }

  claim every word in result.memory.words { word == 0 }

  tasks = program.entries.map(pc => Task { context: Context { pc } })

  // Turns go round from the current task, so this gives task 0 the first.
  Kernel { code: program.code, memory: Memory(), current: tasks.size - 1, tasks }
}

// Runs the current task for `budget` instructions, or until it needs an event. Returns how many
// ran.
pub fn Kernel.run(edit self, budget: Size) -> Size {
  claim result <= budget and @instructions == old @instructions + result
  claim result == budget or @mode is not :running
  claim @memory.accounts_for_changes_since(old @memory)

  // The kernel depends on how many instructions ran, and not on the budget.
  claim identical((old self).after(result), self)

  var done: Size = 0
  while done < budget and @mode is :running {
    invariant identical((old self).after(done), self)
    invariant @instructions == old @instructions + done

    spec start = self
    (count, trap) = cpu.run(@code, edit @tasks[@current].context, edit @memory, budget - done)
    @instructions += count
    if trap is some(raised) { @handle(raised) }
    proof {
      runs_as_one_task(start, count)
      stretches_join(old self, done, count)
    }

    done += count
  }

  done
}

fn Kernel.handle(edit self, trap: Trap) {
  // An input leaves the queue only when it's the oldest, and goes to a task that asked for one.
  claim if trap is :receive(register) and (old @inbox).first() is some(oldest) {
    @inbox.items() == (old @inbox).items()[1..]
      and (register == 0 or @tasks[@current].context.registers[register] == oldest)
  } else {
    @inbox == old @inbox
  }

  match trap {
    :halt => @suspend(:halted)
    :yield => @suspend(:ready)
    :fault(fault) => @suspend(:faulted(fault))
    :clock(register) => @mode = :reading_clock(register)
    :send(value) => @mode = :sending(value)
    :receive(register) => if @inbox.pop_front() is some(value) {
      edit context = @tasks[@current].context
      context.set(register, value)
      context.pc += 1
    } else {
      @suspend(:awaiting_input)
    }
  }
}

fn Kernel.suspend(edit self, status: Status) {
  @tasks[@current].status = status
  @mode = :idle
}

pub fn Kernel.apply(edit self, event: Event) -> Checkpoint fails ImpossibleEvent {
  claim if succeeds {
    result.position == @position and @position == old @position + 1
  }

  // The clock never goes backward, and a task that reads it gets the new time.
  claim @clock >= old @clock
  claim if succeeds and old @mode is :reading_clock(register) and register != 0 {
    @tasks[@current].context.registers[register] == @clock
  }

  // An input joins the end of the queue that tasks read from, and no other event touches that.
  claim if succeeds and event is :input(value) {
    @inbox.items() == (old @inbox).items() + [value] and @inputs == old @inputs + 1
  } else {
    @inbox == old @inbox and @inputs == old @inputs
  }

  // The checkpoint has every task, and every word that was written.
  claim if succeeds {
    result.tasks == @tasks
      and @memory.words == old @memory.words
      and result.writes
        == (old @memory.written).map(address => Write { address, value: @memory.words[address] })
  }

  // Each output gets the next number, and no number is used up without one.
  claim if succeeds {
    if result.output is some(sent) {
      sent.number == @outputs and @outputs == old @outputs + 1
    } else {
      @outputs == old @outputs
    }
  }

  // It has the word that its task sent.
  claim if succeeds and old @mode is :sending(value) {
    result.output is some(sent) and sent.value == value and sent.task == old @current
  }

  var output: Output? = none
  match (event, @mode) {
    (:dispatch(task), :idle) | (:preempt(task), :running) if @can_run(task) => {
      @tasks[task].status = :ready
      @current = task
      @mode = :running
    }
    (:input(value), :idle | :running) => {
      @inbox.push_back(value)
      @inputs += 1
    }
    (:clock(elapsed), :reading_clock(register)) => {
      @clock += elapsed
      @tasks[@current].context.set(register, @clock)
      @mode = :running
    }
    (:output, :sending(value)) => {
      @outputs += 1
      output = Output { number: @outputs, task: @current, value }
      @mode = :running
    }
    (:progress, :idle | :running) => {}
    (:shutdown, :idle | :running) => @mode = :off
    else => fail ImpossibleEvent {}
  }

  @position += 1
  writes = @memory.take_writes()
  Checkpoint {
    position: @position,
    instructions: @instructions,
    event,
    output,
    tasks: @tasks,
    writes,
  }
}

fn Kernel.can_run(self, task: TaskId) -> Bool {
  task < @tasks.size and match @tasks[task].status {
    :ready => true
    :awaiting_input => not @inbox.is_empty()
    :halted | :faulted(_) => false
  }
}

// The next task that can run, in round-robin order, which puts the current task last.
pub fn Kernel.next_in_turn(self) -> TaskId? {
  // No task is passed over.
  claim if result is some(task) {
    @can_run(task)
  } else {
    every task in 0..@tasks.size { not @can_run(task) }
  }

  for offset in 1..=@tasks.size {
    invariant every task in 0..@tasks.size {
      distance = if task > @current { task - @current } else { task + @tasks.size - @current }
      if distance < offset { not @can_run(task) }
    }

    task = (@current + offset) % @tasks.size
    if @can_run(task) { return task }
  }

  none
}

// `apply` and `handle` in a form that claims can call. They're none if the call doesn't succeed.
pub fn Kernel.applied(take self, event: Event) -> (Kernel, Checkpoint)? {
  checkpoint = @apply(event) catch _ { return none }
  (self, checkpoint)
}

fn Kernel.handled(take self, trap: Trap) -> Kernel? {
  @handle(trap)
  self
}

// The kernel after `count` instructions, taken one at a time, or none if it needs an event first.
pub spec fn Kernel.after(self, count: Int) -> Kernel? {
  claim if result is some(later) {
    later.instructions == @instructions + max(count, 0)
      and later.position == @position
      and later.inputs == @inputs
      and later.outputs == @outputs
      and later.clock == @clock
  }

  if count <= 0 { return self }
  before = try @after(count - 1)
  if before.mode is not :running { return none }
  context = before.tasks[before.current].context
  before.moved_to(try cpu.stepped(before.code, context, before.memory), 1)
}

// Whether this is `earlier` after some instructions, and then the checkpoint's event, if any.
pub spec fn Kernel.comes_from(self, earlier: Kernel, checkpoint: Checkpoint?) -> Bool {
  if @instructions < earlier.instructions { return false }
  ran = earlier.after(@instructions - earlier.instructions) else return false
  if checkpoint is some(made) {
    ran.applied(made.event) is some(outcome) and identical(outcome, (self, made))
  } else {
    identical(ran, self)
  }
}

// The kernel once its current task has come to `state`, by `count` instructions.
spec fn Kernel.moved_to(self, state: cpu.State, count: Int) -> Kernel? {
  instructions = try Size.of(@instructions + count)
  task = Task { ..@tasks[@current], context: state.context }
  tasks = @tasks.with_item_at(@current, task)
  moved = Kernel { ..self, tasks, memory: state.memory, instructions }
  if state.trap is some(trap) { moved.handled(trap) } else { moved }
}
