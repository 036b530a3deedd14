# Shadow Kernel Replay

`shadow` is for a team, such as a bank's core systems team, that wants a standby machine which can
continue a multithreaded service at any moment. It lets you try that design before you build it. You
write the service as small tasks in an assembly language, and `shadow` runs them on two simulated
machines. It crashes one when you ask, and reports what the clients got, how large the log was and
how far the standby lagged.

## How it works
The **primary** is the machine that runs the tasks. It keeps a **log**, with a **record** of each
event that the other machine couldn't work out for itself: an input from a client, a reading of the
clock, a **dispatch** that gives the idle processor to a task, or a **preemption** in which the
timer takes it from one task for another. Each record has the exact instruction count of its event,
and takes about three bytes. A record's number, counting from 1, is its **log position**.

The **standby** replays the log at the same instruction counts, so it goes through the same states,
though its speed is different. It answers the records with an acknowledgment, or **ack**. The
primary waits when it's `--max-lag` instructions ahead, which limits how far the standby has to
catch up.

The tasks' outputs are numbered, and go to the **receiver**, which stands for the clients. Each
output has a record too, and the primary holds the output until the ack for that record arrives. An
output is **unconfirmed** until the standby learns that the receiver has it.

A primary that has nothing to log sends an empty message, called a **heartbeat**, so a long silence
means that it has crashed. A crash loses a random part of what the machine was sending, even half a
record. In the **takeover** that follows, the standby finishes the log, sends the unconfirmed
outputs, and then runs the tasks by its own timer. The receiver drops any repeats by their numbers.

## Running a service through a crash
examples/bank.asm is a bank with three tellers and ten accounts, which open with 1,000 each.
examples/bank.in has eleven requests for it, each with the time that it arrives.
- The request 120600 means "from account 1, to account 2, move 0600". The reply is the same number
  if that was paid, and its negative if it was refused for lack of money.
- The request 0 asks for the sum of all the accounts, which should always be 10000.

These commands, from the project's top folder, build the program and crash the bank's primary after
883 microseconds.

    stet build -o tmp/shadow
    tmp/shadow run examples/bank.asm --input examples/bank.in --crash-at 883us

```
Output
  number     accepted  from     task  value
       1        295us  primary     1  120600
       2        343us  primary     1  -130700
       3        357us  primary     2  -140800
       4        609us  primary     3  250300
       5        676us  primary     1  10000
       6        894us  primary     2  561200
       7      1,140us  standby     2  670050
       8      1,177us  standby     2  980999
       9      1,203us  standby     3  -910002
      10      1,291us  standby     1  -342000
      11      1,351us  standby     2  10000

Log
  99 bytes in 32 records, for 8,670 instructions
  2 preemptions, 9 dispatches, 7 inputs, 4 clock readings, 7 outputs, 3 markers

Lag
  the standby was at most 3,580 instructions behind
  from logging to replay: mean 77us, longest 111us
  output held for its ack: mean 122us, longest 132us

Takeover
  the primary crashed at 883us, at log position 32 and instruction 8,670
  the standby noticed at 1,075us
  it took charge at 1,075us, at log position 31 and instruction 8,664
  1 record lost, 2 unconfirmed outputs sent from the log

End
  at 1,409us, after 13,608 instructions, with 11 of 11 inputs delivered

Checks
  memory and registers were identical at 31 log positions
  no output left the primary before the standby had its record
  11 outputs accepted, each once and with no gaps, and 1 repeat dropped
```

- **Output** has one reply for each request, though the standby sent the last five. Account 1 paid
  600, and so it couldn't pay 700 or 800. The accounts still add up to 10000 after the crash.
- **Log** counts the primary's records. A **marker** is a record that only says how far the primary
  has run, or that it has shut down.
- **Lag** says how far the standby trailed, and how long outputs waited for their acks. It leaves
  out an output that a crash found held, so the longest waits may be missing.
- **Takeover** follows each crash. Here the standby sent two unconfirmed outputs, and the receiver
  already had one of them.
- **End** says how far the service got, and names any task that faulted or was left unfinished.
- **Checks** lists the main rules that were checked during the run.

The first command below lists every record in the log of a data race. The second lists the speeds,
clocks and delays that you can set.

    tmp/shadow run examples/race.asm --crash-at 500us --standby-speed 10 --show-log
    tmp/shadow run --help

The same `--seed` gives the same run. A program that never ends needs `--stop-at`. The exit code is
0 if the rules held, 1 if one broke, 2 for a bad file or option or for work that's over a limit, 3 if
a run's crash lost the service, and 101 if the report couldn't be written.

## Spares and more crashes
After a takeover, the standby can bring in a fresh standby of its own, called a **spare**, so that
the service survives the next crash too. This run has two crashes, and part of its report follows.

    tmp/shadow run examples/bank.asm --input examples/bank.in --spare-after 50us \
      --crash-at 300us --crash-at 883us

```
Takeover
  the primary crashed at 300us, at log position 16 and instruction 3,720
  the standby noticed at 597us
  it took charge at 597us, at log position 16 and instruction 3,720
  0 records lost, 3 unconfirmed outputs sent from the log
  spare-1 had its copy of 11 words at 717us, after 417us with no standby
  the standby crashed at 883us, at log position 34 and instruction 8,670
  spare-1 noticed at 1,100us
  it took charge at 1,100us, at log position 33 and instruction 8,664
  1 record lost, 4 unconfirmed outputs sent from the log
  spare-2 had its copy of 14 words at 1,206us, after 323us with no standby
```

`--spare-after` says how long after each takeover the machine in charge copies its state to a spare,
unless the service has shut down. Until then its output leaves at once. From then on it acts as the
primary did, though still at `--standby-speed`, and all that this page says of the primary and the
standby goes for the new pair. The copy has the kernel and the unconfirmed outputs, and the log
queues behind it. It takes a message's delay, and 1us for each 100 nonzero words of memory, rounded
up. Log, Lag and Checks cover all the pairs together.

`run` takes up to nine `--crash-at`, each later than the last. They hit the primary, the standby,
spare-1 and so on. A spare is ready from the microsecond after its copy arrives. A crash with no
successor ready loses the service. End's instructions, inputs and tasks are then those of the
machine that was last in charge.

Such a crash is no loss if some machine shut down while in charge, the receiver has by then accepted
exactly that machine's outputs, and no successor has made any other. That holds after takeovers and
copies too. The report then says "none was needed", and End describes the latest such machine.

## Sweeps
A **sweep** tries a crash at every moment. It first makes a **baseline** run, which has only the
crashes that you give it, if any. It then makes one more run for each multiple of `--step`, which is
1us by default, up to the baseline's end, and adds a crash at that time.

    tmp/shadow sweep examples/bank.asm --input examples/bank.in

```
Sweep
  1,634 runs, with a crash from 0us to 1,633us
  1,603 takeovers, at most 338us after the crash
  log records were lost in 492 runs
  the receiver dropped repeats in 967 runs
  every run kept the rules
```

The seed and the crash time together decide what a crash loses, so each of a sweep's crashes draws
its own loss. To repeat one of its runs, give `run` the same settings and seed, and that `--crash-at`.

`sweep` takes up to eight `--crash-at`, and adds its own crash only at times after the last. Its
counts describe only that crash, and include the runs that lost the service, which break no rule.
It refuses given crashes that lose the service, or that leave no time to try.

"Every run kept the rules" means only that each passed the checks under "Checked in every run",
below. A crash can harm the tasks, and leave requests unanswered, without breaking a rule. So a
sweep also prints lines like these, if it has any runs to count:

```
  a task faulted in 2,902 runs, first with a crash at 101us
  a task was left unfinished in 1 run, first with a crash at 0us
```

A run counts once for a line if its End says that of a task, and the baseline's doesn't say it of
the same task. Any two faults count as alike, and a run that loses the service doesn't count. The
exit code is still 0.

**A sweep's time grows as the square of the run's length,** even far below the limits, since a run
that's twice as long also has twice as many crash times. A larger `--step` cuts the time in
proportion. A sweep is refused if it has more than 1,000,000 crash times, and it then gives the
least `--step` that's allowed. That limit is tried after the two under "Limits and costs".

A crash can also make a program run forever. So without `--stop-at`, a sweep gives up on the first
run whose instructions, counted as in End, go over ten times the baseline's, plus 10,000,000. It
prints no report, names that crash's time, and exits with 2. The count leaves out instructions that
a crash undid, and the limit applies even to a run that loses the service. `run` has no such limit,
and neither does the baseline.

## Clocks
`--primary-clock` and `--standby-clock` say what each machine's clock shows at boot, from 0s, the
default, to 100 years. `run` and `sweep` take either or both, and a spare's clock is the same as the
standby's. The `clock` instruction reads the clock of the machine in charge. With
`--primary-clock 1s`, a task reads 1000100 at 100us. A record holds the difference from the reading
before, or from 0, so the log lists that as `clock +1,000,100us`. All other times, in the input
file, the options, the limits and the report, count from boot.

The tasks' time never goes backward. If a machine takes over with a clock that's behind the last
reading, they get that reading again until its clock catches up. Until then their stamps are equal,
and a task that waits for time to pass keeps waiting, so it may need `--stop-at`.

## Limits and costs
Every heartbeat is simulated, however quiet the run. So `run` and `sweep` refuse work that's over
one of these limits, which are tried in order. Work that's exactly at a limit is allowed.
1. The last input's time, or `--stop-at` if that's earlier, is at most 1,000,000,000 times
   `--heartbeat`. Times count from boot, so subtract the start from a trace that counts from 1970.
2. `--latency` plus `--jitter` is at most 1,000,000 times `--heartbeat`.

These limits and a sweep's are separate, so work that's within each can still take minutes, or in
effect never finish. Raise `--heartbeat` for long delays or quiet spells.

A million bank requests, which is 1.2 billion instructions on each machine, took about 8 seconds
and 140 MB. Every output is kept in memory, and 3.5 million of them took 410 MB. For each record
that's yet to be replayed, the audit that checks the run keeps up to 2.5 KB, and 16 bytes for each
word that was written since the record before. Only `--max-lag` limits that.

## Writing tasks
Up to 16 tasks share 65,536 words of memory. Each has the registers r0 to r15, and r0 is always 0.
Words are signed, have 64 bits and start at 0. Below, `a` and `b` are registers, and `x` is a
register, a constant or a register plus a constant, as in `r2`, `-5` or `r2+balances`. A constant is
a name or a signed 32-bit decimal number. `#` starts a comment.

| Line | Meaning |
|-|-|
| `name:` | Names the next instruction. They're numbered from 0 |
| `.const name, 5` | Names a number |
| `.task name` | Starts a task there |
| `set a, x` | a = x |
| `add a, b, x`, `sub`, `mul`, `and`, `or`, `xor` | a = b + x and so on, wrapping on overflow |
| `div a, b, x`, `rem` | Divides, rounding toward 0 |
| `shl a, b, x`, `shr` | Shifts by 0 to 63 bits. `shr` keeps the sign |
| `load a, x`, `store`, `swap` | Reads, writes or atomically exchanges the word at address x |
| `jump x`, `call a, x` | Goes to x. `call` leaves the place to return to in a |
| `beq a, b, x`, `bne`, `blt`, `bge` | Goes to x if a = b, a ≠ b, a < b or a ≥ b |
| `clock a` | a = the clock of the machine in charge, in microseconds, or the last reading if that's later |
| `recv a` | Waits for the next input |
| `send x` | Outputs x |
| `yield`, `halt` | Gives up this turn, or ends the task |

Each line of an input file has a time in microseconds since boot and a word, in order of time.
In both kinds of file, a line ends in LF, CR LF or a lone CR. A second `--input` is refused.

## What's proved, checked and tested
### Proved
These are proved of the code that runs, for every program, input file, setting and list of crashes.
A machine's kernel is its tasks, their registers and memory, and the inputs that they've yet to read.
- **The machines agree.** The same events at the same instruction counts give the same memory and
  registers, however the instructions are split among microseconds. Until it takes over, the standby
  applies just the primary's events, in order and at their counts, even if a crash cuts a record.
  A spare starts with just the kernel of the machine that made its copy.
- **Output is held.** An output leaves the primary only once the standby has the records that cause
  it, and the standby never drops or rewrites a record. Between a takeover and the next copy there's
  no standby, so nothing is held.
- **Each output is accepted once, with no gaps.** The standby keeps each until the receiver has it.
  No machine sends a gap, or a second version of an output, even if the service is lost. If a run
  ends and the service isn't lost, then it has shut down, and the receiver has all of its outputs
  and no others. Lost or not, the machine that End describes had made every accepted output.
- **Only a crash with no successor ready loses the service.** That's never the first crash, nor one
  that comes after its machine's copy has arrived. Such a crash is called a loss just if no machine
  had done all the work, by the rule above. Otherwise End describes the latest that had.
- **Inputs are delivered in order, with none skipped or repeated,** across takeovers too. They wait
  in a queue, and each `recv` takes the oldest. Before `--stop-at`, the scheduler shuts down only when
  no task is ready or has an input to wait for. If every task halts or faults, the remaining inputs
  are never read, even those that were delivered.
- **The standby never gives up on a live primary.**
- **A task reads the clock of the machine in charge,** or the last reading if that's later. The
  clock is the time since boot, plus `--primary-clock` until the first crash, or `--standby-clock`
  from then on. The tasks' time never goes backward, even across a takeover or a copy. If a crash
  loses a reading's record, it's as if that reading was never taken, and no output has shown it.
- Each task starts at its entry, with its registers and memory at 0. An output has the word that the
  kernel was given to send, and names the task that sent it.
- A crash doesn't change when the primary's surviving messages are due, even one that it cuts short.
- A run is refused for its size just when it's over one of the two limits above, and before any of
  it is simulated. A sweep never tries more than 1,000,000 crashes. When it refuses a span of time as
  too long, the `--step` that it advises is the least that's allowed for that span.
- A run that's given a limit on instructions never ends over it, and one with none is never given up.
- A run that fails one of the checks below exits with 1, even in a sweep.
- No byte code can crash the interpreter, make it overrun its count of instructions, or change a
  word of memory without listing it for the comparison below.

The claims on a whole run are in src/simulation.stet, and src/history.stet defines their words.

### Where the proofs stop
- They say that nothing wrong happens, and not that a run gets to its end. One that stalled, panicked
  or refused a good record would satisfy them, so that's left to the checks and the tests.
- They show that both machines do the same with an instruction, and not that it's the right thing.
  That leaves out which word a `send` gives the kernel, and which register a `recv` or `clock` fills.
- They're about the simulated links, which keep their order, never exceed the latency and the jitter,
  and lose only what a machine was sending when it crashed.
- They take it that clients send an input again if a crash lost its record.
- Where they replay a log, they assume that the code for each instruction and event returns. That's
  `step`, `Kernel.handle` and `Kernel.apply`.
- They start once the files and options have been read, and end before the report is written.

### Checked in every run
An audit that doesn't rely on the proofs checks these as the run goes. A failure exits with 1.
- A spare's kernel is the same as the one that it was copied from.
- The standby can apply each record, and at every log position, both machines have identical task
  memory and registers. Memory is compared by the words written since the position before, and not
  by a hash.
- No output leaves the primary before the standby has its record, and all those before it.
- No machine sends the receiver a gap, or a second version of an output, and a run ends with every
  output accepted, unless the service is lost.
- The standby delivers the inputs once each and in the file's order, across takeovers too.
- Before `--stop-at`, the service shuts down only when no task has work left.
- The standby never gives up on a live primary.

### Only tested
Tests cover these, and no proof does.
- Each takeover finishes, and the service then answers every input.
- A held output leaves as soon as the standby's ack arrives.
- A copy is made when it's due and takes as long as it should, and no crash after the first is left
  out.
- Each instruction does what a plain interpreter does, and the bank replies as a plain ledger does.
- Turns have the right order and length, and the speeds, the limit on lag and the links' delays are
  as they were set.
- The clocks change nothing for a program that never reads them.
- A crash does lose records and outputs, and the audit catches each kind of broken rule.
- Crashes a microsecond apart draw their losses independently, and `run --crash-at` repeats a
  sweep's run.
- A sweep sets its limit on instructions as above, stops a run that would never end, and gives up on
  none that's within the limit.
- A sweep tries the right times, and its counts agree with its runs, including those of harm to tasks.
- Programs and input files are read correctly, however their lines end.
- The report and the exit code of a lost service are right, and so are the refusals' order, words
  and exit code.
