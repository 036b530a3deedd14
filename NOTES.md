# Notes

## Open questions
None.

## Rules that must always hold
From a copy on, "the primary" is the machine that made it, and "the standby" is its spare.

1. At every matching log position, both machines have identical task memory and registers.
2. No output leaves the primary until the standby has acknowledged the events that caused it.
3. The receiver accepts each output number once, with no gaps, and no machine contradicts an output
   that it has accepted. That holds across a takeover, and even if the service is lost.
4. Whenever the primary crashes with its standby ready, the service goes on, with no input lost or
   delivered twice. The first standby is ready at boot, and a spare from the microsecond after its
   copy arrives.
5. The standby never gives up on a live primary.
6. The clock that tasks read never goes backward, even across a takeover.
7. A program that never reads the clock gets the same report however the clocks are set.
8. Nothing that happens before a crash depends on when it comes, or on whether one does.
9. `run`, with a sweep's settings, seed and crashes, and one more `--crash-at` of up to 100 years,
   repeats exactly that sweep's run for that time, and the sweep's counts agree with those runs.
10. End never describes a machine that hadn't yet made every accepted output.
11. A file gives the same answer whether its lines end in LF, CR LF or CR.

## Other rules
### Tasks
- Tasks take turns in a fixed circle. A time slice is random, and at most twice `--quantum`, unless
  a wait for the standby stretches it.
- Every attempt at an instruction counts as one, including a fault and a `recv` that has to wait.
- A bad address, jump, shift or division stops only its task. The report names it, and the exit code
  is still 0, since both machines agree on it.
- At most one input is delivered each microsecond.
- The service shuts down when no task can run, and none is waiting for an input that's still to come.
- `--stop-at` takes effect when the machine in charge can next run, so a takeover or a wait for the
  standby delays it. The report names each task that it left ready, or with an input still to read.

### Crashes and copies
- A crash comes first in its microsecond. Whether it loses the service is settled then, so an output
  that's still on its way counts as not accepted, even if it survives.
- The standby takes over after a silence of the latency, the jitter and two heartbeats.
- The standby may order the work that no output has yet revealed differently than the primary did.
- A copy counts as a message, so the first heartbeat is due `--heartbeat` after it. The first record
  counts its instructions from the copy, and so does the lag, even while the copy is on its way.
- In deciding whether a service had finished, a successor's output is the same as an earlier
  machine's if it has the same number, task and value. Any other counts against it, even one that
  never left. A shutdown by `--stop-at` counts like any other.
- After a crash with no successor ready, only outputs arrive. A copy doesn't, and a later crash hits
  nothing, so the report leaves out one that's due before the run ends.

### A run's report
- It says when a machine noticed a crash only if that machine went on to take charge.
- The log's size counts the records' bytes, including those lost in a crash, and not copies,
  heartbeats, acks or receipts.
- `--show-log` marks each record that was never replayed. Positions after a takeover go on from the
  last that was, so one can be listed twice. A repeated reading is listed as `clock +0us`.

### Sweeps
- A sweep counts lost records only where the added crash led to a takeover, and repeats only of an
  output that the machine which then took charge sent.
- A sweep without `--crash-at` prints no line on lost services.

### Options and files
- If an option other than `--input` or `--crash-at` is repeated, its last value counts.
- A bad option, program or input file is reported before any of the limits is tried.
- A time in an option or an input file is at most 100 years. A run that lasts over 2^56 simulated
  microseconds ends with exit code 2. That counts from boot, so a reading can be 100 years more.
