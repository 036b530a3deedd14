# Notes

## Open questions
- The three limits are separate, so work that's within each can still in effect never finish. A sweep
  may make a million runs of a billion heartbeats each, and a program that never ends still needs
  `--stop-at`. Should the total be limited too?
- With delays of decades, a sweep can crash later than the 100 years that `--crash-at` accepts, so
  rule 9's `run` is refused. Should `--crash-at` accept more?

## Rules that must always hold
1. At every matching log position, both machines have identical task memory and registers.
2. No output leaves the primary until the standby has acknowledged the events that caused it.
3. Across a takeover, the receiver accepts each output number once, with no gaps.
4. The standby never contradicts an output that the receiver has already accepted.
5. Whenever the primary crashes, the service goes on, with no input lost or delivered twice.
6. The clock that tasks read never goes backward, even across a takeover.
7. The standby never gives up on a live primary.
8. Nothing that happens before a crash depends on when it comes, or on whether one does.
9. `run --crash-at`, with a sweep's settings and seed, repeats exactly that sweep's run for that time.

## Other rules
- After a takeover there's no standby left, so the survivor sends its output at once.
- Only the primary crashes, at most once. There are no partitions: the links delay messages, but lose
  none until the crash.
- Clients send again an input whose record died with the primary, so the standby goes on from the
  first input that its log lacks.
- Every heartbeat is simulated, however quiet the run. README.md gives the three limits.
- The audit keeps each record until it's replayed, and only `--max-lag` limits that memory.
- A bad option, program or input file is reported before any of the three limits is tried.
- Tasks take turns in a fixed circle. A time slice is random, and at most twice `--quantum`, unless
  a wait for the standby stretches it.
- Every attempt at an instruction counts as one, including a fault and a `recv` that has to wait.
- A bad address, jump, shift or division stops only its task. The report names it, and the exit code
  is still 0, since both machines agree on it.
- The service shuts down when no task can run, and none is waiting for an input that's still to come.
- `--stop-at` takes effect when the machine in charge can next run, so a takeover or a wait for the
  standby delays it. The report names each task that it left ready, or with an input still to read.
- What survives a crash, even part of a frame, arrives just when it would have.
- At most one input is delivered each microsecond, in the file's order.
- Both machines read the same simulated clock.
- The standby takes over after a silence of the latency, the jitter and two heartbeats.
- The standby may order the work that no output has yet revealed differently than the primary did.
- The log's size counts the records' bytes, including those lost in the crash, and not heartbeats,
  acks or receipts. The report's "markers" are the progress and shutdown records.
- A time in an option or an input file is at most 100 years. A run that lasts over 2^56 simulated
  microseconds ends with exit code 2.
