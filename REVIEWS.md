# Reviews

## 2027-01-08, of 49c3266
No run broke the three rules of SPEC.md. Two smaller bugs are below.

**Tried**
- 12,000 random runs, with up to 16 tasks and nine crashes, spares, tied inputs, no latency, and the
  least and greatest speeds, lags, seeds and clocks. A separate script checked the replies, their
  numbers and stamps, the log's size, the lag and the copies' times, and that the clocks change
  nothing for a program that doesn't read them. 479 sweeps matched their runs, made one by one.
- A million bank requests with nine crashes, against a plain ledger (8 s), 300,000 requests at 0us,
  and a program of a million lines.
- Odd times and operands, byte-order marks, CR LF, a file cut short, links, pipes, a report fed back
  as input, and a full disk.

### Bugs
**1. A service that had finished is called lost.** Save this as done.asm.

    .task go
    go: send 5
    set r1, 5000
    work: sub r1, r1, 1
    bne r1, r0, work
    halt

Then run `shadow run done.asm --crash-at 210us --crash-at 433us`. The only output is accepted at
171us, and the primary shuts down at 200us. The first crash loses the shutdown record, and the
standby takes charge at 432us.
- Right answer: exit code 0, with the service not lost. TICKET.md and NOTES.md both say "A service
  whose primary shut down, with all its output accepted, isn't lost when the standby crashes".
- The program prints "the service was lost: no standby was ready" and "task 0 was stopped before it
  had finished", and exits with 3. With the second crash a microsecond earlier, it prints "the
  service had done all its work" and exits with 0. `shadow sweep done.asm --crash-at 210us` says that
  the service was lost in 142 of its 364 runs, where the rule gives none.

The ticket took that rule to be how the program already behaved, so the owner hasn't seen this case.

**2. The audit keeps far more for each record than README.md says.** Save this as fill.asm.

    .task go
    go: set r1, 65536
    fill: sub r1, r1, 1
    store r1, r1
    bne r1, r0, fill
    send r1
    jump go

Then run `shadow run fill.asm --stop-at 2s --standby-speed 5 --max-lag 100000000`.
- Right answer: at most about 65 MB, or else a truer figure in README.md. It says "up to 2.5 KB for
  each record that's yet to be replayed". This run logs 20,346 in all, and takes 13 MB with the
  default `--max-lag`.
- The program takes 470 MB.

### For the owner to decide
README.md or NOTES.md allows each of these, but they could hurt a user.

1. **Should time stand still after a takeover by a machine whose clock is behind?** This is the open
   question in NOTES.md. Giving `--primary-clock 1s` alone is enough to meet it.
   - A task that reads the clock until 1ms has passed answers at 1,001,056us with `--crash-at 500us`,
     where equal clocks give 1,056us. Its sweep takes 2 s with equal clocks, and was stopped after
     100 s here. With `--primary-clock 1h`, one run was stopped after a minute. Neither printed
     anything, and no limit refuses them.
   - A task that divides by the time since its last reading faults. With inputs at 100us, 1,500us
     and 3,000us, and `--crash-at 580us`, it answers only the first.
2. **Should a sweep count the runs in which a task faulted?** The sweep of that last program says
   "every run kept the rules", and nothing of the crashes after which its only task died. With no
   crash it answers all three inputs.
3. **Should End count the inputs that no task read?** If three arrive while the only task works on
   the first, and it then halts, the report says "3 of 3 inputs delivered" and nothing more.
