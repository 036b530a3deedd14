# Reviews

## 2027-01-08, of 49c3266
No run broke the three rules of SPEC.md. Two smaller bugs are below.

**Tried**
- 12,000 random runs, with up to 16 tasks and nine crashes, spares, tied inputs, no latency, and the
  least and greatest speeds, lags, seeds and clocks. A separate script checked the replies, their
  numbers and stamps, the log's size, the lag and the copies' times, and that the clocks change
  nothing for a program that doesn't read them. 479 sweeps matched their runs, made one by one.
- A million bank requests with nine crashes, against a plain ledger (8 s), 300,000 requests at 0us,
  and a program of a million lines.
- Odd times and operands, byte-order marks, CR LF, a file cut short, links, pipes, a report fed back
  as input, and a full disk.

### Bugs
**1. A service that had finished is called lost.** Save this as done.asm.

    .task go
    go: send 5
    set r1, 5000
    work: sub r1, r1, 1
    bne r1, r0, work
    halt

Then run `shadow run done.asm --crash-at 210us --crash-at 433us`. The only output is accepted at
171us, and the primary shuts down at 200us. The first crash loses the shutdown record, and the
standby takes charge at 432us.
- Right answer: exit code 0, with the service not lost. TICKET.md and NOTES.md both say "A service
  whose primary shut down, with all its output accepted, isn't lost when the standby crashes".
- The program prints "the service was lost: no standby was ready" and "task 0 was stopped before it
  had finished", and exits with 3. With the second crash a microsecond earlier, it prints "the
  service had done all its work" and exits with 0. `shadow sweep done.asm --crash-at 210us` says that
  the service was lost in 142 of its 364 runs, where the rule gives none.

The ticket took that rule to be how the program already behaved, so the owner hasn't seen this case.

**2. The audit keeps far more for each record than README.md says.** Save this as fill.asm.

    .task go
    go: set r1, 65536
    fill: sub r1, r1, 1
    store r1, r1
    bne r1, r0, fill
    send r1
    jump go

Then run `shadow run fill.asm --stop-at 2s --standby-speed 5 --max-lag 100000000`.
- Right answer: at most about 65 MB, or else a truer figure in README.md. It says "up to 2.5 KB for
  each record that's yet to be replayed". This run logs 20,346 in all, and takes 13 MB with the
  default `--max-lag`.
- The program takes 470 MB.

### For the owner to decide
README.md or NOTES.md allows each of these, but they could hurt a user.

1. **Should time stand still after a takeover by a machine whose clock is behind?** This is the open
   question in NOTES.md. Giving `--primary-clock 1s` alone is enough to meet it.
   - A task that reads the clock until 1ms has passed answers at 1,001,056us with `--crash-at 500us`,
     where equal clocks give 1,056us. Its sweep takes 2 s with equal clocks, and was stopped after
     100 s here. With `--primary-clock 1h`, one run was stopped after a minute. Neither printed
     anything, and no limit refuses them.
   - A task that divides by the time since its last reading faults. With inputs at 100us, 1,500us
     and 3,000us, and `--crash-at 580us`, it answers only the first.
2. **Should a sweep count the runs in which a task faulted?** The sweep of that last program says
   "every run kept the rules", and nothing of the crashes after which its only task died. With no
   crash it answers all three inputs.
3. **Should End count the inputs that no task read?** If three arrive while the only task works on
   the first, and it then halts, the report says "3 of 3 inputs delivered" and nothing more.

## 2027-01-08, a second review, of 625c99b
No new bug. The code is the same as in the review above, so its bugs and questions still stand.

**Tried**
- 6,000 random programs, drawn from every instruction, in about 32,000 runs. A separate interpreter
  replayed each program's `--show-log`, and got the same outputs, turns, faults and unfinished tasks.
  It got the same outputs across takeovers too, in 4,203 runs with `--spare-after 1us`.
- Crashes at a record, at `--stop-at`, at a takeover, at a copy, at its arrival and a microsecond
  later. None changed an earlier record or output, or lost the service with a spare ready. With no
  crash, each output arrived within three message delays and a microsecond.
- The same runs, and 1,500 sweeps, against builds from before the clocks, the spares and the limits.
  They print the same bytes wherever the tickets say that they must.
- Sweeps with 403 seeds, which each lost records in some runs and not in others. A million heartbeats
  in flight at a crash, delays of 100 years, and 17 million outputs.
- Times with fractions and odd units, repeated options, names that look like registers or
  instructions, Unicode spaces, and files in Latin-1 or UTF-16, or with a lone CR ending each line.

### For the owner to decide
No rule forbids these, but they could hurt a user. The worst are first.

1. **Should a sweep say when a takeover leaves the tasks stuck?** These two tasks take two locks in
   opposite orders, which is a mistake that a takeover can expose. Save this as locks.asm.

       .task a
       .task b
       a: set r1, 1
       jump go
       b: set r2, 1
       go: set r3, 1
       first: swap r3, r1
       bne r3, r0, first
       set r4, 300
       work: sub r4, r4, 1
       bne r4, r0, work
       set r3, 1
       second: swap r3, r2
       bne r3, r0, second
       send r1
       store r0, r2
       store r0, r1
       halt

   `shadow run locks.asm` sends both outputs and ends at 388us, so it seems to need no `--stop-at`.
   `shadow sweep locks.asm` printed nothing, and was stopped after a minute. With `--stop-at 10ms` it
   says "every run kept the rules", though 27 of its 389 runs never send anything. A count of faults,
   as in the first review's question 2, would miss these runs.
2. **Should a lost service's report say how far the service really got?** Run the bank with
   `--input examples/bank.in --standby-speed 1 --crash-at 1000us --crash-at 1001us`. Seven replies are
   accepted, but End says "3 of 11 inputs delivered", since it describes the standby, as README.md
   says. Someone who went on from the fourth request would send three paid transfers again.
3. **Should requests ever be dropped without a warning?** A sweep doesn't say how many it read, so in
   both of these cases it says "every run kept the rules" of a trace that it never tried.
   - A file whose lines end in a lone CR, and which starts with a comment, is read as one comment.
     `printf '# requests\r100 120600\r200 0\r'` makes one, and `run` says "0 of 0 inputs delivered".
   - With `--input a.in --input b.in`, a.in is ignored, though a repeated `--crash-at` adds a crash.
4. **Should Lag count the output that a crash found held?** Run one task of `send 5` and `halt` with
   `--heartbeat 1s --crash-at 100us`. Its output is logged at 0us and accepted at 2,000,192us, and the
   report says "output held for its ack: none to measure". So the longest waits can be left out.
5. **Should outputs have a limit, or README.md give their cost in memory?** One task of `go: send 1`
   and `jump go` takes 2 GB with `--stop-at 1s`. If `--stop-at` is forgotten, it doesn't just run on:
   it had taken 1.6 GB when it was stopped after 10 s.
6. **Should a long sweep say how long it will take?** README.md warns of work that's near a limit. A
   tenth of a second of bank requests, one every 40us, has only a tenth of the crash times allowed.
   Its sweep printed nothing, and was stopped after two minutes. With `--step 200us` it takes 8 s, so
   the whole would take about 27 minutes.
