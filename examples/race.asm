# Three tasks add to one counter with no lock, so a preemption between a load and its store loses
# updates. What they send depends on the exact instruction at which each preemption lands.
.task worker
.task worker
.task worker

.const counter, 0

worker:
    set r3, 3                # rounds left
round:
    set r2, 2000             # additions left
again:
    load r1, counter
    add r1, r1, 1
    store r1, counter
    sub r2, r2, 1
    bne r2, r0, again
    send r1
    sub r3, r3, 1
    bne r3, r0, round
    halt
