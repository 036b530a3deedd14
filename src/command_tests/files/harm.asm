# If the clock starts at 1s, an input makes task 0 fault, or task 1 spin. Task 2 always faults.
.task a
.task b
.task c
a: recv r1
clock r2
shr r2, r2, 19
beq r2, r0, a
load r1, -1
b: recv r1
clock r2
shr r2, r2, 19
spin: bne r2, r0, spin
send r1
jump b
c: div r1, r1, 0
