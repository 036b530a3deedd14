# Reads the clock 30 times.
.task 0
set r2, 30
clock r1
sub r2, r2, 1
bne r2, r0, 1
halt
