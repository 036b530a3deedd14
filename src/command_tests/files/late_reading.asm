# Reads the clock once, after 111 instructions.
.task 0
set r2, 55
sub r2, r2, 1
bne r2, r0, 1
clock r1
halt
