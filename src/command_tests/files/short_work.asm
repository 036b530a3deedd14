# Sends its only output, and then works for 1,000 instructions.
.task 0
send 5
set r1, 500
sub r1, r1, 1
bne r1, r0, 2
halt
