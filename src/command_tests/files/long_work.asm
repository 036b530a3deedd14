# Sends its only output, and then works for 10,000 instructions.
.task go
go: send 5
set r1, 5000
work: sub r1, r1, 1
bne r1, r0, work
halt
