# Two tasks take two locks in opposite orders, so some time slices deadlock them.
.task a
.task b
a: set r1, 1
jump go
b: set r2, 1
go: set r3, 1
first: swap r3, r1
bne r3, r0, first
set r4, 300
work: sub r4, r4, 1
bne r4, r0, work
set r3, 1
second: swap r3, r2
bne r3, r0, second
send r1
store r0, r2
store r0, r1
halt
