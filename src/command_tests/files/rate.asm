# Divides each input by the time since its last reading, which is 0 while a clock catches up.
.task go
go: recv r1
clock r2
sub r3, r2, r4
set r4, r2
div r5, r1, r3
send r5
jump go
