# Fills as many words as each input says, and then sends the time.
.task go
go: recv r1
set r2, r1
fill: store r2, r2
sub r2, r2, 1
bne r2, r0, fill
clock r3
send r3
jump go
