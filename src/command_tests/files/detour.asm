# Loops as often as its second input says, but only if the clock jumped by a second between its two
# inputs, as it can in a takeover.
.task go
go: recv r1
clock r2
recv r1
clock r3
sub r3, r3, r2
set r4, 1000000
blt r3, r4, end
work: sub r1, r1, 1
bne r1, r0, work
end: halt
