# Takes 5 instructions if its clock starts at 0. If that starts at 1s, it loops as often as its
# input says.
.task go
go: recv r1
clock r2
shr r2, r2, 19
beq r2, r0, end
set r3, 0
work: sub r1, r1, 1
bne r1, r0, work
end: halt
