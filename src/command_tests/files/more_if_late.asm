# Sends an output and works. If its clock has reached 300us by then, it sends another and works
# again.
.task go
go: send 5
set r1, 5000
work: sub r1, r1, 1
bne r1, r0, work
clock r2
set r3, 300
blt r2, r3, end
send 6
set r1, 5000
w2: sub r1, r1, 1
bne r1, r0, w2
end: halt
