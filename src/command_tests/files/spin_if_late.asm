# Spins forever if its clock has reached the time that its input gives.
.task go
go: recv r1
clock r2
spin: bge r2, r1, spin
halt
