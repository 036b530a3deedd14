# Takes 6 instructions if its clock starts at 0, and spins forever if that starts at 100 years.
.task 0
recv r1
clock r1
shr r1, r1, 50
bne r1, r0, 3
halt
