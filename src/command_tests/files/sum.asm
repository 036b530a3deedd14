# Sends the total of its inputs so far, which it keeps in memory.
.task go
go: recv r1
load r2, 0
add r2, r2, r1
store r2, 0
send r2
jump go
