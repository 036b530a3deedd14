# Answers each input with the time, which it also keeps in memory.
.task go
go: recv r1
clock r2
store r2, 0
send r2
jump go
