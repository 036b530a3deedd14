# Task 0 waits for one input, while task 1 takes two instructions to halt.
.task 0
.task 3
recv r1
send r1
halt
set r1, 1
halt
