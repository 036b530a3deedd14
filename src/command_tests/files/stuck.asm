# Task 0 faults, and task 1 never ends.
.task 0
.task 1
load r1, -1
jump 1
