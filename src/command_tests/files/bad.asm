.task 0
fly r1
