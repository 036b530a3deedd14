# Sends back each input.
.task 0
recv r1
send r1
jump 0
