# Sends one output, and halts.
.task 0
send 5
halt
