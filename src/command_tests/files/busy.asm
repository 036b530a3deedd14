# Never ends, and never needs an event.
.task 0
jump 0
