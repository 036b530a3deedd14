# Four tasks each fault in their own way, and the fifth sends an output.
.task a
.task b
.task c
.task d
.task e
a: load r1, 65536
b: rem r1, r1, 0
c: shl r1, r1, 64
d: jump 99
e: send 5
halt
