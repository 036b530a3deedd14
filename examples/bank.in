# microseconds, and a request for bank.asm
100   120600   # Account 1 can afford only one of these three.
100   130700
100   140800
400   250300
450   0
700   561200
720   670050
900   980999
950   910002
1200  342000
1250  0
