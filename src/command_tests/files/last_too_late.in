0 6
100000000001 7
