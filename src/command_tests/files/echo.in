0 7
100 8
