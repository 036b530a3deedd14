100000000000 7
