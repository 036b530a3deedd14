10000000 1
