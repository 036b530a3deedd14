100000000001 7
