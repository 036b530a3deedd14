2000000 7
