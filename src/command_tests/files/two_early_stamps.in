100 1
400 2
