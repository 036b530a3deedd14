100 0
1000 5000045
