100 1
1500 2
