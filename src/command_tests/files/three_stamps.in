100 1
1500 2
3000 3
