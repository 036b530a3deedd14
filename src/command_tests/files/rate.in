100 1000000
1500 1000000
3000 1000000
