100 1
1500 2
3099 3
3100 4
3101 5
