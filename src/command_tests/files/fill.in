780 101
1500 3
