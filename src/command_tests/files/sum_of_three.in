100 5
1130 7
1730 9
