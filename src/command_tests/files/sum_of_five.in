100 5
750 6
1030 7
2010 9
3020 11
