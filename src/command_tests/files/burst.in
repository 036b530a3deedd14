0 1
20 2
33 3
50 4
