50 9
600 9
1000 9
