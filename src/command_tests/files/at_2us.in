2 7