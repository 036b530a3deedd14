3000000 1
