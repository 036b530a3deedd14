36000000000 0
