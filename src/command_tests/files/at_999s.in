999000000 7
