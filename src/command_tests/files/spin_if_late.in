1000 1050
