1799280000000000 7
