0 5000022
