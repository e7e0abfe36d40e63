import ./helpers { plan }

expect exact_risk(plan(5, 1, "3", "5%")).ends_with(": 6/120\n")
