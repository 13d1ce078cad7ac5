expect tick_at(15, 5) == 1950
