expect clock(0) == "06:00"
expect clock(12) == "18:00"
expect wind_name(Wind { east: 1, south: -2 }) == "1 east, 2 north"
expect wind_name(Wind { east: -2, south: 0 }) == "2 west"
expect wind_name(Wind { east: 0, south: 1 }) == "1 south"
expect wind_name(grid.calm) == "calm"
