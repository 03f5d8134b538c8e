# rider_grid

A spatial grid in which threads move riders, search for the nearest and claim them.
