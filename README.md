# hailtwin

A library for a claims program in C. It grows a field day by day beside an undamaged twin, to
separate the yield lost to hail from the yield lost to dry weather.
