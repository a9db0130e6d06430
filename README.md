# updown

A Stet package that counts the rank patterns of a few consecutive readings, to measure irregularity
and time asymmetry.
