# timetags

A Stet package that turns a photon counter's short records and rollover markers into full timestamps.
