# spacing

A Stet package that spaces several rows of timed symbols, so that simultaneous ones line up, longer durations get more room and wide symbols never collide.
