fn length(elapsed: Duration) -> Int { between(Moment.epoch(), Moment.epoch() + elapsed) }

expect length(0s) == 1 and length(60s) == 1 and length(60_001ms) == 2 and length(24h) == 1_440
expect between(Moment.epoch() + 1h, Moment.epoch()) == 1  // The clock was set back.

expect divide(10, 3) == [4, 3, 3]
expect divide(12, 4) == [3, 3, 3, 3]
expect divide(2, 6) == [1, 1, 0, 0, 0, 0]
expect divide(7, 1) == [7]
expect divide(0, 2) == [0, 0]

expect divide_as_listed(5, 3, lead_rank: 0) == [2, 2, 1]
expect divide_as_listed(4, 3, lead_rank: 1) == [1, 2, 1]
expect divide_as_listed(5, 3, lead_rank: 1) == [2, 2, 1]
expect divide_as_listed(5, 3, lead_rank: 2) == [1, 2, 2]
