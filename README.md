# How Much Oil Came Back

An HTTP service on Postgres that follows oily water and waste through a spill cleanup, and reports the recovered oil as a range.
