# The first load came in two compartments, and the second note says 1,000 L too much.
2026-12-02 19:01,20000.5
2026-12-02 19:01,13999.5
2026-12-04 15:46,37000
2026-12-06 13:24,33000
2026-12-08 09:01,35000
2026-12-10 08:41,31000
2026-12-12 05:21,35000
2026-12-13 23:54,36000
2026-12-15 23:34,35000
2026-12-17 21:25,37000
2026-12-19 21:05,31000
2026-12-21 14:16,34000
2026-12-23 12:28,36000
2026-12-25 10:52,35000
2026-12-27 08:59,31000
2026-12-29 05:36,31000
2026-12-30 19:13,34000
