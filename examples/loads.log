# Oak finishes, and is split. One piece leaves a day too soon as T1, and is recalled.
# The other leaves as T2. Elm never heats up, and is thrown away.

2026-06-01 start Oak
2026-06-01 temp Oak 58
2026-06-02 temp Oak 61
2026-06-02 turn Oak
2026-06-03 temp Oak 64
2026-06-04 temp Oak 62
2026-06-05 temp Oak 65
2026-06-05 turn Oak
2026-06-06 temp Oak 63
2026-06-07 temp Oak 60
2026-06-08 temp Oak 64
2026-06-08 turn Oak
2026-06-09 temp Oak 62
2026-06-10 temp Oak 59
2026-06-11 temp Oak 63
2026-06-11 turn Oak
2026-06-12 temp Oak 61
2026-06-13 temp Oak 58
2026-06-14 temp Oak 60
2026-06-14 turn Oak
2026-06-15 temp Oak 59
2026-06-15 split Oak into Early Late
2026-06-15 ship Early as T1
2026-06-16 ship Late as T2
2026-06-16 start Elm
2026-06-16 temp Elm 31
2026-06-17 temp Elm 33
2026-06-17 recall T1 into Back
2026-06-18 discard Elm
