# North finishes and is split. Half of it is then mixed with fresh material.
# South gets off to a good start, but cools to 55 one afternoon.

2026-05-01 start North
2026-05-01 temp North 48
2026-05-02 temp North 57
2026-05-03 temp North 61
2026-05-04 temp North 63.5
2026-05-04 turn North
2026-05-05 temp North 66
2026-05-06 temp North 64
2026-05-07 temp North 62
2026-05-07 turn North
2026-05-08 start South
2026-05-08 temp North 58
2026-05-08 temp South 62
2026-05-09 temp North 61
2026-05-09 temp South 60
2026-05-10 temp North 64
2026-05-10 turn North
2026-05-10 temp South 58
2026-05-10 turn South
2026-05-11 temp North 59
2026-05-11 temp South 63
2026-05-12 temp North 62
2026-05-12 temp South 61
2026-05-13 temp North 65
2026-05-13 turn North
2026-05-13 temp South 59
2026-05-13 turn South
2026-05-14 temp North 60
2026-05-14 temp South 57
2026-05-15 temp North 63
2026-05-15 temp South 62
2026-05-16 temp North 58
2026-05-16 turn North
2026-05-16 temp South 60
2026-05-16 turn South
2026-05-17 temp North 61
2026-05-17 split North into East West
2026-05-17 start Fresh
2026-05-17 merge West Fresh into Blend
2026-05-17 temp Blend 57
2026-05-17 temp South 59 55  # after heavy rain
2026-05-18 temp East 52
2026-05-18 temp Blend 58
2026-05-18 temp South 63
2026-05-19 temp East 51
2026-05-19 temp Blend 59
2026-05-19 turn Blend
2026-05-19 temp South 61
2026-05-19 turn South
2026-05-20 temp East 50
2026-05-20 temp Blend 60
2026-05-20 temp South 59
