Passing at the end of 2026-05-20: 1 of 3 piles

South: FAIL
  Material started as South on 2026-05-08 (line 14)
    falls short: only 9 of 15 days in its longest run, 2026-05-08 to 2026-05-16
      broken by 55 °C on 2026-05-17
      now: 3 days above 55 °C since 2026-05-18, with 1 turning

East: PASS
  Material started as North on 2026-05-01 (line 4)
    qualified 2026-05-02 to 2026-05-16

Blend: FAIL
  Material started as North on 2026-05-01 (line 4)
    qualified 2026-05-02 to 2026-05-16
  Material started as Fresh on 2026-05-17 (line 41)
    falls short: only 4 of 15 days in its longest run, 2026-05-17 to 2026-05-20
      now: 4 days above 55 °C since 2026-05-17, with 1 turning

Split or merged:
  North: split into East, West on 2026-05-17
  West: merged into Blend on 2026-05-17
  Fresh: merged into Blend on 2026-05-17
