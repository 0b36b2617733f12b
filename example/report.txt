2026-03: credit 126.35

Bill       Missing  Excused  Ranked  Discarded  Set at                       Mbps    Price
original         0        0    8928        446  2026-03-10T09:20:00Z  1649.814444  1417.50
corrected        1      576    8351        417  2026-03-14T00:50:00Z  1516.228889  1291.15

Dispute         From                  To                    Verdict    Price alone  Price without
provider-tests  2026-03-09T06:00:00Z  2026-03-11T06:00:00Z  decisive       1291.15        1417.50
counter-reset   2026-03-20T20:00:00Z  2026-03-20T20:15:00Z  no_effect      1417.50        1291.15

2026-04: credit 100.70

Bill       Missing  Excused  Ranked  Discarded  Set at                       Mbps    Price
original        96        0    8544        427  2026-04-11T21:20:00Z  1623.152222  1392.80
corrected       96        0    8544        427  2026-04-10T19:05:00Z  1517.755556  1292.10

Dispute     From                  To                    Verdict   Price alone  Price without
slow-clock  2026-04-06T00:00:00Z  2026-04-13T00:00:00Z  decisive      1292.10        1392.80

Total credit: 227.05
