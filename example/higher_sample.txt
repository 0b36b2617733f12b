2026-03: credit 25.00

Bill       Direction  Missing  Excused  Ranked  Discarded  Set at                     Mbps  Price
original   out           8922        0       6          1  2026-03-01T00:10:00Z  85.000000  85.00
corrected  out           8922        0       6          1  2026-03-01T00:15:00Z  60.000000  60.00

Dispute  Direction  From                  To                    Verdict   Price alone  Price without
tests    in         2026-03-01T00:00:00Z  2026-03-01T00:10:00Z  decisive        60.00          85.00

Total credit: 25.00
