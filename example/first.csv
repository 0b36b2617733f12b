link,time,bps
a,2026-03-01T00:00:00Z,10000000
a,2026-03-01T00:05:00Z,20000000
a,2026-03-01T00:10:00Z,90000000
a,2026-03-01T00:15:00Z,80000000
a,2026-03-01T00:20:00Z,70000000
a,2026-03-01T00:25:00Z,30000000
a,2026-03-01T00:30:00Z,40000000
a,2026-03-01T00:35:00Z,60000000
