link,time,in_bps,out_bps
a,2026-03-01T00:00:00Z,90000000,10000000
a,2026-03-01T00:05:00Z,80000000,20000000
a,2026-03-01T00:10:00Z,30000000,85000000
a,2026-03-01T00:15:00Z,20000000,60000000
a,2026-03-01T00:20:00Z,10000000,50000000
a,2026-03-01T00:25:00Z,40000000,15000000
