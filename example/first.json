{
  "contract": {"percentile": 75, "gap_rule": "skip", "tariff": {"price_per_mbps": 1}},
  "links": ["a"],
  "months": [{"month": "2026-03"}],
  "disputes": [{
    "id": "tests", "links": ["a"], "remedy": "excuse",
    "from": "2026-03-01T00:10:00Z", "to": "2026-03-01T00:20:00Z"
  }]
}
