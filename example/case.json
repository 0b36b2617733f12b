{
  "contract": {
    "percentile": 95,
    "gap_rule": "skip",
    "tariff": {"base_fee": 800, "commit_mbps": 1000, "price_per_mbps": 0.95, "step_mbps": 1}
  },
  "links": ["east", "west"],
  "time_zone": "UTC",
  "months": [{"month": "2026-03"}, {"month": "2026-04"}],
  "disputes": [
    {
      "id": "provider-tests", "links": ["east"],
      "from": "2026-03-09T06:00:00Z", "to": "2026-03-11T06:00:00Z",
      "remedy": "excuse"
    },
    {
      "id": "counter-reset", "links": ["west"],
      "from": "2026-03-20T20:00:00Z", "to": "2026-03-20T20:15:00Z",
      "remedy": {"recover_counters": [
        {"time": "2026-03-20T20:00:00Z", "octets": 912000000000000},
        {"time": "2026-03-20T20:05:01Z", "octets": 912018750000000},
        {"time": "2026-03-20T20:10:00Z", "octets": 7400000000},
        {"time": "2026-03-20T20:15:00Z", "octets": 26500000000}
      ]}
    },
    {
      "id": "slow-clock", "links": ["west"],
      "from": "2026-04-06T00:00:00Z", "to": "2026-04-13T00:00:00Z",
      "remedy": {"shift_minutes": 480}
    }
  ]
}
