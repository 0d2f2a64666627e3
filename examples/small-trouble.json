{
  "failed_ovens": [{"oven": "Right oven", "from": "09:35", "until": "09:50"}],
  "slow_trays": [{"tray": "T001", "percent": 200}],
  "silent_probes": [{"tray": "T003", "from": "09:29", "until": "09:31"}]
}
