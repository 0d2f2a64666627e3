{
  "failed_ovens": [
    {"oven": "Oven 1", "from": "08:50"},
    {"oven": "Oven 3", "from": "09:40", "until": "10:20"}
  ],
  "slow_trays": [{"tray": "T040", "percent": 300}, {"tray": "T110", "percent": 160}],
  "silent_probes": [{"tray": "T200", "from": "08:00"}]
}
