{
  "start": "06:00",
  "layers": [24, 24, 18.5],
  "trucks": [
    {"name": "T1", "capacity": 8, "out_of_service": true},
    {"name": "T2", "capacity": 8},
    {"name": "T3", "capacity": 8},
    {"name": "T4", "capacity": 6},
    {"name": "Spare", "capacity": 8, "available_from": "07:00"}
  ],
  "batching_per_hour": 60,
  "unloading_per_hour": 40,
  "minutes_to_site": 20,
  "minutes_to_plant": 15,
  "max_load_age_minutes": 90,
  "max_uncovered_minutes": 120,
  "now": "06:45",
  "sent": [
    {"truck": "T1", "layer": 1, "volume": 8, "batch": "06:00", "unload": "06:28", "empty": "06:40"},
    {"truck": "T2", "layer": 1, "volume": 8, "batch": "06:12", "unload": "06:41", "empty": "06:53"},
    {"truck": "T3", "layer": 1, "volume": 8, "batch": "06:24", "due": "07:00"}
  ]
}
