{
  "start": "06:00",
  "layers": [16, 24, 24],
  "trucks": [
    { "name": "T1", "capacity": 8 },
    { "name": "T2", "capacity": 8 }
  ],
  "batching_per_hour": 60,
  "unloading_per_hour": 40,
  "minutes_to_site": 20,
  "minutes_to_plant": 15,
  "max_load_age_minutes": 90,
  "max_uncovered_minutes": 130
}
