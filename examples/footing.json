{
  "start": "06:00",
  "layers": [24, 24, 18.5],
  "trucks": [
    { "name": "T1", "capacity": 8 },
    { "name": "T2", "capacity": 8 },
    { "name": "T3", "capacity": 8 },
    { "name": "T4", "capacity": 6 }
  ],
  "batching_per_hour": 60,
  "unloading_per_hour": 40,
  "unloading_points": 1,
  "minutes_to_site": 20,
  "minutes_to_plant": 15,
  "max_load_age_minutes": 90,
  "max_uncovered_minutes": 120
}
