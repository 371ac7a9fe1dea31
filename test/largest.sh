#!/bin/sh
# Schedules the most loads that are allowed.
set -eu

trucks=$(seq -s, -f '{"name": "T%g", "capacity": 8}' 50)
"$PROGRAM" > out <<END
{
  "layers": [1000000, 1000000, 1000000, 1000000, 1000000, 1000000, 1000000, 1000000],
  "trucks": [$trucks],
  "batching_per_hour": 900, "unloading_per_hour": 60, "unloading_points": 16,
  "minutes_to_site": 25, "minutes_to_plant": 20,
  "max_load_age_minutes": 90, "max_uncovered_minutes": 1000000
}
END
head -n 1 out | grep -q '^Workable: 1,000,000 loads'
