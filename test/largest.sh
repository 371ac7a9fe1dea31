#!/bin/sh
# Schedules the most loads that are allowed, with and without a smallest load.
set -eu

trucks=$(seq -s, -f '{"name": "T%g", "capacity": 8}' 50)
for min_load in "" '"min_load": 7.99,'; do
  "$PROGRAM" > out <<END
{
  $min_load
  "layers": [1000000, 1000000, 1000000, 1000000, 1000000, 1000000, 1000000, 1000000],
  "trucks": [$trucks],
  "batching_per_hour": 900, "unloading_per_hour": 60, "unloading_points": 16,
  "minutes_to_site": 25, "minutes_to_plant": 20,
  "max_load_age_minutes": 90, "max_uncovered_minutes": 1000000
}
END
  head -n 1 out | grep -q '^Workable: 1,000,000 loads'
done

# The longest sheet, of a truck that carries them all.
"$PROGRAM" --truck T1 > out <<END
{
  "layers": [1000000], "trucks": [{"name": "T1", "capacity": 1}],
  "batching_per_hour": 900, "unloading_per_hour": 60,
  "minutes_to_site": 25, "minutes_to_plant": 20,
  "max_load_age_minutes": 90, "max_uncovered_minutes": 120
}
END
head -n 1 out | grep -qx 'Truck T1: 1,000,000 loads\.'
[ "$(wc -l < out)" -eq 1000003 ]
