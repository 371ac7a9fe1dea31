#!/usr/bin/env python3
"""Replans the most loads that are allowed, with half of them placed and listed latest first."""
import json
import os
import subprocess

LOADS_PER_LAYER = 125_000


def clock(minutes):
    return f"{minutes // 60 % 24:02}:{minutes % 60:02}+{minutes // 1440}d"


def placed(n):
    """One load is batched each minute."""
    return {
        "truck": f"T{n % 50}",
        "layer": n // LOADS_PER_LAYER + 1,
        "volume": 8,
        "batch": clock(n),
        "unload": clock(n + 25),
        "empty": clock(n + 33),
        "point": n % 16 + 1,
    }


def run(job):
    return subprocess.run([os.environ["PROGRAM"]], input=json.dumps(job), text=True, capture_output=True)


sent = []
for layer in range(4):
    first, end = layer * LOADS_PER_LAYER, (layer + 1) * LOADS_PER_LAYER
    loads = [placed(n) for n in reversed(range(first, end))]
    for load in loads[:8]:
        load["empty"] = clock(end + 25)  # When the next layer begins.
    sent += loads

job = {
    "layers": [8 * LOADS_PER_LAYER] * 8,
    "trucks": [{"name": f"T{n}", "capacity": 8} for n in range(50)],
    "batching_per_hour": 900,
    "unloading_per_hour": 60,
    "unloading_points": 16,
    "minutes_to_site": 25,
    "minutes_to_plant": 20,
    "max_load_age_minutes": 90,
    "max_uncovered_minutes": 1_000_000,
    "now": clock(len(sent) + 25),
    "sent": sent,
}
result = run(job)
assert result.returncode == 0, result.stderr
assert result.stdout.startswith("Workable: 1,000,000 loads")

# The sent loads count toward the limit.
result = run({**job, "layers": job["layers"] + [8], "sent": [placed(0)]})
assert result.returncode == 2 and "over 1,000,000 loads" in result.stderr, result.stderr
