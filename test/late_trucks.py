#!/usr/bin/env python3
"""A pour gets its verdict in seconds, however many times its trucks come at."""
import json
import os
import subprocess

# Many times what a pour should take, so that a slow machine passes.
TIME_LIMIT = 60


def run(layers, trucks, minutes_apart, uncovered, **more):
    """Each truck comes that much later than the one before."""
    times = [n * minutes_apart for n in range(trucks)]
    job = {
        "layers": layers,
        "trucks": [
            {"name": f"T{t}", "capacity": 8, "available_from": f"{t // 60 % 24:02}:{t % 60:02}+{t // 1440}d"}
            for t in times
        ],
        "batching_per_hour": 60,
        "unloading_per_hour": 40,
        "minutes_to_site": 20,
        "minutes_to_plant": 15,
        "max_load_age_minutes": 90,
        "max_uncovered_minutes": uncovered,
        **more,
    }
    command, text = [os.environ["PROGRAM"]], json.dumps(job)
    return subprocess.run(command, input=text, text=True, capture_output=True, timeout=TIME_LIMIT)


# Two layers take 72 minutes to unload, so no fleet is enough and every one is tried.
result = run([24] * 3, trucks=1000, minutes_apart=1, uncovered=60)
assert result.returncode == 1 and "Layer 1 fails by 12m:" in result.stdout, result.stdout

# A pour under way is searched twice for each later start.
sent = [{"truck": "T0", "layer": 1, "volume": 8, "batch": "00:00", "unload": "00:28", "empty": "00:40"}]
result = run([24] * 3, trucks=300, minutes_apart=1, uncovered=60, now="00:30", sent=sent)
assert result.returncode == 1 and "Layer 1 fails by" in result.stdout, result.stdout

# The trucks all come during the pour, so only the whole fleet is tried.
result = run([1_000_000], trucks=1000, minutes_apart=1, uncovered=60)
assert result.stdout.startswith("Workable: 125,000 loads"), result.stderr
