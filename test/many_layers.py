#!/usr/bin/env python3
"""A pour of 1,000 layers, such as a slipformed tower, gets its verdict in seconds."""
import json
import os
import random
import subprocess

# Many times what a pour should take, so that a slow machine passes.
TIME_LIMIT = 60


def check(layers, capacities, batching, uncovered):
    job = {
        "layers": layers,
        "trucks": [{"name": f"T{i}", "capacity": c} for i, c in enumerate(capacities)],
        "batching_per_hour": batching,
        "unloading_per_hour": 40,
        "minutes_to_site": 25,
        "minutes_to_plant": 20,
        "max_load_age_minutes": 90,
        "max_uncovered_minutes": uncovered,
    }
    command, text = [os.environ["PROGRAM"]], json.dumps(job)
    result = subprocess.run(command, input=text, text=True, capture_output=True, timeout=TIME_LIMIT)
    assert result.returncode == 1, result.stderr
    return result.stdout.count(" fails by ")


rng = random.Random(1)
uneven = [rng.randint(10, 40) for _ in range(1000)]
check(uneven, [8, 8, 6], batching=60, uncovered=60)
