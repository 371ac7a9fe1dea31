#!/usr/bin/env python3
"""A pour of 1,000 layers, such as a slipformed tower, gets its verdict in seconds."""
import json
import os
import random
import subprocess
from concurrent.futures import ThreadPoolExecutor

# Many times what a pour should take, so that a slow machine passes.
TIME_LIMIT = 60


def check(layers, capacities, batching, uncovered):
    job = {
        "layers": layers,
        "trucks": [{"name": f"T{i}", "capacity": c} for i, c in enumerate(capacities)],
        "batching_per_hour": batching,
        "unloading_per_hour": 40,
        "minutes_to_site": 25,
        "minutes_to_plant": 20,
        "max_load_age_minutes": 90,
        "max_uncovered_minutes": uncovered,
    }
    command, text = [os.environ["PROGRAM"]], json.dumps(job)
    result = subprocess.run(command, input=text, text=True, capture_output=True, timeout=TIME_LIMIT)
    assert result.returncode == 1, result.stderr
    return result.stdout.count(" fails by ")


rng = random.Random(1)
uneven = [rng.randint(10, 40) for _ in range(1000)]
check(uneven, [8, 8, 6], batching=60, uncovered=60)

# Each shape of tower, held up by its plant and then by its trucks.
under_a_slab = [20] * 999 + [200]
tapering = [30 - i // 50 for i in range(1000)]
with ThreadPoolExecutor(4) as pool:
    runs = [
        pool.submit(check, layers, capacities, batching, uncovered=75)
        for layers in ([20] * 1000, uneven, under_a_slab, tapering, tapering[::-1])
        for capacities, batching in (([8] * 6, 20), ([8] * 3, 60))
    ]
    for run in runs:
        run.result()

# The time isn't saved by blaming sound layers. Only those just under the slab have to fail.
assert check(under_a_slab, [8] * 6, batching=20, uncovered=90) <= 5
