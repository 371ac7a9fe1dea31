#!/usr/bin/env python3
"""Replans the most loads that are allowed, with half of them placed and listed latest first."""
from harness import clock, pour, run

LOADS_PER_LAYER = 125_000


def minute(n):
    return clock(n * 60)


def placed(n):
    """One load is batched each minute."""
    return {
        "truck": f"T{n % 50}",
        "layer": n // LOADS_PER_LAYER + 1,
        "volume": 8,
        "batch": minute(n),
        "unload": minute(n + 25),
        "empty": minute(n + 33),
        "point": n % 16 + 1,
    }


sent = []
for layer in range(4):
    first, end = layer * LOADS_PER_LAYER, (layer + 1) * LOADS_PER_LAYER
    loads = [placed(n) for n in reversed(range(first, end))]
    for load in loads[:8]:
        load["empty"] = minute(end + 25)  # When the next layer begins.
    sent += loads

job = pour(
    layers=[8 * LOADS_PER_LAYER] * 8,
    capacities=[8] * 50,
    batching=900,
    unloading=60,
    points=16,
    uncovered=1_000_000,
    now=minute(len(sent) + 25),
    sent=sent,
)
result = run(job=job)
assert result.returncode == 0, result.stderr
assert result.stdout.startswith("Workable: 1,000,000 loads")

# The sent loads count toward the limit.
result = run(job={**job, "layers": job["layers"] + [8], "sent": [placed(0)]})
assert result.returncode == 2 and "over 1,000,000 loads" in result.stderr, result.stderr
