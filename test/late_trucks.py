#!/usr/bin/env python3
"""A pour gets its verdict in seconds, however many times its trucks come at."""
from harness import TIME_LIMIT, clock, pour, run


def trickling_pour(layers, trucks, **more):
    """Each truck comes a minute later than the one before."""
    job = pour(layers, [8] * trucks, uncovered=60, out=20, back=15, **more)
    for n, truck in enumerate(job["trucks"]):
        truck["available_from"] = clock(n * 60)
    return job


# Two layers take 72 minutes to unload, so no fleet is enough and every one is tried.
result = run(job=trickling_pour([24] * 3, trucks=1000), timeout=TIME_LIMIT)
assert result.returncode == 1 and "Layer 1 fails by 12m:" in result.stdout, result.stdout

# A pour under way is searched twice for each later start.
sent = [{"truck": "T0", "layer": 1, "volume": 8, "batch": "00:00", "unload": "00:28", "empty": "00:40"}]
result = run(job=trickling_pour([24] * 3, trucks=300, now="00:30", sent=sent), timeout=TIME_LIMIT)
assert result.returncode == 1 and "Layer 1 fails by" in result.stdout, result.stdout

# The trucks all come during the pour, so only the whole fleet is tried.
result = run(job=trickling_pour([1_000_000], trucks=1000), timeout=TIME_LIMIT)
assert result.stdout.startswith("Workable: 125,000 loads"), result.stderr
