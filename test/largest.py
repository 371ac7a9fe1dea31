#!/usr/bin/env python3
"""Schedules the most loads that are allowed, with and without a smallest load."""
from harness import pour, run

job = pour([1_000_000] * 8, [8] * 50, batching=900, unloading=60, points=16, uncovered=1_000_000)
for more in {}, {"min_load": 7.99}:
    result = run(job={**job, **more})
    assert result.returncode == 0, result.stderr
    assert result.stdout.startswith("Workable: 1,000,000 loads")

# The longest sheet, of a truck that carries them all.
result = run("--truck", "T0", job=pour([1_000_000], [1], batching=900, unloading=60))
assert result.returncode == 0, result.stderr
assert result.stdout.startswith("Truck T0: 1,000,000 loads.\n")
assert result.stdout.count("\n") == 1_000_003
