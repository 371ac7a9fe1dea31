#!/usr/bin/env python3
"""A pour of 1,000 layers, such as a slipformed tower, gets its verdict in seconds."""
import random

from harness import TIME_LIMIT, in_parallel, pour, run


def count_failures(job):
    result = run(job=job, timeout=TIME_LIMIT)
    assert result.returncode == 1, result.stderr
    return result.stdout.count(" fails by ")


rng = random.Random(1)
uneven = [rng.randint(10, 40) for _ in range(1000)]
count_failures(pour(uneven, [8, 8, 6], batching=60, uncovered=60))

# Each shape of tower, held up by its plant and then by its trucks.
under_a_slab = [20] * 999 + [200]
tapering = [30 - i // 50 for i in range(1000)]
towers = [
    pour(layers, capacities, batching, uncovered=75)
    for layers in ([20] * 1000, uneven, under_a_slab, tapering, tapering[::-1])
    for capacities, batching in (([8] * 6, 20), ([8] * 3, 60))
]
in_parallel(count_failures, towers)

# The time isn't saved by blaming sound layers. Only those just under the slab have to fail.
assert count_failures(pour(under_a_slab, [8] * 6, batching=20, uncovered=90)) <= 5
