#!/usr/bin/env python3
"""Runs the built program on real-sized pours, and checks what it prints against the spec.

The proofs stop short of reading the file and printing, so this shares nothing with the program.
"""
import json
import os
import random
import re
import subprocess
from fractions import Fraction


def pour(layers, capacities, batching, unloading, points, age, uncovered, out=25, back=20):
    return {
        "layers": layers,
        "trucks": [{"name": f"T{i}", "capacity": c} for i, c in enumerate(capacities)],
        "batching_per_hour": batching,
        "unloading_per_hour": unloading,
        "unloading_points": points,
        "minutes_to_site": out,
        "minutes_to_plant": back,
        "max_load_age_minutes": age,
        "max_uncovered_minutes": uncovered,
    }


def run(job):
    return subprocess.run(
        [os.environ["PROGRAM"]], input=json.dumps(job), text=True, capture_output=True
    )


def seconds(clock):
    h, m, s, days = re.fullmatch(r"(\d\d):(\d\d):(\d\d)(?:\+(\d+)d)?", clock).groups("0")
    return ((int(days) * 24 + int(h)) * 60 + int(m)) * 60 + int(s)


def check(job):
    """Returns whether the job was workable."""
    result = run(job)
    assert result.stderr == "", (job, result.stderr)
    capacity = {truck["name"]: truck["capacity"] for truck in job["trucks"]}
    layers = [[] for _ in job["layers"]]
    busy, misses = {}, {}
    for line in result.stdout.split("\n\n")[-2].splitlines()[1:]:
        number, layer, truck, volume, batch, leave, arrive, point, unload, empty, back, _ = line.split()
        batch, leave, arrive, unload, empty, back = map(seconds, (batch, leave, arrive, unload, empty, back))
        volume = Fraction(volume)
        assert 0 < volume <= capacity[truck] and 1 <= int(point) <= job["unloading_points"], line
        assert (leave - batch) * job["batching_per_hour"] >= volume * 3600, line
        assert (empty - unload) * job["unloading_per_hour"] >= volume * 3600, line
        assert leave + job["minutes_to_site"] * 60 == arrive <= unload, line
        assert empty + job["minutes_to_plant"] * 60 == back, line
        for user, period in ("plant", (batch, leave)), (truck, (batch, back)), (point, (unload, empty)):
            busy.setdefault(user, []).append(period)
        layers[int(layer) - 1].append((volume, unload, empty))
        misses["Load", int(number)] = empty - batch - job["max_load_age_minutes"] * 60

    for user, periods in busy.items():
        periods.sort()
        assert all(a[1] <= b[0] for a, b in zip(periods, periods[1:])), (job, user)

    assert [sum(load[0] for load in loads) for loads in layers] == job["layers"], job
    starts = [min(load[1] for load in loads) for loads in layers]
    ends = [max(load[2] for load in loads) for loads in layers]
    for above in range(1, len(layers)):
        assert ends[above - 1] <= starts[above], job
        misses["Layer", above] = ends[above] - starts[above - 1] - job["max_uncovered_minutes"] * 60

    misses = {what: by for what, by in misses.items() if by > 0}
    named = re.findall(r"(Load|Layer) (\d+) .*fails by (\d+)m(?:(\d+)s)?", result.stdout)
    assert {(kind, int(n)): int(m) * 60 + int(s or 0) for kind, n, m, s in named} == misses, job
    assert result.returncode == (1 if misses else 0), job
    assert result.stdout.startswith("No workable" if misses else "Workable"), job
    return not misses


# About the largest continuous pour that has been made, with enough trucks and with too few.
assert check(pour([500] * 40, [8, 9, 10] * 60, 900, 60, 16, 90, 120))
assert not check(pour([500] * 40, [8, 9, 10] * 10, 900, 60, 16, 90, 120))

rng = random.Random(1)
outcomes = [
    check(pour(
        layers=[rng.randint(5, 60) for _ in range(rng.randint(1, 6))],
        capacities=[rng.choice([6, 8, 10]) for _ in range(rng.randint(1, 10))],
        batching=rng.choice([25, 60, 90]),
        unloading=rng.choice([20, 35, 50]),
        points=rng.randint(1, 3),
        age=rng.choice([30, 45, 90]),
        uncovered=rng.choice([90, 150, 240]),
        out=rng.randint(5, 35),
    ))
    for _ in range(40)
]
assert True in outcomes and False in outcomes
