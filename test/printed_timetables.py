#!/usr/bin/env python3
"""Runs the built program on real-sized pours, and has checker.py check what it prints."""
import json
import random
from fractions import Fraction

from checker import GO_AHEAD, LOAD_COLUMNS, check_output, check_sheet, rows, seconds
from harness import clock, in_parallel, pour, run

runs = []


def run_and_check(job):
    text = json.dumps(job)
    result = run(job=job)
    try:
        check_output(json.loads(text, parse_float=Fraction), result)
    except Exception:
        print(text, result.stderr, result.stdout[:3000], sep="\n")
        raise

    runs.append((text, result))
    return result


def check(job):
    """Returns whether the job was workable."""
    return run_and_check(job).returncode == 0


def check_all(jobs):
    return in_parallel(check, jobs)


# About the largest continuous pour that has been made, with enough trucks and with too few.
assert check(pour([500] * 40, [8, 9, 10] * 60, 900, 60, 16, 90, 120))
assert not check(pour([500] * 40, [8, 9, 10] * 10, 900, 60, 16, 90, 120))

rng = random.Random(1)
outcomes = check_all(
    pour(
        layers=[rng.randint(5, 60) for _ in range(rng.randint(1, 6))],
        capacities=[rng.choice([6, 8, 10]) for _ in range(rng.randint(1, 10))],
        batching=rng.choice([25, 60, 90]),
        unloading=rng.choice([20, 35, 50]),
        points=rng.randint(1, 3),
        age=rng.choice([30, 45, 90]),
        uncovered=rng.choice([90, 150, 240]),
        out=rng.randint(5, 35),
    )
    for _ in range(40)
)
assert True in outcomes and False in outcomes

# Pours with decimals in every field that allows them, which start at any time of day.
outcomes = check_all(
    pour(
        layers=[rng.randint(1, 4000) / 100 for _ in range(rng.randint(1, 5))],
        capacities=[rng.choice([5.75, 7.65, 9.05]) for _ in range(rng.randint(1, 10))],
        batching=rng.randint(2000, 9000) / 100,
        unloading=rng.randint(1500, 5000) / 100,
        points=rng.randint(1, 3),
        age=rng.randint(200, 900) / 10,
        uncovered=rng.randint(900, 3000) / 10,
        out=rng.randint(0, 300) / 10,
        back=rng.randint(0, 300) / 10,
        start=f"{rng.randrange(24):02}:{rng.randrange(60):02}" + rng.choice(["", ":07"]),
    )
    for _ in range(40)
)
assert True in outcomes and False in outcomes


def pour_with_min_load():
    """Each layer is a sum of loads that could be sent, so the pour mustn't be refused."""
    capacities = [rng.choice([575, 600, 765, 1000]) for _ in range(rng.randint(1, 8))]
    least = rng.randint(100, min(capacities))
    sizes = [least, max(capacities), rng.randint(least, max(capacities))]
    return pour(
        layers=[sum(rng.choices(sizes, k=rng.randint(1, 5))) / 100 for _ in range(rng.randint(1, 5))],
        capacities=[capacity / 100 for capacity in capacities],
        batching=rng.choice([25, 60, 90]),
        unloading=rng.choice([20, 35, 50]),
        points=rng.randint(1, 3),
        age=rng.choice([30, 45, 90]),
        uncovered=rng.choice([90, 150, 240]),
        out=rng.randint(5, 35),
        min_load=least / 100,
    )


outcomes = check_all(pour_with_min_load() for _ in range(40))
assert True in outcomes and False in outcomes


def under_way(job, output):
    """The job at a random time, if its timetable has been followed until then."""
    loads = rows(output.split("\n\n")[-2], LOAD_COLUMNS)
    now, sent = rng.randint(seconds(loads[0]["Batch"]), seconds(loads[-1]["Empty"])), []
    for load in loads:
        entry = {"truck": load["Truck"], "layer": int(load["Layer"]), "volume": float(load["Volume"])}
        if seconds(load["Unload"]) <= now:
            entry.update(unload=load["Unload"], empty=load["Empty"], point=int(load["Point"]))
        if seconds(load["Batch"]) <= now:
            sent.append({**entry, "batch": load["Batch"]})
    return {**job, "now": clock(now), "sent": sent}


def with_mishaps(job):
    job, now = json.loads(json.dumps(job)), seconds(job["now"])
    job["now"] = clock(now + rng.choice([0, 0, 600, 3600]))
    for truck in job["trucks"][1:]:
        truck.update(rng.choice([{}, {"out_of_service": True}, {"available_from": clock(now + 1800)}]))
    for entry in job["sent"]:
        if "unload" not in entry and rng.random() < 0.3:
            entry["due"] = clock(now + rng.randint(0, 3600))

    # The first load may turn out to have been batched long before.
    if rng.random() < 0.4:
        job["start"] = job["sent"][0]["batch"] = "20:00"
    return job


# A workable pour that has gone to plan is still workable. One that hasn't may end in any way.
on_time = []
for _ in range(12):
    job = pour(
        layers=[rng.randint(1, 4) * 8 for _ in range(rng.randint(1, 5))],
        capacities=[8] * rng.randint(4, 8),
        batching=rng.choice([40, 60, 90]),
        unloading=rng.choice([35, 50]),
        points=rng.randint(1, 3),
        age=90,
        uncovered=150,
        start="22:30",
    )
    result = run_and_check(job)
    assert result.returncode == 0
    on_time += [under_way(job, result.stdout) for _ in range(4)]

assert all(check_all(on_time))
outcomes = check_all(map(with_mishaps, on_time))
assert True in outcomes and False in outcomes


def with_delays_and_a_spare():
    """Several loads are on their way, listed in any order, and a larger truck comes later."""
    job = pour([rng.randint(5, 8) * 8, 16], [8] * 7, 60, 20, rng.randint(1, 3), 120, 180, now="00:40")
    job["sent"] = [{"truck": f"T{n}", "layer": 1, "volume": 8, "batch": clock(n * 480)} for n in range(4)]
    for entry in rng.sample(job["sent"], 2):
        entry["due"] = clock(rng.randint(50, 100) * 60)
    rng.shuffle(job["sent"])
    spare = {"name": "Spare", "capacity": 12, "available_from": clock(rng.randint(1, 8) * 3600)}
    job["trucks"].insert(rng.randint(0, 7), spare)
    return job


outcomes = check_all(with_delays_and_a_spare() for _ in range(16))
assert True in outcomes and False in outcomes

# The smallest pour, one that goes on for days, and one whose road alone is over the age limit.
assert check(pour([0.01], [0.01], 1_000_000, 1_000_000, 1, 0.1, 0, out=0, back=0, start="23:59:59"))
assert check(pour([300.05, 299.95], [7.65], 60.5, 40.25, 1, 90.5, 6000.1, start="22:30"))
assert not check(pour([8.5, 8.5], [7.65, 7.65], 60, 40, 2, 24.9, 120))

# The largest numbers that a file may hold. No proof rules out that a time overflows.
most = 1_000_000
assert not check(pour([most] * 30, [most] * 3, 0.01, 0.01, most, 0, 0, out=most, back=most))
assert check(pour([most] * 30, [most] * 3, most, most, most, most, most, out=0, back=0))
last = f"23:59:59+{most}d"
late = [{"truck": "T0", "layer": 1, "volume": most, "batch": "00:00", "due": last}]
assert not check(pour([most] * 30, [most] * 3, 0.01, 0.01, most, 0, 0, most, most, now=last, sent=late))

# A sheet for each pour. It's planned again, and a failing one is slow, so only some of those get one.
runs.sort(key=lambda each: each[0])  # The threads ended in any order.
workable, failing = ([each for each in runs if each[1].returncode == code] for code in (0, 1))
outputs = [result.stdout for _, result in runs]
for text, full in workable + failing[::6]:
    job = json.loads(text, parse_float=Fraction)
    name = rng.choice(job["trucks"])["name"]
    sheet = run("--truck", name, job=json.loads(text))
    try:
        check_sheet(job, full, name, sheet)
    except Exception:
        print(text, name, sheet.stderr, sheet.stdout[:3000], sep="\n")
        raise

    outputs.append(sheet.stdout)

# Each kind of line was met, or its check above would have been idle.
parts = "+1d", "+3d", "  Load 1 (", "  Layer 1 fails", "only allows", "No load can", "1 load,"
for part in *parts, GO_AHEAD, ": no loads.", ": 1 load.", ": 2 loads.":
    assert any(part in output for output in outputs), part
