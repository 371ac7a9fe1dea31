#!/usr/bin/env python3
"""Runs the built program on real-sized pours, and checks what it prints against the spec.

It shares nothing with the program, and accounts for every line and every column that's printed.
"""
import json
import math
import random
import re
from fractions import Fraction
from itertools import zip_longest

from harness import clock, in_parallel, pour, run

HUNDREDTH = Fraction("0.01")
LOAD_COLUMNS = "Load Layer Truck Volume Batch Leave Arrive Point Unload Empty Return Age".split()
SHEET_COLUMNS = [*"Load Layer Volume Batch Leave Arrive Point Unload Empty Return".split(), "Empty by"]
LAYER_COLUMNS = ["Layer", "Volume", "Start", "Finish", "Covered in"]
WARNING = "That schedule follows. DO NOT POUR FROM IT."
GO_AHEAD = "Those failures can't be undone. The rest of this schedule meets both limits."


def seconds(clock):
    pattern = r"([01]\d|2[0-3]):([0-5]\d):([0-5]\d)(?:\+([1-9]\d*)d)?"
    h, m, s, days = re.fullmatch(pattern, clock).groups("0")
    return ((int(days) * 24 + int(h)) * 60 + int(m)) * 60 + int(s)


def duration(time):
    m, s = divmod(time, 60)
    return f"{m}m{int(s):02}s" if s else f"{m}m"


def amount(text):
    assert re.fullmatch(r"\d+\.\d\d", text), text
    return Fraction(text)


def split_table(table):
    return [re.split(" {2,}", line.strip()) for line in table.splitlines()]


def rows(table, columns):
    """The rows have to be numbered from 1."""
    headings, *cells = split_table(table)
    assert headings == columns, headings
    assert [row[0] for row in cells] == [str(n + 1) for n in range(len(cells))], table
    return [dict(zip(columns, row, strict=True)) for row in cells]


def time_for(volume, per_hour):
    return math.ceil(volume * 3600 / Fraction(per_hour))


def min_load(job):
    return job.get("min_load", HUNDREDTH)


def file_time(text):
    """A time in the input may leave out its seconds."""
    return seconds(text if text.count(":") == 2 else text[:5] + ":00" + text[5:])


def volumes_left(job, sent):
    left = list(job["layers"])
    for entry in sent:
        left[entry["layer"] - 1] -= entry["volume"]
    return left


def check_sent(job, entry, load):
    """Also fills in the times that aren't printed."""
    assert (load["Truck"], int(load["Layer"])) == (entry["truck"], entry["layer"]), load
    assert (load["Volume"], load["Batch"]) == (entry["volume"], file_time(entry["batch"])), load
    assert load["Leave"] == load["Arrive"] == "-", load
    if "unload" in entry:
        assert (load["Unload"], load["Empty"]) == (file_time(entry["unload"]), file_time(entry["empty"]))
        assert int(load["Point"]) == entry.get("point", 1), load
        load["Leave"] = load["Batch"]
    else:
        load["Leave"] = load["Batch"] + time_for(load["Volume"], job["batching_per_hour"])
        load["Arrive"] = load["Leave"] + job["minutes_to_site"] * 60
        assert load["Unload"] >= file_time(entry.get("due", "00:00")), load


def check_loads(job, table):
    trucks = {truck["name"]: truck for truck in job["trucks"]}
    now = file_time(job.get("now", job.get("start", "00:00")))
    plant_free = now
    truck_free = {name: file_time(truck.get("available_from", "00:00")) for name, truck in trucks.items()}
    loads, sent, busy = rows(table, LOAD_COLUMNS), job.get("sent", []), {}
    for load, entry in zip_longest(loads, sent):
        for column in "Batch", "Unload", "Empty", "Return":
            load[column] = seconds(load[column])
        volume = load["Volume"] = amount(load["Volume"])
        truck = trucks[load["Truck"]]
        if entry:
            check_sent(job, entry, load)
        else:
            load["Leave"], load["Arrive"] = seconds(load["Leave"]), seconds(load["Arrive"])
            assert volume >= min_load(job) and not truck.get("out_of_service"), load
            assert load["Batch"] >= max(plant_free, truck_free[load["Truck"]]), load

        load["is_placed"] = bool(entry) and "unload" in entry
        if not load["is_placed"]:
            assert load["Leave"] - load["Batch"] == time_for(volume, job["batching_per_hour"]), load
            assert load["Empty"] - load["Unload"] == time_for(volume, job["unloading_per_hour"]), load
            assert load["Leave"] + job["minutes_to_site"] * 60 == load["Arrive"] <= load["Unload"], load
            assert load["Unload"] >= now, load

        assert volume <= truck["capacity"], load
        assert 1 <= int(load["Point"]) <= job["unloading_points"], load
        assert 1 <= int(load["Layer"]) <= len(job["layers"]), load
        assert load["Empty"] + job["minutes_to_plant"] * 60 == load["Return"], load
        assert load["Age"] == duration(load["Empty"] - load["Batch"]), load
        plant_free = max(plant_free, load["Leave"])
        truck_free[load["Truck"]] = max(truck_free[load["Truck"]], load["Return"])
        busy.setdefault(load["Point"], []).append((load["Unload"], load["Empty"]))

    for point, periods in busy.items():
        periods.sort()
        assert all(a[1] <= b[0] for a, b in zip(periods, periods[1:])), point

    # A new load stands in line only if the plant went straight on to another.
    new = loads[len(sent) :]
    batch_starts = {load["Batch"] for load in new}
    assert all(load["Arrive"] == load["Unload"] or load["Leave"] in batch_starts for load in new)

    # Nor does it pass a sent load at its point.
    last_sent = {}
    for load in loads[: len(sent)]:
        last_sent[load["Point"]] = max(last_sent.get(load["Point"], 0), load["Empty"])
    assert all(load["Unload"] >= last_sent.get(load["Point"], 0) for load in new)
    return loads


def check_layers(job, loads, table):
    """Returns how long each layer but the top one lies uncovered."""
    layers = [[] for _ in job["layers"]]
    for load in loads:
        layers[int(load["Layer"]) - 1].append(load)

    assert [sum(load["Volume"] for load in layer) for layer in layers] == job["layers"]
    starts = [min(load["Unload"] for load in layer) for layer in layers]
    ends = [max(load["Empty"] for load in layer) for layer in layers]
    assert all(end <= start for end, start in zip(ends, starts[1:]))
    uncovered = [end - start for start, end in zip(starts, ends[1:])]

    printed = rows(table, LAYER_COLUMNS)
    assert [amount(row["Volume"]) for row in printed] == job["layers"]
    assert [seconds(row["Start"]) for row in printed] == starts
    assert [seconds(row["Finish"]) for row in printed] == ends
    assert [row["Covered in"] for row in printed] == [*map(duration, uncovered), "(top layer)"]
    return uncovered


def failure_lines(job, loads, uncovered):
    limit = job["max_load_age_minutes"] * 60
    for load in loads:
        if (over := load["Empty"] - load["Batch"] - limit) > 0:
            yield (
                f"  Load {load['Load']} (truck {load['Truck']}, layer {load['Layer']})"
                f" fails by {duration(over)}: it is {load['Age']} old when discharged"
                f" (limit {duration(limit)})."
            )

    limit = job["max_uncovered_minutes"] * 60
    for layer, time in enumerate(uncovered, 1):
        if time > limit:
            yield (
                f"  Layer {layer} fails by {duration(time - limit)}: it takes {duration(time)}"
                f" to be covered by layer {layer + 1} (limit {duration(limit)})."
            )


def has_unsettled_failure(job, loads, uncovered):
    unplaced = volumes_left(job, [entry for entry in job.get("sent", []) if "unload" in entry])
    ages = [load["Empty"] - load["Batch"] for load in loads if not load["is_placed"]]
    covers = [time for time, above in zip(uncovered, unplaced[1:]) if above]
    return (
        max(ages, default=0) > job["max_load_age_minutes"] * 60
        or max(covers, default=0) > job["max_uncovered_minutes"] * 60
    )


def check_success(job, loads, uncovered, lines):
    """Returns the lines that follow the figures."""
    count, end = re.fullmatch(r"Workable: (.*), and the pour is finished at (.*)\.", lines[0]).groups()
    assert count == ("1 load" if len(loads) == 1 else f"{len(loads):,} loads")
    assert seconds(end) == max(load["Empty"] for load in loads)

    oldest = duration(max(load["Empty"] - load["Batch"] for load in loads))
    limit = duration(job["max_load_age_minutes"] * 60)
    figures = [f"The oldest load is {oldest} old (limit {limit})."]
    if uncovered:
        limit = duration(job["max_uncovered_minutes"] * 60)
        figures.append(f"The slowest layer is covered in {duration(max(uncovered))} (limit {limit}).")
    assert lines[1 : 1 + len(figures)] == figures
    return lines[1 + len(figures) :]


def check_size_note(job, lines):
    def least_age(volume):
        moving = time_for(volume, job["batching_per_hour"]) + time_for(volume, job["unloading_per_hour"])
        return moving + job["minutes_to_site"] * 60

    limit, smallest = job["max_load_age_minutes"] * 60, min_load(job)
    capacities = [truck["capacity"] for truck in job["trucks"] if not truck.get("out_of_service")]
    lacking = max(volumes_left(job, job.get("sent", [])))
    if not lacking or least_age(min(lacking, max(capacities))) <= limit:
        assert lines == []
    elif least_age(smallest) > limit:
        time = duration(least_age(smallest))
        assert lines == [f"No load can meet the age limit: even the smallest takes {time}."]
    else:
        [line] = lines
        volume = amount(re.fullmatch(r"The age limit only allows loads of up to (.*)\.", line)[1])
        assert least_age(volume) <= limit < least_age(volume + HUNDREDTH)


def check_output(job, result):
    assert result.stderr == ""
    heading, *warning, load_table, layer_table = result.stdout.split("\n\n")
    lines = heading.splitlines()
    loads = check_loads(job, load_table)
    uncovered = check_layers(job, loads, layer_table)
    failures = list(failure_lines(job, loads, uncovered))
    if failures:
        expected = ["No workable schedule was found. In the closest one:", *failures]
        assert lines[: len(expected)] == expected
        assert result.returncode == 1
        assert warning == [WARNING if has_unsettled_failure(job, loads, uncovered) else GO_AHEAD]
        check_size_note(job, lines[len(expected) :])
    else:
        assert (result.returncode, warning) == (0, [])
        check_size_note(job, check_success(job, loads, uncovered, lines))


def check_sheet(job, full, name, sheet):
    """Compares a run with --truck to the run without it."""
    *heading, load_table, _ = full.stdout.split("\n\n")
    assert sheet.returncode == full.returncode
    assert sheet.stderr == ("\n\n".join(heading) + "\n" if full.returncode else "")

    expected = []
    for load, entry in zip_longest(rows(load_table, LOAD_COLUMNS), job.get("sent", []), fillvalue={}):
        if load["Truck"] == name and "unload" not in entry:
            load["Empty by"] = clock(seconds(load["Batch"]) + int(job["max_load_age_minutes"] * 60))
            expected.append([load[column] for column in SHEET_COLUMNS])

    if expected:
        title, table = sheet.stdout.split("\n\n")
        assert title == f"Truck {name}: {len(expected):,} load{'' if len(expected) == 1 else 's'}."
        assert split_table(table) == [SHEET_COLUMNS, *expected]
    else:
        assert sheet.stdout == f"Truck {name}: no loads.\n"


runs = []


def run_and_check(job):
    text = json.dumps(job)
    result = run(job=job)
    try:
        check_output(json.loads(text, parse_float=Fraction), result)
    except Exception:
        print(text, result.stderr, result.stdout[:3000], sep="\n")
        raise

    runs.append((text, result))
    return result


def check(job):
    """Returns whether the job was workable."""
    return run_and_check(job).returncode == 0


def check_all(jobs):
    return in_parallel(check, jobs)


# About the largest continuous pour that has been made, with enough trucks and with too few.
assert check(pour([500] * 40, [8, 9, 10] * 60, 900, 60, 16, 90, 120))
assert not check(pour([500] * 40, [8, 9, 10] * 10, 900, 60, 16, 90, 120))

rng = random.Random(1)
outcomes = check_all(
    pour(
        layers=[rng.randint(5, 60) for _ in range(rng.randint(1, 6))],
        capacities=[rng.choice([6, 8, 10]) for _ in range(rng.randint(1, 10))],
        batching=rng.choice([25, 60, 90]),
        unloading=rng.choice([20, 35, 50]),
        points=rng.randint(1, 3),
        age=rng.choice([30, 45, 90]),
        uncovered=rng.choice([90, 150, 240]),
        out=rng.randint(5, 35),
    )
    for _ in range(40)
)
assert True in outcomes and False in outcomes

# Pours with decimals in every field that allows them, which start at any time of day.
outcomes = check_all(
    pour(
        layers=[rng.randint(1, 4000) / 100 for _ in range(rng.randint(1, 5))],
        capacities=[rng.choice([5.75, 7.65, 9.05]) for _ in range(rng.randint(1, 10))],
        batching=rng.randint(2000, 9000) / 100,
        unloading=rng.randint(1500, 5000) / 100,
        points=rng.randint(1, 3),
        age=rng.randint(200, 900) / 10,
        uncovered=rng.randint(900, 3000) / 10,
        out=rng.randint(0, 300) / 10,
        back=rng.randint(0, 300) / 10,
        start=f"{rng.randrange(24):02}:{rng.randrange(60):02}" + rng.choice(["", ":07"]),
    )
    for _ in range(40)
)
assert True in outcomes and False in outcomes


def pour_with_min_load():
    """Each layer is a sum of loads that could be sent, so the pour mustn't be refused."""
    capacities = [rng.choice([575, 600, 765, 1000]) for _ in range(rng.randint(1, 8))]
    least = rng.randint(100, min(capacities))
    sizes = [least, max(capacities), rng.randint(least, max(capacities))]
    return pour(
        layers=[sum(rng.choices(sizes, k=rng.randint(1, 5))) / 100 for _ in range(rng.randint(1, 5))],
        capacities=[capacity / 100 for capacity in capacities],
        batching=rng.choice([25, 60, 90]),
        unloading=rng.choice([20, 35, 50]),
        points=rng.randint(1, 3),
        age=rng.choice([30, 45, 90]),
        uncovered=rng.choice([90, 150, 240]),
        out=rng.randint(5, 35),
        min_load=least / 100,
    )


outcomes = check_all(pour_with_min_load() for _ in range(40))
assert True in outcomes and False in outcomes


def under_way(job, output):
    """The job at a random time, if its timetable has been followed until then."""
    loads = rows(output.split("\n\n")[-2], LOAD_COLUMNS)
    now, sent = rng.randint(seconds(loads[0]["Batch"]), seconds(loads[-1]["Empty"])), []
    for load in loads:
        entry = {"truck": load["Truck"], "layer": int(load["Layer"]), "volume": float(load["Volume"])}
        if seconds(load["Unload"]) <= now:
            entry.update(unload=load["Unload"], empty=load["Empty"], point=int(load["Point"]))
        if seconds(load["Batch"]) <= now:
            sent.append({**entry, "batch": load["Batch"]})
    return {**job, "now": clock(now), "sent": sent}


def with_mishaps(job):
    job, now = json.loads(json.dumps(job)), seconds(job["now"])
    job["now"] = clock(now + rng.choice([0, 0, 600, 3600]))
    for truck in job["trucks"][1:]:
        truck.update(rng.choice([{}, {"out_of_service": True}, {"available_from": clock(now + 1800)}]))
    for entry in job["sent"]:
        if "unload" not in entry and rng.random() < 0.3:
            entry["due"] = clock(now + rng.randint(0, 3600))

    # The first load may turn out to have been batched long before.
    if rng.random() < 0.4:
        job["start"] = job["sent"][0]["batch"] = "20:00"
    return job


# A workable pour that has gone to plan is still workable. One that hasn't may end in any way.
on_time = []
for _ in range(12):
    job = pour(
        layers=[rng.randint(1, 4) * 8 for _ in range(rng.randint(1, 5))],
        capacities=[8] * rng.randint(4, 8),
        batching=rng.choice([40, 60, 90]),
        unloading=rng.choice([35, 50]),
        points=rng.randint(1, 3),
        age=90,
        uncovered=150,
        start="22:30",
    )
    result = run_and_check(job)
    assert result.returncode == 0
    on_time += [under_way(job, result.stdout) for _ in range(4)]

assert all(check_all(on_time))
outcomes = check_all(map(with_mishaps, on_time))
assert True in outcomes and False in outcomes


def with_delays_and_a_spare():
    """Several loads are on their way, listed in any order, and a larger truck comes later."""
    job = pour([rng.randint(5, 8) * 8, 16], [8] * 7, 60, 20, rng.randint(1, 3), 120, 180, now="00:40")
    job["sent"] = [{"truck": f"T{n}", "layer": 1, "volume": 8, "batch": clock(n * 480)} for n in range(4)]
    for entry in rng.sample(job["sent"], 2):
        entry["due"] = clock(rng.randint(50, 100) * 60)
    rng.shuffle(job["sent"])
    spare = {"name": "Spare", "capacity": 12, "available_from": clock(rng.randint(1, 8) * 3600)}
    job["trucks"].insert(rng.randint(0, 7), spare)
    return job


outcomes = check_all(with_delays_and_a_spare() for _ in range(16))
assert True in outcomes and False in outcomes

# The smallest pour, one that goes on for days, and one whose road alone is over the age limit.
assert check(pour([0.01], [0.01], 1_000_000, 1_000_000, 1, 0.1, 0, out=0, back=0, start="23:59:59"))
assert check(pour([300.05, 299.95], [7.65], 60.5, 40.25, 1, 90.5, 6000.1, start="22:30"))
assert not check(pour([8.5, 8.5], [7.65, 7.65], 60, 40, 2, 24.9, 120))

# The largest numbers that a file may hold. No proof rules out that a time overflows.
most = 1_000_000
assert not check(pour([most] * 30, [most] * 3, 0.01, 0.01, most, 0, 0, out=most, back=most))
assert check(pour([most] * 30, [most] * 3, most, most, most, most, most, out=0, back=0))
last = f"23:59:59+{most}d"
late = [{"truck": "T0", "layer": 1, "volume": most, "batch": "00:00", "due": last}]
assert not check(pour([most] * 30, [most] * 3, 0.01, 0.01, most, 0, 0, most, most, now=last, sent=late))

# A sheet for each pour. It's planned again, and a failing one is slow, so only some of those get one.
runs.sort(key=lambda each: each[0])  # The threads ended in any order.
workable, failing = ([each for each in runs if each[1].returncode == code] for code in (0, 1))
outputs = [result.stdout for _, result in runs]
for text, full in workable + failing[::6]:
    job = json.loads(text, parse_float=Fraction)
    name = rng.choice(job["trucks"])["name"]
    sheet = run("--truck", name, job=json.loads(text))
    try:
        check_sheet(job, full, name, sheet)
    except Exception:
        print(text, name, sheet.stderr, sheet.stdout[:3000], sep="\n")
        raise

    outputs.append(sheet.stdout)

# Each kind of line was met, or its check above would have been idle.
parts = "+1d", "+3d", "  Load 1 (", "  Layer 1 fails", "only allows", "No load can", "1 load,"
for part in *parts, GO_AHEAD, ": no loads.", ": 1 load.", ": 2 loads.":
    assert any(part in output for output in outputs), part
