"""Checks what the program prints for a pour against the spec.

It shares no code with the program, and accounts for every line and every column that's printed.
A job's numbers have to be exact, so it's read with `parse_float=Fraction`.
"""
import math
import re
from fractions import Fraction
from itertools import zip_longest

from harness import clock

HUNDREDTH = Fraction("0.01")
LOAD_COLUMNS = "Load Layer Truck Volume Batch Leave Arrive Point Unload Empty Return Age".split()
SHEET_COLUMNS = [*"Load Layer Volume Batch Leave Arrive Point Unload Empty Return".split(), "Empty by"]
LAYER_COLUMNS = ["Layer", "Volume", "Start", "Finish", "Covered in"]
WARNING = "That schedule follows. DO NOT POUR FROM IT."
GO_AHEAD = "Those failures can't be undone. The rest of this schedule meets both limits."


def seconds(clock):
    pattern = r"([01]\d|2[0-3]):([0-5]\d):([0-5]\d)(?:\+([1-9]\d*)d)?"
    h, m, s, days = re.fullmatch(pattern, clock).groups("0")
    return ((int(days) * 24 + int(h)) * 60 + int(m)) * 60 + int(s)


def duration(time):
    m, s = divmod(time, 60)
    return f"{m}m{int(s):02}s" if s else f"{m}m"


def amount(text):
    assert re.fullmatch(r"\d+\.\d\d", text), text
    return Fraction(text)


def split_table(table):
    return [re.split(" {2,}", line.strip()) for line in table.splitlines()]


def rows(table, columns):
    """The rows have to be numbered from 1."""
    headings, *cells = split_table(table)
    assert headings == columns, headings
    assert [row[0] for row in cells] == [str(n + 1) for n in range(len(cells))], table
    return [dict(zip(columns, row, strict=True)) for row in cells]


def time_for(volume, per_hour):
    return math.ceil(volume * 3600 / Fraction(per_hour))


def min_load(job):
    return job.get("min_load", HUNDREDTH)


def file_time(text):
    """A time in the input may leave out its seconds."""
    return seconds(text if text.count(":") == 2 else text[:5] + ":00" + text[5:])


def volumes_left(job, sent):
    left = list(job["layers"])
    for entry in sent:
        left[entry["layer"] - 1] -= entry["volume"]
    return left


def check_sent(job, entry, load):
    """Also fills in the times that aren't printed."""
    assert (load["Truck"], int(load["Layer"])) == (entry["truck"], entry["layer"]), load
    assert (load["Volume"], load["Batch"]) == (entry["volume"], file_time(entry["batch"])), load
    assert load["Leave"] == load["Arrive"] == "-", load
    if "unload" in entry:
        assert (load["Unload"], load["Empty"]) == (file_time(entry["unload"]), file_time(entry["empty"]))
        assert int(load["Point"]) == entry.get("point", 1), load
        load["Leave"] = load["Batch"]
    else:
        load["Leave"] = load["Batch"] + time_for(load["Volume"], job["batching_per_hour"])
        load["Arrive"] = load["Leave"] + job["minutes_to_site"] * 60
        assert load["Unload"] >= file_time(entry.get("due", "00:00")), load


def check_loads(job, table):
    trucks = {truck["name"]: truck for truck in job["trucks"]}
    now = file_time(job.get("now", job.get("start", "00:00")))
    plant_free = now
    truck_free = {name: file_time(truck.get("available_from", "00:00")) for name, truck in trucks.items()}
    loads, sent, busy = rows(table, LOAD_COLUMNS), job.get("sent", []), {}
    for load, entry in zip_longest(loads, sent):
        for column in "Batch", "Unload", "Empty", "Return":
            load[column] = seconds(load[column])
        volume = load["Volume"] = amount(load["Volume"])
        truck = trucks[load["Truck"]]
        if entry:
            check_sent(job, entry, load)
        else:
            load["Leave"], load["Arrive"] = seconds(load["Leave"]), seconds(load["Arrive"])
            assert volume >= min_load(job) and not truck.get("out_of_service"), load
            assert load["Batch"] >= max(plant_free, truck_free[load["Truck"]]), load

        load["is_placed"] = bool(entry) and "unload" in entry
        if not load["is_placed"]:
            assert load["Leave"] - load["Batch"] == time_for(volume, job["batching_per_hour"]), load
            assert load["Empty"] - load["Unload"] == time_for(volume, job["unloading_per_hour"]), load
            assert load["Leave"] + job["minutes_to_site"] * 60 == load["Arrive"] <= load["Unload"], load
            assert load["Unload"] >= now, load

        assert volume <= truck["capacity"], load
        assert 1 <= int(load["Point"]) <= job["unloading_points"], load
        assert 1 <= int(load["Layer"]) <= len(job["layers"]), load
        assert load["Empty"] + job["minutes_to_plant"] * 60 == load["Return"], load
        assert load["Age"] == duration(load["Empty"] - load["Batch"]), load
        plant_free = max(plant_free, load["Leave"])
        truck_free[load["Truck"]] = max(truck_free[load["Truck"]], load["Return"])
        busy.setdefault(load["Point"], []).append((load["Unload"], load["Empty"]))

    for point, periods in busy.items():
        periods.sort()
        assert all(a[1] <= b[0] for a, b in zip(periods, periods[1:])), point

    # A new load stands in line only if the plant went straight on to another.
    new = loads[len(sent) :]
    batch_starts = {load["Batch"] for load in new}
    assert all(load["Arrive"] == load["Unload"] or load["Leave"] in batch_starts for load in new)

    # Nor does it pass a sent load at its point.
    last_sent = {}
    for load in loads[: len(sent)]:
        last_sent[load["Point"]] = max(last_sent.get(load["Point"], 0), load["Empty"])
    assert all(load["Unload"] >= last_sent.get(load["Point"], 0) for load in new)
    return loads


def check_layers(job, loads, table):
    """Returns how long each layer but the top one lies uncovered."""
    layers = [[] for _ in job["layers"]]
    for load in loads:
        layers[int(load["Layer"]) - 1].append(load)

    assert [sum(load["Volume"] for load in layer) for layer in layers] == job["layers"]
    starts = [min(load["Unload"] for load in layer) for layer in layers]
    ends = [max(load["Empty"] for load in layer) for layer in layers]
    assert all(end <= start for end, start in zip(ends, starts[1:]))
    uncovered = [end - start for start, end in zip(starts, ends[1:])]

    printed = rows(table, LAYER_COLUMNS)
    assert [amount(row["Volume"]) for row in printed] == job["layers"]
    assert [seconds(row["Start"]) for row in printed] == starts
    assert [seconds(row["Finish"]) for row in printed] == ends
    assert [row["Covered in"] for row in printed] == [*map(duration, uncovered), "(top layer)"]
    return uncovered


def failure_lines(job, loads, uncovered):
    limit = job["max_load_age_minutes"] * 60
    for load in loads:
        if (over := load["Empty"] - load["Batch"] - limit) > 0:
            yield (
                f"  Load {load['Load']} (truck {load['Truck']}, layer {load['Layer']})"
                f" fails by {duration(over)}: it is {load['Age']} old when discharged"
                f" (limit {duration(limit)})."
            )

    limit = job["max_uncovered_minutes"] * 60
    for layer, time in enumerate(uncovered, 1):
        if time > limit:
            yield (
                f"  Layer {layer} fails by {duration(time - limit)}: it takes {duration(time)}"
                f" to be covered by layer {layer + 1} (limit {duration(limit)})."
            )


def has_unsettled_failure(job, loads, uncovered):
    unplaced = volumes_left(job, [entry for entry in job.get("sent", []) if "unload" in entry])
    ages = [load["Empty"] - load["Batch"] for load in loads if not load["is_placed"]]
    covers = [time for time, above in zip(uncovered, unplaced[1:]) if above]
    return (
        max(ages, default=0) > job["max_load_age_minutes"] * 60
        or max(covers, default=0) > job["max_uncovered_minutes"] * 60
    )


def check_success(job, loads, uncovered, lines):
    """Returns the lines that follow the figures."""
    count, end = re.fullmatch(r"Workable: (.*), and the pour is finished at (.*)\.", lines[0]).groups()
    assert count == ("1 load" if len(loads) == 1 else f"{len(loads):,} loads")
    assert seconds(end) == max(load["Empty"] for load in loads)

    oldest = duration(max(load["Empty"] - load["Batch"] for load in loads))
    limit = duration(job["max_load_age_minutes"] * 60)
    figures = [f"The oldest load is {oldest} old (limit {limit})."]
    if uncovered:
        limit = duration(job["max_uncovered_minutes"] * 60)
        figures.append(f"The slowest layer is covered in {duration(max(uncovered))} (limit {limit}).")
    assert lines[1 : 1 + len(figures)] == figures
    return lines[1 + len(figures) :]


def check_size_note(job, lines):
    def least_age(volume):
        moving = time_for(volume, job["batching_per_hour"]) + time_for(volume, job["unloading_per_hour"])
        return moving + job["minutes_to_site"] * 60

    limit, smallest = job["max_load_age_minutes"] * 60, min_load(job)
    capacities = [truck["capacity"] for truck in job["trucks"] if not truck.get("out_of_service")]
    lacking = max(volumes_left(job, job.get("sent", [])))
    if not lacking or least_age(min(lacking, max(capacities))) <= limit:
        assert lines == []
    elif least_age(smallest) > limit:
        time = duration(least_age(smallest))
        assert lines == [f"No load can meet the age limit: even the smallest takes {time}."]
    else:
        [line] = lines
        volume = amount(re.fullmatch(r"The age limit only allows loads of up to (.*)\.", line)[1])
        assert least_age(volume) <= limit < least_age(volume + HUNDREDTH)


def check_output(job, result):
    assert result.stderr == ""
    heading, *warning, load_table, layer_table = result.stdout.split("\n\n")
    lines = heading.splitlines()
    loads = check_loads(job, load_table)
    uncovered = check_layers(job, loads, layer_table)
    failures = list(failure_lines(job, loads, uncovered))
    if failures:
        expected = ["No workable schedule was found. In the closest one:", *failures]
        assert lines[: len(expected)] == expected
        assert result.returncode == 1
        assert warning == [WARNING if has_unsettled_failure(job, loads, uncovered) else GO_AHEAD]
        check_size_note(job, lines[len(expected) :])
    else:
        assert (result.returncode, warning) == (0, [])
        check_size_note(job, check_success(job, loads, uncovered, lines))


def check_sheet(job, full, name, sheet):
    """Compares a run with --truck to the run without it."""
    *heading, load_table, _ = full.stdout.split("\n\n")
    assert sheet.returncode == full.returncode
    assert sheet.stderr == ("\n\n".join(heading) + "\n" if full.returncode else "")

    expected = []
    for load, entry in zip_longest(rows(load_table, LOAD_COLUMNS), job.get("sent", []), fillvalue={}):
        if load["Truck"] == name and "unload" not in entry:
            load["Empty by"] = clock(seconds(load["Batch"]) + int(job["max_load_age_minutes"] * 60))
            expected.append([load[column] for column in SHEET_COLUMNS])

    if expected:
        title, table = sheet.stdout.split("\n\n")
        assert title == f"Truck {name}: {len(expected):,} load{'' if len(expected) == 1 else 's'}."
        assert split_table(table) == [SHEET_COLUMNS, *expected]
    else:
        assert sheet.stdout == f"Truck {name}: no loads.\n"
