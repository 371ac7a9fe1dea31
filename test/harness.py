"""How the scripts in this folder write a pour, and run the built program on it."""
import json
import os
import subprocess
from concurrent.futures import ThreadPoolExecutor

# For a pour that should be answered in seconds. It's many times that, so that a slow machine passes.
TIME_LIMIT = 60


def pour(layers, capacities, batching=60, unloading=40, points=1, age=90, uncovered=120, out=25, back=20, **more):
    """Its trucks are T0, T1 and so on. Any other field is given by its name in the file."""
    return {
        "layers": layers,
        "trucks": [{"name": f"T{i}", "capacity": c} for i, c in enumerate(capacities)],
        "batching_per_hour": batching,
        "unloading_per_hour": unloading,
        "unloading_points": points,
        "minutes_to_site": out,
        "minutes_to_plant": back,
        "max_load_age_minutes": age,
        "max_uncovered_minutes": uncovered,
        **more,
    }


def clock(time):
    """Writes a number of seconds since midnight as a time."""
    days, rest = divmod(time, 86400)
    return f"{rest // 3600:02}:{rest // 60 % 60:02}:{rest % 60:02}" + (f"+{days}d" if days else "")


def run(*args, job=None, stdout=subprocess.PIPE, timeout=None):
    """Any job goes to the program's standard input."""
    return subprocess.run(
        [os.environ["PROGRAM"], *args],
        input="" if job is None else json.dumps(job),
        stdout=stdout,
        stderr=subprocess.PIPE,
        text=True,
        timeout=timeout,
    )


def in_parallel(function, items):
    with ThreadPoolExecutor(4) as pool:
        return list(pool.map(function, items))
