#!/usr/bin/env python3
"""Tries each exit code of the built program, and compares the examples' output with expected/."""
import json
import os
from pathlib import Path

from harness import pour, run

HERE = Path(__file__).parent
EXAMPLES = HERE.parent / "examples"

for name, code in ("footing", 0), ("short-of-trucks", 1), ("breakdown", 0):
    with open("out", "wb") as out:
        result = run(EXAMPLES / f"{name}.json", stdout=out)
    assert result.returncode == code, result
    assert Path("out").read_bytes() == (HERE / "expected" / f"{name}.txt").read_bytes(), name

Path("tiny.json").write_text(json.dumps(pour([24, 24, 20_000], [0.01] * 4, out=20, back=15)))
result = run("tiny.json")
assert result.returncode == 2 and "over 1,000,000 loads" in result.stderr, result

result = run("missing")
assert result.returncode == 2 and "no such file or folder" in result.stderr, result

if os.access("/dev/full", os.W_OK):
    with open("/dev/full", "wb") as full:
        result = run(EXAMPLES / "footing.json", stdout=full)
    assert result.returncode == 3 and "output was lost" in result.stderr, result

result = run("--help")
assert result.returncode == 0 and "usage" in result.stdout, result
