#!/usr/bin/env python3
"""Makes a refused call panic instead, in a copy of the package, and expects the proofs to fail.

Run it from the package's folder. It takes some minutes.
"""
import re
import shutil
import subprocess
import sys
import tempfile
from pathlib import Path

# Each is a call in bins.stet, and a condition under which it refuses. Only floats have no steps.
REFUSALS = [
    ("by_edges", "points.is_empty() and open == :neither"),
    ("by_edges", "points.size == 2 and points[1] < points[0]"),
    ("by_edges", "points.size == 1 and points[0] != points[0]"),
    ("by_edges", "points.size == 1 and keep.size == 1 and keep[0] != points[0]"),
    ("by_count", "items.is_empty() and min_size > 0"),
    ("by_count", "count == 0"),
    ("by_width", "items.is_empty() and min_size > 0"),
    ("by_width", "count == 0"),
    ("by_width", "count == 0 and min_size > 0"),
    ("by_width", "count == 0 and not K.has_steps"),
    ("by_width", "outliers < 0 and not K.has_steps"),
    ("by_width", "outliers > 0 and open == :neither and not K.has_steps"),
]


def is_caught(call, condition):
    with tempfile.TemporaryDirectory() as folder:
        copy = Path(folder, "bins")
        shutil.copytree(".", copy, ignore=shutil.ignore_patterns(".git", "tmp", "out"))
        source = (copy / "bins.stet").read_text()
        body = source.index(" {\n", source.index(f"pub fn {call}<")) + len(" {\n")
        planted = f'  if {condition} {{ panic("planted") }}\n'
        (copy / "bins.stet").write_text(source[:body] + planted + source[body:])
        proof = subprocess.run(["stet", "prove"], cwd=copy, capture_output=True, text=True)

    # A failure for any other reason would show nothing.
    line = source[:body].count("\n") + 1
    is_named = re.search(rf"panics? at bins\.stet:{line}\b", proof.stdout + proof.stderr) is not None
    return proof.returncode != 0 and is_named


missed = 0
for call, condition in REFUSALS:
    caught = is_caught(call, condition)
    print(f"{'caught' if caught else 'MISSED'}: {call} panics if {condition}", flush=True)
    missed += not caught

sys.exit(1 if missed else 0)
