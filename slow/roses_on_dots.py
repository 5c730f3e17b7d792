#!/usr/bin/env python3
"""Repairs four roses among a thousand dots, which takes up to a minute for each seed.

The gate doesn't run this. Run it as `PROGRAM=tmp/main slow/roses_on_dots.py`.
"""
import json
import os
import subprocess
import tempfile
from concurrent.futures import ThreadPoolExecutor
from pathlib import Path

ROSE = [[24, 0], [56, 0], [80, 24], [80, 56], [56, 80], [24, 80], [0, 56], [0, 24]]
DESIGN = {
    "tile": {"width": 300, "height": 300, "repeat": "half-drop"},
    "clearance": 3,
    "motifs": [
        {"name": "rose", "quantity": 4, "points": ROSE},
        {"name": "dot", "quantity": 1000, "points": [[0, 0], [2, 0], [2, 2], [0, 2]]},
    ],
}


def check(seed):
    with tempfile.TemporaryDirectory() as folder:
        source = Path(folder, "design.json")
        source.write_text(json.dumps(DESIGN))
        command = [os.environ["PROGRAM"], source, Path(folder, "out"), "--seed", str(seed)]
        report = subprocess.check_output(command).decode()
    if not report.endswith("No flaws remain.\n"):
        worst = report.split("Remaining flaws, by score:")[1].split()[0]
        assert int(worst) < 100, report  # A flaw of 100 is easy to see.


list(ThreadPoolExecutor().map(check, (1, 2, 3)))
