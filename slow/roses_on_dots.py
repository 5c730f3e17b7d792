#!/usr/bin/env python3
"""Repairs four roses among a thousand dots, which takes up to a minute for each seed.

The gate doesn't run this. Run it as `PROGRAM=tmp/main slow/roses_on_dots.py`.
"""
import sys
from concurrent.futures import ThreadPoolExecutor
from pathlib import Path

sys.path.append(str(Path(__file__).resolve().parent.parent / "test"))
from running import OCTAGON, SQUARE, check_no_flaw_shows, design_of, motif_of

roses, dots = motif_of("rose", 4, OCTAGON, 80), motif_of("dot", 1000, SQUARE, 2)
design = design_of(300, "half-drop", roses, dots)
list(ThreadPoolExecutor().map(lambda seed: check_no_flaw_shows(design, seed), (1, 2, 3)))
