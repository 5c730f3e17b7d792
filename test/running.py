"""Makes designs for the scripts, and runs the built program on them. It shares no code with it."""
import json
import os
import subprocess
import tempfile
from pathlib import Path

DESIGNS = Path(__file__).resolve().parent.parent / "designs"
OCTAGON = [(0.3, 0), (0.7, 0), (1, 0.3), (1, 0.7), (0.7, 1), (0.3, 1), (0, 0.7), (0, 0.3)]
SQUARE = [(0, 0), (1, 0), (1, 1), (0, 1)]
FROM_OWN_LAYOUT = "--from", "out/layout.json"
EASY_TO_SEE = 100  # This is a flaw's score.


def sample(name, scale=1, copies=1):
    design = json.loads((DESIGNS / f"{name}.json").read_text())
    design["tile"]["width"] *= scale
    design["tile"]["height"] *= scale
    for motif in design["motifs"]:
        motif["quantity"] *= copies
    return design


def motif_of(name, quantity, shape, size):
    return {"name": name, "quantity": quantity, "points": [[x * size, y * size] for x, y in shape]}


def design_of(side, repeat, *motifs, clearance=3):
    tile = {"width": side, "height": side, "repeat": repeat}
    return {"tile": tile, "clearance": clearance, "motifs": motifs}


def run(design, *options, folder="."):
    """Runs the built program, which saves in the folder's out/, and returns its report."""
    source = Path(folder, "design.json")
    source.write_text(json.dumps(design))
    command = [os.environ["PROGRAM"], source, Path(folder, "out"), *options]
    return subprocess.check_output(command).decode()


def saved_copies():
    return json.loads(Path("out/layout.json").read_text())["copies"]


def report_on(design, seed, *options):
    """Runs in a folder of its own, and keeps no file, so several of these can run at once."""
    with tempfile.TemporaryDirectory() as folder:
        return run(design, "--seed", str(seed), *options, folder=folder)


def check_no_flaw_shows(design, seed):
    report = report_on(design, seed)
    if not report.endswith("No flaws remain.\n"):
        worst = report.split("Remaining flaws, by score:")[1].split()[0]
        assert int(worst) < EASY_TO_SEE, (report, seed, design)
