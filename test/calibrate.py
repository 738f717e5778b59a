#!/usr/bin/env python3
# Calibrates the benchmark's knocked rig with the built program, $PROGRAM, and checks what it says
# against `fit`, the files and the poses that were filmed.
import json
import os
import shutil
import statistics
from pathlib import Path

from footage import WING_ANGLES, film_benchmark, rows_of, run

FRAMES = 100
SAMPLE = [k * FRAMES // 16 for k in range(16)]
CALIBRATE = ["calibrate", "rig.json", "masks", "--out"]


def table(*arguments, **options):
    return rows_of(run(*arguments, **options).stdout)


def fill(camera, frame, byte):
    Path(f"masks/{camera}/{frame}.pbm").write_bytes(b"P4\n1024 768\n" + byte * (128 * 768))


# Takes out the numbers that calibrating may change.
def pop_dials(rig):
    scales = [rig.pop("body_scale", 1), rig.pop("wing_scale", 1)]
    shifts = [number for camera in rig["cameras"] for number in camera.pop("shift", [0, 0])]
    return scales, rig["wing"].pop("hinge"), shifts


film_benchmark(FRAMES, "knocked")

# One frame of the sample is empty, and two are poor fits.
for camera in ("front", "side", "top"):
    fill(camera, SAMPLE[0], b"\x00")
fill("top", SAMPLE[5], b"\xff")
fill("side", SAMPLE[10], b"\x00")

rows = table(*CALIBRATE, "new.json", timeout=120)
before, after = (table("fit", rig, "masks") for rig in ("rig.json", "new.json"))
assert rows == [
    {"frame": str(i), "before": before[i]["score"], "after": after[i]["score"]} for i in SAMPLE
], rows

given, new = (json.loads(Path(rig).read_text()) for rig in ("rig.json", "new.json"))
(_, given_hinge, _), (scales, hinge, shifts) = pop_dials(given), pop_dials(new)
assert new == given
assert all(0.8 <= scale <= 1.25 for scale in scales) and all(abs(shift) <= 20 for shift in shifts)
assert all(abs(a - b) <= 0.75 / 4 for a, b in zip(hinge, given_hinge))

truths = rows_of(Path("poses.csv").read_text())
errors = [
    max(abs(float(row[angle]) - float(truth[angle])) for angle in WING_ANGLES)
    for row, truth in zip(after, truths)
    if row["x"] != "unknown"
]
assert len(errors) == FRAMES - 3 and statistics.median(errors) < 0.5, sorted(errors)

# One core writes the same rig as all of them.
if shutil.which("taskset"):
    one_core = ["taskset", "-c", str(min(os.sched_getaffinity(0)))]
    assert table(*CALIBRATE, "again.json", under=one_core) == rows
    assert Path("again.json").read_bytes() == Path("new.json").read_bytes()

# If the table can't be printed, the file is left as it was, whether or not there was one.
if os.path.exists("/dev/full"):
    text = Path("rig.json").read_bytes()
    for out in ("rig.json", "none.json"):
        with open("/dev/full", "w") as full:
            assert run(*CALIBRATE, out, "--frames", "2", stdout=full, check=False).returncode == 2
    assert Path("rig.json").read_bytes() == text and not Path("none.json").exists()
