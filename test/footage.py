# Helps a script to film a rig's insect with the built program, $PROGRAM, and to judge its fits.
import csv
import json
import os
import random
import subprocess
import tempfile
from pathlib import Path

EXAMPLE = Path(__file__).resolve().parent.parent / "example"
HEADER, *ROWS = (EXAMPLE / "wingbeat.csv").read_text().splitlines()
WINGBEAT = [[float(cell) for cell in row.split(",")[1:]] for row in ROWS]
WING_ANGLES = HEADER.split(",")[7:]
LIMITS = ["x", "y", "z", "yaw", "pitch", "roll"] + ["stroke", "elevation", "wing_pitch"] * 2


def run(*arguments):
    command = [os.environ["PROGRAM"], *arguments]
    return subprocess.run(command, text=True, capture_output=True, check=True)


# Returns the example's rig, with these fields changed in every camera.
def fly(**camera_fields):
    rig = json.loads((EXAMPLE / "fly.json").read_text())
    for camera in rig["cameras"]:
        camera.update(camera_fields)
    return rig


def any_pose(rig):
    return [round(random.uniform(*rig["limits"][axis]), 3) for axis in LIMITS]


def save_rig(rig):
    Path("rig.json").write_text(json.dumps(rig))
    return "rig.json"


# Returns a new folder of masks, whose frames are numbered from 0.
def film(rig, poses):
    rows = [",".join(map(str, [frame] + pose)) for frame, pose in enumerate(poses)]
    Path("poses.csv").write_text("\n".join([HEADER] + rows))
    folder = Path(tempfile.mkdtemp(dir="."))
    run("draw", save_rig(rig), "poses.csv", "--out", folder)
    return folder


def rows_of(report):
    return list(csv.DictReader(report.splitlines()))


def fit(rig, masks):
    return rows_of(run("fit", save_rig(rig), masks).stdout)


# Counts the frames that have all six wing angles, each within 5 degrees of the one that was filmed.
def count_right(rows, poses):
    assert len(rows) == len(poses)
    return sum(
        all(
            row[angle] != "unknown" and abs(float(row[angle]) - truth) <= 5
            for angle, truth in zip(WING_ANGLES, pose[6:])
        )
        for row, pose in zip(rows, poses)
    )
