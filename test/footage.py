# Helps a script to film a rig's insect with the built program, $PROGRAM, and to judge its fits.
import csv
import json
import os
import random
import struct
import subprocess
import sys
import tempfile
import zlib
from pathlib import Path

PROGRAM = os.environ["PROGRAM"]
PROJECT = Path(__file__).resolve().parent.parent
EXAMPLE = PROJECT / "example"
HEADER, *ROWS = (EXAMPLE / "wingbeat.csv").read_text().splitlines()
WINGBEAT = [[float(cell) for cell in row.split(",")[1:]] for row in ROWS]
WING_ANGLES = HEADER.split(",")[7:]
BODY = ["x", "y", "z", "yaw", "pitch", "roll"]
LIMITS = BODY + ["stroke", "elevation", "wing_pitch"] * 2


# `under` is a command that starts the program, such as taskset.
def run(*arguments, under=(), stdout=subprocess.PIPE, check=True, timeout=None):
    command = [*under, PROGRAM, *arguments]
    return subprocess.run(
        command, text=True, stdout=stdout, stderr=subprocess.PIPE, check=check, timeout=timeout
    )


# Returns the example's rig, with these fields changed in every camera.
def fly(**camera_fields):
    rig = json.loads((EXAMPLE / "fly.json").read_text())
    for camera in rig["cameras"]:
        camera.update(camera_fields)
    return rig


# The fly with a body so broad that it hides a wing that's swung far back.
def beetle():
    rig = fly()
    rig["body"][2] = {"center": [-1.1, 0, 0], "radii": [1.7, 1.1, 1.2]}
    return rig


# Returns a random number within each of these limits.
def anywhere(rig, limits):
    return [round(random.uniform(*rig["limits"][name]), 3) for name in limits]


def any_pose(rig):
    return anywhere(rig, LIMITS)


def save_rig(rig):
    Path("rig.json").write_text(json.dumps(rig))
    return "rig.json"


# Returns a new folder of masks, whose frames are numbered from 0.
def film(rig, poses):
    rows = [",".join(map(str, [frame] + pose)) for frame, pose in enumerate(poses)]
    Path("poses.csv").write_text("\n".join([HEADER] + rows))
    folder = Path(tempfile.mkdtemp(dir="."))
    run("draw", save_rig(rig), "poses.csv", "--out", folder)
    return folder


# Makes the first frames of the benchmark here, as rig.json, poses.csv and masks/.
def film_benchmark(frames, *options):
    script = PROJECT / "bench" / "recording.py"
    subprocess.check_call([sys.executable, script, PROGRAM, ".", str(frames), *options])


def rows_of(report):
    return list(csv.DictReader(report.splitlines()))


def fit(rig, masks):
    return rows_of(run("fit", save_rig(rig), masks).stdout)


# Counts the frames that have all six wing angles, each within 5 degrees of the one that was filmed.
def count_right(rows, poses):
    assert len(rows) == len(poses)
    return sum(
        all(
            row[angle] != "unknown" and abs(float(row[angle]) - truth) <= 5
            for angle, truth in zip(WING_ANGLES, pose[6:])
        )
        for row, pose in zip(rows, poses)
    )


# Checks a PNG file's signature and checksums, and returns what its chunks of each kind hold, in order.
def png_chunks(path):
    chunks = {}
    with open(path, "rb") as file:
        assert file.read(8) == b"\x89PNG\r\n\x1a\n"
        while start := file.read(8):
            size, kind = struct.unpack(">I4s", start)
            body = file.read(size)
            assert file.read(4) == struct.pack(">I", zlib.crc32(kind + body))
            chunks[kind] = chunks.get(kind, b"") + body
    return chunks
