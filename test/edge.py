#!/usr/bin/env python3
# Checks what the built program, $PROGRAM, makes of a fly at the edge of the cameras' views, against
# a model of the rule that shares no code with it.
import random
from math import cos, radians, sin

from footage import HEADER, any_pose, film, fly, rows_of, run, save_rig

COLUMNS = HEADER.split(",")[1:]


def roaming_fly():
    rig = fly()
    rig["limits"].update(x=[-5, 5], y=[-5, 5], z=[-5, 5])
    return rig


def in_lab(point, pose):
    x, y, z = point
    yaw, pitch, roll = map(radians, pose[3:6])
    y, z = y * cos(roll) - z * sin(roll), y * sin(roll) + z * cos(roll)
    x, z = x * cos(pitch) - z * sin(pitch), x * sin(pitch) + z * cos(pitch)
    x, y = x * cos(yaw) - y * sin(yaw), x * sin(yaw) + y * cos(yaw)
    return x + pose[0], y + pose[1], z + pose[2]


def is_in_image(camera, x, y, z):
    right, up, nearer = {"front": (y, z, x), "side": (x, z, -y), "top": (x, y, z)}[camera["name"]]
    scale = camera["pixels_per_mm"] * (1 if camera["telecentric"] else 150 / (150 - nearer))
    across = camera["width"] / 2 + camera["shift"][0] + right * scale
    down = camera["height"] / 2 + camera["shift"][1] - up * scale
    return 0 <= across < camera["width"] and 0 <= down < camera["height"]


def is_out_of_view(rig, row):
    if row["x"] == "unknown":
        return False
    pose = [float(row[column]) for column in COLUMNS[:6]]
    centers = [in_lab([rig["body_scale"] * n for n in piece["center"]], pose) for piece in rig["body"]]
    seeing = sum(all(is_in_image(camera, *center) for center in centers) for camera in rig["cameras"])
    return seeing < min(2, len(rig["cameras"]))


# Just the frames that are out of view, before or after rounding, lose their numbers and are named.
def check(rig, places):
    masks = film(rig, [any_pose(rig) for _ in range(60)])
    command = ["fit", save_rig(rig), masks, "--attempts", "2"]
    rounding = command + ["--angle-decimals", places]
    result = run(*rounding)
    bests, kept = (run(*options, "--keep-poor-fits") for options in (command, rounding))
    assert not bests.stderr and not kept.stderr

    named = dict(line.split(" ", 3)[2:] for line in result.stderr.splitlines())
    assert len(named) == len(result.stderr.splitlines()) and list(named) == sorted(named, key=int)
    for row, best, rounded in zip(*(rows_of(report.stdout) for report in (result, bests, kept))):
        flaw = named.get(row["frame"])
        if not (flaw or "").startswith("is a poor fit"):
            is_out = is_out_of_view(rig, best) or is_out_of_view(rig, rounded)
            assert flaw == ("is out of view" if is_out else None), (rig, row)
        if flaw:
            assert list(row.values())[2:] == ["unknown"] * 12 + ["0", "0", rounded["trials"]], row
        else:
            assert row == rounded, row
    assert 0 < result.stderr.count("out of view") < 50, result.stderr


# The left wing of this pose is in no image.
pose = [3.48, -3.898, 3.069, 171.899, 34.474, 15.556, 6.069, -24.324, 56.25, 80.396, -22.262, 63.308]
result = run("fit", save_rig(roaming_fly()), film(roaming_fly(), [pose]))
assert list(rows_of(result.stdout)[0].values())[2:14] == ["unknown"] * 12, result
assert result.stderr == "wingpose: frame 0 is out of view\n", result

random.seed(1)
for camera_count in (1, 2, 3):
    for places in ("0", "3"):
        rig = dict(roaming_fly(), body_scale=random.uniform(0.9, 1.2))
        rig["cameras"] = random.sample(rig["cameras"], camera_count)
        for camera in rig["cameras"]:
            camera.update(width=random.randint(280, 360), height=random.randint(280, 360))
            camera.update(telecentric=random.random() < 0.5)
            camera.update(shift=[random.uniform(-20, 20), random.uniform(-20, 20)])
        check(rig, places)
