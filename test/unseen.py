#!/usr/bin/env python3
# Checks that the built program, $PROGRAM, doesn't calibrate what its sample doesn't show.
import json
import math
import random
from pathlib import Path

from footage import WINGBEAT, any_pose, beetle, count_right, film, fit, fly, run, save_rig


def calibrated(model, masks):
    run("calibrate", save_rig(model), masks, "--out", "new.json")
    return json.loads(Path("new.json").read_text())


# The insect has a broad body of another size than its model's, and shows no wing.
def check_resting(size):
    model = beetle()
    poses = [any_pose(model)[:6] + ["unknown"] * 6 for _ in range(random.randint(1, 8))]
    new = calibrated(model, film(dict(model, body_scale=size), poses))
    assert (new["wing_scale"], new["wing"]) == (1, model["wing"]), (size, new["wing_scale"], new["wing"])
    assert abs(new["body_scale"] - size) < 0.01, (size, new["body_scale"])


# The fly is larger than its model, and stays just outside one camera's view. That camera isn't moved,
# and the others stay in line with it, so the new rig still fits the fly once it's in all three views.
def check_aside(blind, axis, side, size):
    model = fly(width=800, height=800)
    model["cameras"][blind].update(width=320, height=320, shift=[random.randint(-5, 5), 0.125])
    model["limits"]["xyz"[axis]] = [-9, 9]
    real = dict(model, body_scale=size, wing_scale=size)
    for tenths in range(50, 90):
        poses = [pose[:axis] + [side * tenths / 10] + pose[axis + 1:] for pose in WINGBEAT]
        masks = film(real, poses)
        if all(is_blank(path) for path in masks.glob(model["cameras"][blind]["name"] + "/*")):
            break
    new = calibrated(model, masks)
    assert new["cameras"][blind]["shift"] == model["cameras"][blind]["shift"], new["cameras"]
    for camera, given in zip(new["cameras"], model["cameras"]):
        assert math.dist(camera["shift"], given.get("shift", [0, 0])) < 0.25, new["cameras"]
    assert count_right(fit(new, film(real, WINGBEAT)), WINGBEAT) == 12, new["cameras"]


def is_blank(path):
    return not any(path.read_bytes().split(b"\n", 2)[2])


random.seed(1)
for _ in range(8):
    check_resting(random.uniform(1.05, 1.25))

random.seed(1)
for blind in range(3):
    for axis in [axis for axis in range(3) if axis != blind]:
        check_aside(blind, axis, random.choice([-1, 1]), random.uniform(1.02, 1.1))
