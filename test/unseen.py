#!/usr/bin/env python3
# Checks that the built program, $PROGRAM, doesn't calibrate what its sample doesn't show.
import json
import random
from pathlib import Path

from footage import any_pose, film, fly, run, save_rig


def calibrated(model, masks):
    run("calibrate", save_rig(model), masks, "--out", "new.json")
    return json.loads(Path("new.json").read_text())


# The insect has a broad body of another size than its model's, and shows no wing.
def check_resting(size):
    model = fly()
    model["body"][2] = {"center": [-1.1, 0, 0], "radii": [1.7, 1.1, 1.2]}
    poses = [any_pose(model)[:6] + ["unknown"] * 6 for _ in range(random.randint(1, 8))]
    new = calibrated(model, film(dict(model, body_scale=size), poses))
    assert (new["wing_scale"], new["wing"]) == (1, model["wing"]), (size, new["wing_scale"], new["wing"])
    assert abs(new["body_scale"] - size) < 0.01, (size, new["body_scale"])


random.seed(1)
for _ in range(8):
    check_resting(random.uniform(1.05, 1.25))
