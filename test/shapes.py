#!/usr/bin/env python3
# Checks that the built program, $PROGRAM, finds the wings of insects that aren't the example's fly.
import random

from footage import WINGBEAT, any_pose, count_right, film, fit, fly


def moth():
    rig = fly()
    rig["wing"]["shape"] = [
        {"center": [0.2, 1.4, 0], "radii": [0.8, 1.4, 0.02]},
        {"center": [-0.8, 1, 0], "radii": [0.9, 1, 0.02]},
    ]
    return rig


def right_frames(rig, poses):
    return count_right(fit(rig, film(rig, poses)), poses)


random.seed(1)
right = right_frames(moth(), WINGBEAT), right_frames(moth(), [any_pose(moth()) for _ in range(100)])
assert right[0] == 12 and right[1] >= 90, right
