#!/usr/bin/env python3
# Checks that the built program, $PROGRAM, finds the wings of insects that aren't the example's fly.
import random

from footage import WINGBEAT, any_pose, count_right, film, fit, fly


def moth():
    rig = fly()
    rig["wing"]["shape"] = [
        {"center": [0.2, 1.4, 0], "radii": [0.8, 1.4, 0.02]},
        {"center": [-0.8, 1, 0], "radii": [0.9, 1, 0.02]},
    ]
    return rig


# Each wing is one to three flat ellipsoids, and may be narrower than the body or far broader.
def any_insect():
    rig = fly()
    breadth = random.uniform(0.3, 1)
    rig["body_scale"] = random.uniform(0.6, 1.2)
    rig["wing"]["shape"] = []
    for i in range(random.randint(1, 3)):
        length, behind = random.uniform(1, 1.3), i * breadth / 2
        radii = [breadth * random.uniform(0.7, 1), length, 0.02]
        rig["wing"]["shape"].append({"center": [-behind, length, 0], "radii": radii})
    return rig


def right_frames(rig, poses):
    return count_right(fit(rig, film(rig, poses)), poses)


random.seed(1)
right = right_frames(moth(), WINGBEAT), right_frames(moth(), [any_pose(moth()) for _ in range(100)])
assert right[0] == 12 and right[1] >= 90, right

# Whatever the insect's shape, nine random poses in ten are right.
insects = [any_insect() for _ in range(10)]
right = [right_frames(rig, [any_pose(rig) for _ in range(40)]) for rig in insects]
assert min(right) >= 36, right
