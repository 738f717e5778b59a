#!/usr/bin/env python3
# Checks that dust doesn't keep the built program, $PROGRAM, from fitting a small fly in a large arena.
import random

from footage import WINGBEAT, any_pose, count_right, film, fit, fly

WIDTH, HEIGHT = 1024, 768


def arena():
    rig = fly(width=WIDTH, height=HEIGHT, pixels_per_mm=12)
    rig["limits"].update(x=[-25, 25], y=[-25, 25], z=[-25, 25])
    return rig


def add_specks(path, count, side):
    mask = bytearray(path.read_bytes())
    for _ in range(count):
        left, top = random.randrange(WIDTH - side), random.randrange(HEIGHT - side)
        for y in range(top, top + side):
            for x in range(left, left + side):
                mask[((y - HEIGHT) * WIDTH + x) // 8] |= 0x80 >> x % 8
    path.write_bytes(mask)


# About as many frames are right with the dust as without it, and no more have lost the fly.
def check(rig, poses, cameras, count, side):
    masks = film(rig, poses)
    clean = fit(rig, masks)
    for path in sorted(masks.glob(f"{cameras}/*")):
        add_specks(path, count, side)
    dusty = fit(rig, masks)
    right = [count_right(rows, poses) for rows in (clean, dusty)]
    lost = [sum(row["x"] == "unknown" for row in rows) for rows in (clean, dusty)]
    assert right[1] >= right[0] - len(poses) // 20 and lost == [0, 0], (count, side, right, lost)


random.seed(1)
check(arena(), [[x + 20, y + 20, *rest] for x, y, *rest in WINGBEAT], "top", 200, 3)
check(arena(), [any_pose(arena()) for _ in range(100)], "*", 300, 3)

# That goes for specks of any size and number that cover up to 1% of an image.
for side in (2, 3, 4, 5):
    count = int(random.uniform(0.002, 0.01) * WIDTH * HEIGHT / side**2)
    check(arena(), [any_pose(arena()) for _ in range(60)], "*", count, side)

# It also goes for a camera that sees nothing but dust, while the other two see the fly.
for camera in range(3):
    rig = arena()
    rig["cameras"][camera]["shift"] = [2 * WIDTH, 0]
    check(rig, [any_pose(rig) for _ in range(60)], rig["cameras"][camera]["name"], 300, 3)
