#!/usr/bin/env python3
# Films a broad-bodied insect with its wings hidden, in random poses, and checks that the built
# program, $PROGRAM, gives them no angles. As in a real lab, the insect isn't quite its model's size.
import copy
import random

from footage import BODY, anywhere, beetle, film, fit

STROKES = ["left_stroke", "right_stroke"]
FOLDED = [-88, -38, 90]
FRAMES = 40
LONE_FRAMES = 100
SIZES = [0.96, 1, 1.02, 1.04]


def with_overview_camera(rig):
    overview = dict(rig["cameras"][2], name="overview", pixels_per_mm=5)
    return dict(rig, cameras=rig["cameras"] + [overview])


def resized(rig, size):
    rig = copy.deepcopy(rig)
    rig["wing"]["hinge"] = [size * length for length in rig["wing"]["hinge"]]
    for piece in rig["body"] + rig["wing"]["shape"]:
        for key in piece:
            piece[key] = [size * length for length in piece[key]]
    return rig


def contents(folder):
    return {path.relative_to(folder): path.read_bytes() for path in folder.glob("*/*")}


def check_both_hidden(model, size):
    real = resized(model, size)
    bodies = [anywhere(model, BODY) for _ in range(FRAMES)]
    masks = film(real, [body + FOLDED * 2 for body in bodies])
    assert contents(masks) == contents(film(real, [body + ["unknown"] * 6 for body in bodies]))
    rows = fit(model, masks)
    guessed = [row for row in rows if {row["left_stroke"], row["right_stroke"]} != {"unknown"}]
    assert not guessed, f"at size {size}, {len(guessed)} frames have a hidden wing's angles"
    assert len(rows) == FRAMES and all(row["x"] != "unknown" for row in rows)


# A wing that's near the body's midline could be either one, on a body that has rolled.
def check_one_hidden(model, size):
    real = resized(model, size)
    poses, shown = [], []
    for frame in range(LONE_FRAMES):
        body = anywhere(model, BODY)
        stroke = round(random.choice([-1, 1]) * random.uniform(70, 90), 3)
        spread = [stroke, round(random.uniform(10, 40), 3)] + anywhere(model, ["wing_pitch"])
        for table, hidden in [(poses, FOLDED), (shown, ["unknown"] * 3)]:
            table.append(body + (spread + hidden if frame % 2 else hidden + spread))
    masks = film(real, poses)
    assert contents(masks) == contents(film(real, shown))
    rows = fit(model, masks)
    guessed = [row for i, row in enumerate(rows) if row[STROKES[i % 2]] != "unknown"]
    assert not guessed, f"at size {size}, {len(guessed)} frames have the wrong wing's angles"

    # Calling every lone wing unknown won't do.
    found = [row for i, row in enumerate(rows) if row[STROKES[1 - i % 2]] != "unknown"]
    assert len(found) >= (LONE_FRAMES if size == 1 else LONE_FRAMES // 2), (size, len(found))


random.seed(1)
for size in SIZES:
    check_both_hidden(beetle(), size)
    check_both_hidden(with_overview_camera(beetle()), size)
for size in SIZES:
    check_one_hidden(beetle(), size)
