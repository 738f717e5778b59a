#!/usr/bin/env python3
# Checks what the built program, $PROGRAM, makes of a fly at the edge of the cameras' views.
from footage import film, fly, rows_of, run, save_rig

rig = fly()
rig["limits"].update(x=[-5, 5], y=[-5, 5], z=[-5, 5])

# The left wing of this pose is in no image.
pose = [3.48, -3.898, 3.069, 171.899, 34.474, 15.556, 6.069, -24.324, 56.25, 80.396, -22.262, 63.308]
result = run("fit", save_rig(rig), film(rig, [pose]))
assert list(rows_of(result.stdout)[0].values())[2:14] == ["unknown"] * 12, result
assert result.stderr == "wingpose: frame 0 is out of view\n", result
