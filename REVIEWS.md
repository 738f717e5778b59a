# Reviews

## 2027-01-07, at fd84d54
I found three bugs. The commands run from the project's top, after `stet build`.

### 1. `calibrate` changes the wings' scale and hinge when no frame shows a wing
The input is a broad-bodied insect that's 15% larger than its model, at rest with its wings folded.
Its masks are the same bytes as those of the insect with no wings.

    sed 's/\[-1, 0, -0.12\], "radii": \[0.75, 0.38, 0.38\]/[-1.1, 0, 0], "radii": [1.7, 1.1, 1.2]/' \
      example/fly.json > tmp/rig.json
    sed 's/"body":/"body_scale": 1.15, &/' tmp/rig.json > tmp/real.json
    sed -E '2,$s/(,[^,]*){6}$/,-88,-38,90,-88,-38,90/' example/wingbeat.csv > tmp/folded.csv
    tmp/main draw tmp/real.json tmp/folded.csv --out tmp/resting
    tmp/main calibrate tmp/rig.json tmp/resting --out tmp/new.json
    tmp/main draw tmp/real.json example/wingbeat.csv --out tmp/flying
    tmp/main fit tmp/new.json tmp/flying

**Right:** `wing_scale` stays 1, and `hinge` stays `[0.05, 0.33, 0.28]`. NOTES.md says that a number
that the sample says nothing of, "such as the scale of wings that never show, keeps its value".

**Seen:** it saves a `wing_scale` of 0.9254 and a `hinge` of `[-0.184, -0.003, -0.143]`, and exits
with 0. Its table looks like a success, with the total falling from 87,332 to 190. Yet with the new
rig, every wing in the sample is unknown. Once the insect flies, a frame's worst wing angle is
typically 95° out, with no warning. That's 10° without calibrating, and 0.2° with just those two
fields put back. `--out` may be the rig itself, and then the measured hinge is lost.

On samples of 16 random resting poses, the scale or the hinge changed in 3 of 8 runs with the body 10%
too large, in 4 of 8 at 15%, and in none of 8 at 5%.

### 2. A wing that's in none of the images gets angles
The input is the example's fly at the edge of the cameras' views, with an exact model, clean masks and
the default options. With `unknown` for its left wing, `draw` makes the same bytes.

    sed 's/\[-1.2, 1.2\]/[-5, 5]/g' example/fly.json > tmp/wide.json
    head -n 1 example/wingbeat.csv > tmp/edge.csv
    echo 1,3.48,-3.898,3.069,171.899,34.474,15.556,6.069,-24.324,56.25,80.396,-22.262,63.308 \
      >> tmp/edge.csv
    tmp/main draw tmp/wide.json tmp/edge.csv --out tmp/edge
    tmp/main fit tmp/wide.json tmp/edge

**Right:** the left wing is `unknown`. README.md says that "a wing that the silhouettes don't show has
`unknown` for its angles". The true pose without that wing is within the limits, and scores 0.

**Seen:** the left wing is `-81.137,-39.994,126.587`, with 2,069 pixels. The yaw is 8 and not 172, the
right stroke is -20 and not 80, and the score is 879. There's no warning, and `--attempts 100` gives
much the same. Of 131 random poses within those limits that had a wing in no image, 15 gave that wing
angles, and as many did with `--attempts 24`.

### 3. A failed `calibrate` deletes a link, and leaves the new rig behind
The input is an `--out` that's a link to a file that doesn't exist yet, and a table that can't be
printed.

    tmp/main draw example/fly.json example/wingbeat.csv --out tmp/masks
    ln -s later.json tmp/current.json
    tmp/main calibrate example/fly.json tmp/masks --out tmp/current.json > /dev/full

**Right:** the link is still there, and tmp/later.json isn't. By rule 12 of NOTES.md, a calibration that
fails leaves its output file alone.

**Seen:** it exits with 2, the link is gone, and tmp/later.json holds the new rig. This one is minor.

### For the owner to decide
These may be deliberate, but each can give a user wrong numbers with no warning. Should it warn, or say
unknown?
- **An insect that's outside the rig's limits.** Fit the example's wingbeat with a `stroke` limit of
  ±60, where it really reaches 75. Frame 6 gets a left pitch of 47 for a true 128, and no angle in that
  row is at a limit. With a `pitch` limit of 35 for a true 45, all 12 frames have a wing over 5° out.
- **One camera.** For each of the example's cameras alone, 32 to 48 of 100 random poses had a wing over
  5° out. On the insect of bug 1 at its model's size, 4 of 1,000 frames gave angles to a wing that was
  hidden behind the body, which SPEC.md rules out. With two or three cameras, none of 1,500 did.
- **A fly that only one of three cameras still sees** is as unreliable, and README.md doesn't say so.
  With the wingbeat moved to x = 6.5, and limits of ±8 on x, frame 4 is reported at x = -4.967, with a
  yaw of 145 for a true 26.5, and with both wings.
- **An insect that's 10% larger than its model,** and not calibrated. Hidden wings got angles in 23 of
  100 frames, as README.md warns.
- **A mask from the wrong frame** in one camera isn't a poor fit. With frame 1's top view in frame 2,
  the wings' pitches were 32° and 39° out.
- **Masks named `.PBM`** in every camera's folder are passed over in silence, as NOTES.md allows.

NOTES.md's open questions on rounding still need answers too. The three that I tried behave as it says:
the score is the rounded pose's, a limit isn't passed, and an angle pinned at 47.5 refuses N = 0.

### What else I tried, and found nothing wrong with
- 1,660 random odd rigs, with 1 to 4 cameras, images from 1 pixel wide, pinned and wrapping limits,
  ruined masks and each `--angle-decimals`. In 4,644 frames, each score equaled my own counts of the
  redrawn masks and of the picture, `--no-abandon` changed nothing, and each angle had its places, with
  no minus on zero. In 832 calibrations of those rigs, each total after was `fit`'s and was no higher.
- Calibrating with 3 of 16 frames empty, white, black, swapped or noise, and on one core against four.
- Masks that were cut short, doubled, empty, missing, linked, or in P1 with comments. Frame names with
  commas, quotes, line breaks, 251 letters or bytes that aren't UTF-8. Byte order marks, repeated
  fields, and piping `fit` into `draw`.
- An `--out` that's a folder, a pipe, a link to a file or the rig itself, and a full or closed output.
- README.md's gaps of a thick tether and few attempts, which gave no hidden wing angles in 100 and 400
  frames.
- Three images 65,535 pixels square took 13 s. Two frames of a fly at 500 pixels to the millimeter took
  2 s to fit, and 20 s to calibrate.
