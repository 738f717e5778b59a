# Reviews
These describe the program as it was. Bugs 1, 2, 4, 5 and 6 have since been fixed, and README.md lists
what remains under Limits.

## 2027-01-07, at fd84d54
I found three bugs. The commands run from the project's top, after `stet build`.

### 1. `calibrate` changes the wings' scale and hinge when no frame shows a wing
The input is a broad-bodied insect that's 15% larger than its model, at rest with its wings folded.
Its masks are the same bytes as those of the insect with no wings.

    sed 's/\[-1, 0, -0.12\], "radii": \[0.75, 0.38, 0.38\]/[-1.1, 0, 0], "radii": [1.7, 1.1, 1.2]/' \
      example/fly.json > tmp/rig.json
    sed 's/"body":/"body_scale": 1.15, &/' tmp/rig.json > tmp/real.json
    sed -E '2,$s/(,[^,]*){6}$/,-88,-38,90,-88,-38,90/' example/wingbeat.csv > tmp/folded.csv
    tmp/main draw tmp/real.json tmp/folded.csv --out tmp/resting
    tmp/main calibrate tmp/rig.json tmp/resting --out tmp/new.json
    tmp/main draw tmp/real.json example/wingbeat.csv --out tmp/flying
    tmp/main fit tmp/new.json tmp/flying

**Right:** `wing_scale` stays 1, and `hinge` stays `[0.05, 0.33, 0.28]`. NOTES.md says that a number
that the sample says nothing of, "such as the scale of wings that never show, keeps its value".

**Seen:** it saves a `wing_scale` of 0.9254 and a `hinge` of `[-0.184, -0.003, -0.143]`, and exits
with 0. Its table looks like a success, with the total falling from 87,332 to 190. Yet with the new
rig, every wing in the sample is unknown. Once the insect flies, a frame's worst wing angle is
typically 95° out, with no warning. That's 10° without calibrating, and 0.2° with just those two
fields put back. `--out` may be the rig itself, and then the measured hinge is lost.

On samples of 16 random resting poses, the scale or the hinge changed in 3 of 8 runs with the body 10%
too large, in 4 of 8 at 15%, and in none of 8 at 5%.

### 2. A wing that's in none of the images gets angles
The input is the example's fly at the edge of the cameras' views, with an exact model, clean masks and
the default options. With `unknown` for its left wing, `draw` makes the same bytes.

    sed 's/\[-1.2, 1.2\]/[-5, 5]/g' example/fly.json > tmp/wide.json
    head -n 1 example/wingbeat.csv > tmp/edge.csv
    echo 1,3.48,-3.898,3.069,171.899,34.474,15.556,6.069,-24.324,56.25,80.396,-22.262,63.308 \
      >> tmp/edge.csv
    tmp/main draw tmp/wide.json tmp/edge.csv --out tmp/edge
    tmp/main fit tmp/wide.json tmp/edge

**Right:** the left wing is `unknown`. README.md says that "a wing that the silhouettes don't show has
`unknown` for its angles". The true pose without that wing is within the limits, and scores 0.

**Seen:** the left wing is `-81.137,-39.994,126.587`, with 2,069 pixels. The yaw is 8 and not 172, the
right stroke is -20 and not 80, and the score is 879. There's no warning, and `--attempts 100` gives
much the same. Of 131 random poses within those limits that had a wing in no image, 15 gave that wing
angles, and as many did with `--attempts 24`.

### 3. A failed `calibrate` deletes a link, and leaves the new rig behind
The input is an `--out` that's a link to a file that doesn't exist yet, and a table that can't be
printed.

    tmp/main draw example/fly.json example/wingbeat.csv --out tmp/masks
    ln -s later.json tmp/current.json
    tmp/main calibrate example/fly.json tmp/masks --out tmp/current.json > /dev/full

**Right:** the link is still there, and tmp/later.json isn't. By rule 12 of NOTES.md, a calibration that
fails leaves its output file alone.

**Seen:** it exits with 2, the link is gone, and tmp/later.json holds the new rig. This one is minor.

### For the owner to decide
These may be deliberate, but each can give a user wrong numbers with no warning. Should it warn, or say
unknown?
- **An insect that's outside the rig's limits.** Fit the example's wingbeat with a `stroke` limit of
  ±60, where it really reaches 75. Frame 6 gets a left pitch of 47 for a true 128, and no angle in that
  row is at a limit. With a `pitch` limit of 35 for a true 45, all 12 frames have a wing over 5° out.
- **One camera.** For each of the example's cameras alone, 32 to 48 of 100 random poses had a wing over
  5° out. On the insect of bug 1 at its model's size, 4 of 1,000 frames gave angles to a wing that was
  hidden behind the body, which SPEC.md rules out. With two or three cameras, none of 1,500 did.
- **A fly that only one of three cameras still sees** is as unreliable, and README.md doesn't say so.
  With the wingbeat moved to x = 6.5, and limits of ±8 on x, frame 4 is reported at x = -4.967, with a
  yaw of 145 for a true 26.5, and with both wings.
- **An insect that's 10% larger than its model,** and not calibrated. Hidden wings got angles in 23 of
  100 frames, as README.md warns.
- **A mask from the wrong frame** in one camera isn't a poor fit. With frame 1's top view in frame 2,
  the wings' pitches were 32° and 39° out.
- **Masks named `.PBM`** in every camera's folder are passed over in silence, as NOTES.md allows.

NOTES.md's open questions on rounding still need answers too. The three that I tried behave as it says:
the score is the rounded pose's, a limit isn't passed, and an angle pinned at 47.5 refuses N = 0.

### What else I tried, and found nothing wrong with
- 1,660 random odd rigs, with 1 to 4 cameras, images from 1 pixel wide, pinned and wrapping limits,
  ruined masks and each `--angle-decimals`. In 4,644 frames, each score equaled my own counts of the
  redrawn masks and of the picture, `--no-abandon` changed nothing, and each angle had its places, with
  no minus on zero. In 832 calibrations of those rigs, each total after was `fit`'s and was no higher.
- Calibrating with 3 of 16 frames empty, white, black, swapped or noise, and on one core against four.
- Masks that were cut short, doubled, empty, missing, linked, or in P1 with comments. Frame names with
  commas, quotes, line breaks, 251 letters or bytes that aren't UTF-8. Byte order marks, repeated
  fields, and piping `fit` into `draw`.
- An `--out` that's a folder, a pipe, a link to a file or the rig itself, and a full or closed output.
- README.md's gaps of a thick tether and few attempts, which gave no hidden wing angles in 100 and 400
  frames.
- Three images 65,535 pixels square took 13 s. Two frames of a fly at 500 pixels to the millimeter took
  2 s to fit, and 20 s to calibrate.

## 2027-01-07, a second review, at 3c23a2d
The code hasn't changed since the review above, so its bugs stand. I looked elsewhere, and found three
more. The commands run from the project's top, after `stet build`.

### 4. Broad wings get wrong angles in a third of frames
The input is the example with a moth's forewing and hindwing, 1.6 and 1.8 mm broad. It has the three
cameras, an exact model, clean masks and the default options.

    sed -e 's/\[0, 1.15, 0\], "radii": \[0.2, 1.2,/[0.2, 1.4, 0], "radii": [0.8, 1.4,/' \
      -e 's/\[-0.28, 1.45, 0\], "radii": \[0.46, 0.95,/[-0.8, 1, 0], "radii": [0.9, 1,/' \
      example/fly.json > tmp/moth.json
    tmp/main draw tmp/moth.json example/wingbeat.csv --out tmp/moth
    tmp/main fit tmp/moth.json tmp/moth

**Right:** the poses of example/wingbeat.csv, which are within the limits and score 0. README.md says that
the search can miss, but its figure is 2 frames in 400, which `--attempts 24` mends. It doesn't say that
other insects do worse.

**Seen:** frames 3, 5, 6, 8 and 10 each have a wing angle that's 56° to 132° out, with no warning. Frame 5
has a yaw of 163 for a true 27, and a right stroke of 76 for a true -36. Their scores are from 4,947 to
12,506. With `--attempts 24`, six frames are over 5° out, and with 100, three are.

Of 200 random poses, 69 were over 5° out, against 2 for the example's fly. It was 43 with 24 attempts, and
25 with 100. A small body does the same: with the example's wings and a `body_scale` of 0.5, it was 27 of
100.

### 5. Specks far from a small insect spoil its fit
The input is the example's fly in a corner of a 5 cm arena, where it's 34 pixels long. One of the three
cameras has 200 specks of 3 by 3 pixels, which cover 0.23% of its image.

    sed -e 's/320, "height": 320, "pixels_per_mm": 40/1024, "height": 768, "pixels_per_mm": 12/' \
      -e 's/\[-1.2, 1.2\]/[-25, 25]/g' example/fly.json > tmp/arena.json
    awk -F, -v OFS=, 'NR > 1 { $2 += 20; $3 += 20 } 1' example/wingbeat.csv > tmp/corner.csv
    tmp/main draw tmp/arena.json tmp/corner.csv --out tmp/dusty
    python3 - tmp/dusty/top/*.pbm <<'END'
    import random, sys
    for name in sys.argv[1:]:
        mask = bytearray(open(name, "rb").read())
        random.seed(1)
        for _ in range(200):
            at = -1 - random.randrange(128 * 766)
            for row in range(3): mask[at - 128 * row] |= 0b111
        open(name, "wb").write(mask)
    END
    tmp/main fit tmp/arena.json tmp/dusty

**Right:** about the poses of tmp/corner.csv, as without the specks, when every wing angle is within 5°.
README.md says that "specks and legs do little harm". The true poses score at most 1,800.

**Seen:** frames 5 to 8 have yaws of -59 to -152 for a true 27 or so, and wing angles to match, with no
warning. They score 2,303 to 2,638. Frames 7 and 8 stay wrong with `--attempts 100`.

With 300 such specks in all three cameras, 57 of 100 random poses were all unknown, though the fly was in
plain view. Only 6 of those were named as poor fits, so the rest look like empty frames. With 1,000 specks
of 2 by 2, 41 were all unknown, and 15 more were over 5° out. Without specks, none was unknown and 3 were
over 5° out. At 40 pixels to the millimeter, such specks did no harm, and nor did single pixels at any size.

### 6. `calibrate` shifts a camera that saw nothing
The input is a fly that's 4% larger than its model, and stays just outside the side camera's view. All of
that camera's masks are blank, and no camera is out of place.

    sed -e '/"top"/s/"width": 320/"width": 800/' -e 's/"x": \[-1.2, 1.2\]/"x": [-8, 8]/' \
      example/fly.json > tmp/long.json
    sed 's/"body":/"body_scale": 1.04, "wing_scale": 1.04, &/' tmp/long.json > tmp/larger.json
    awk -F, -v OFS=, 'NR > 1 { $2 = 6.8 } 1' example/wingbeat.csv > tmp/aside.csv
    tmp/main draw tmp/larger.json tmp/aside.csv --out tmp/aside
    tmp/main calibrate tmp/long.json tmp/aside --out tmp/moved.json
    tmp/main draw tmp/larger.json example/wingbeat.csv --out tmp/middle
    tmp/main fit tmp/moved.json tmp/middle

**Right:** the side camera's `shift` stays `[0, 0]`. NOTES.md says that a number that the sample says
nothing of keeps its value. Blank masks only say that the fly is out of view, which it is with no shift.

**Seen:** it saves `[9.93, 0]` and exits with 0, and the total falls from 10,422 to 93. Once the fly is in
all three views, 5 of 12 frames are over 5° out, and frame 9's right pitch is 138 for a true 43. None is
over 5° out without calibrating, or with that one shift put back. It's like bug 1, but rarer. I saw it in
two rigs of about 50, both with the fly just outside the view.

### For the owner to decide
Each of these gives wrong numbers with no warning. Should it warn?
- **Two cameras.** With each pair of the example's, 8 to 11 of 100 random poses were over 5° out, and with
  three cameras only 10° apart, 17 were. README.md only warns of a single camera.
- **A blank mask in one of two cameras** isn't always a poor fit. With limits of ±8 mm, the pose is put
  where that camera can't see it. Then 31 of 40 frames got numbers, and 25 were over 5° out. With three
  cameras, all 40 were poor fits.
- **A dark strip along an image's edge,** far from the fly. At 8 pixels wide, in one camera of 1,024 by 768,
  it put 5 of the wingbeat's 12 frames over 30° out. At 16 pixels, with limits of ±5 mm, all 12 were unknown,
  and none was a poor fit. README.md does say to remove anything broader than a leg.
- **Two flies in view.** In 19 of 100 frames, the angles were over 5° from both flies'.
- **An insect that's beyond `calibrate`'s range.** With one 1.5 times its model's size, it stops both scales
  at 1.25, shifts all three cameras about 20 pixels each way though none had moved, and exits with 0.
- **Limits with no room, after calibrating.** README.md says to leave some, but `calibrate` doesn't say how
  much. With two cameras 60 pixels off, the new rig put 25 of 60 random poses over 5° out. With 1 mm more
  room in `x`, `y` and `z`, it was 1.

### What else I tried, and found nothing wrong with
- The geometry, against a ray caster that I wrote from README.md's words. No pixel differed in 25 random
  rigs, with tilted, near, telecentric and shifted cameras, and both scales.
- Legs and specks on a beetle with hidden wings, and legs on a fly with no wings. A wing got angles in 2 of
  3,000 frames, both with legs 0.12 mm thick and an extra camera that magnifies little.
- Fitting with the body's origin at its head or tail, a dragonfly's abdomen, a pinned body, a thin tether,
  angles that wrap or nearly wrap, and insects a tenth and ten times the size.
- Calibrating an exact rig, a fly with legs, a pinned fly, a single frame or phase of the wingbeat, scales
  at the ends of their ranges, and the largest `--max-shift` and `--frames`.
- Odd numbers in rigs, tables and options, and tables with CRLF, blank lines, and repeated or ragged
  columns. Empty paths, `-`, a rig from a pipe, and links within and out of MASKS. A replaced rig keeps its
  permissions, and SIGINT, SIGTERM and SIGHUP stop `calibrate` at once and leave it alone.
- 20,000 small frames, with pictures and one attempt, came out in order in 2 minutes and about 30 MB.
  Calibrating with 24 cameras, 203 ellipsoids or 400 frames took under 50 s each.
