# wingpose
wingpose is a command for researchers who film a flying insect from several sides. Their cameras give
black silhouettes, but what they need are the angles of the wings. It takes those silhouettes, the
cameras' positions and a simple jointed model of the insect, and reports the pose of the body and both
wings in each frame.

For each frame it draws about 50,000 trial poses straight into packed bits, counts the pixels that
disagree with the silhouettes, and keeps the best pose that it found. That pose can be wrong, so read
[Limits](#limits) before you rely on it.

## Fitting a recording
Run these from the project's top. They build the program, draw the silhouettes of one wingbeat of the
example's fly, and then recover its poses from those silhouettes alone.

    stet build -o tmp/wingpose
    tmp/wingpose draw example/fly.json example/wingbeat.csv --out tmp/masks
    tmp/wingpose fit example/fly.json tmp/masks --pictures tmp/pictures > tmp/poses.csv

The report, tmp/poses.csv, has a row for each of the 12 frames. It begins:

    frame,score,x,y,z,yaw,pitch,roll,left_stroke,left_elevation,left_pitch,right_stroke,right_elevation,right_pitch,left_pixels,right_pixels,trials
    1,0,0.000,-0.100,0.100,25.001,44.995,4.008,65.002,17.000,89.992,56.996,16.999,89.988,2480,2401,46488
    2,8,0.020,-0.090,0.100,25.471,45.006,3.805,55.482,12.591,128.058,48.842,12.371,128.199,3324,3327,46488
    3,0,0.040,-0.080,0.100,25.991,45.002,4.009,29.982,3.500,137.031,26.006,3.505,136.996,3701,4294,58488

Frame 1 was drawn with its left wing at a stroke of 65°, an elevation of 17° and a pitch of 90°. The
report has 65.002, 17.000 and 89.992, and its score of 0 says that no pixel disagrees.

With footage of your own, describe your cameras and insect in [a rig](#what-goes-in), correct that rig
with [`calibrate`](#calibrating), and then run `fit`. You only need `draw`, which makes masks from a
table of poses, to try a rig or to redraw a report.

| Option of `fit` | |
|-|-|
| `--pictures FOLDER` | Saves FRAME.png, with the views side by side. **Red** is silhouette that the pose leaves unexplained, and **blue** is where the pose has too much. Where they agree, the body is gray, the left wing green and the right wing tan. |
| `--attempts N` | Starts each frame's search afresh N times. The default is 8. |
| `--min-pixels N` | A wing that explains fewer pixels is unknown. Those near the body or the other wing don't count, since a real insect is never quite its model. The default is a tenth of its largest ellipsoid, seen face on in the camera that magnifies least. It also takes this many wrong pixels to make a poor fit. |
| `--angle-decimals N` | [Rounds](#rounding-angles) the nine angles to 0, 1, 2 or 3 decimal places. The default is 3. |
| `--keep-poor-fits` | Reports and pictures the best pose even if a camera contradicts it or it's out of view, and names no frames. It's for setting up a rig. |
| `--no-abandon` | Counts every trial to the end. It's a little slower, and gives the same answers. |

The program exits with 1 for a bad rig, table or mask, including a table that isn't UTF-8, and with 2 for a
wrong option or a file that can't be read or written.

## What goes in
**Masks** are at MASKS/CAMERA/FRAME.pbm, in either form of PBM, up to 65,535 pixels on a side. The
insect is black. Specks and legs do little harm, but remove anything broader. A link that leads out of
MASKS is refused, whether it's a mask or a camera's folder.

**The rig** is a JSON file like [example/fly.json](example/fly.json), in millimeters and degrees.
The lab's axes are right-handed, with z up. The body's pose is fitted along with the wings'. The model
is rigid ellipsoids, so legs and a wing's bending show up as unexplained pixels.
- `cameras`: each has a `name`, a `width` and `height`, a `position`, the point that it `looks_at`
  in the middle of its image, which way is `up`, and its `pixels_per_mm` at that point. It's a
  pinhole camera, unless `telecentric` is true. A `shift`, such as `[2, -1.5]`, moves everything in
  its image that many pixels right and down.
- `body`: ellipsoids, with x toward the head, y to the insect's left and z to its back.
- `wing`: the left wing, which is mirrored for the right. Its `shape` is ellipsoids around its
  `hinge`, with y toward the tip and x toward the leading edge. The stroke plane is level when the
  body is pitched up by `stroke_plane`.
- `body_scale` multiplies the body's centers and radii, and the `hinge`. `wing_scale` multiplies those
  of the wing's `shape`. Each is from 0.1 to 10, and is 1 if it's left out.
- `limits`: the range that's searched for each number. Equal ends pin one, as for a tethered insect,
  and an angle whose ends are 360 apart wraps around.

## What comes out
`fit` prints a CSV row for each frame. A wing that the silhouettes don't show has `unknown` for its angles.

| Columns | |
|-|-|
| `frame`, `score` | The mask's name, and the number of mismatched pixels across all cameras |
| `x`, `y`, `z` | Where the body's origin is |
| `yaw`, `pitch`, `roll` | From heading along x: turn left, then raise the head, then raise the left side |
| `left_stroke`, `left_elevation`, `left_pitch`, and the same for `right_` | From straight out and flat in the stroke plane: swing forward, then lift the tip, then raise the leading edge |
| `left_pixels`, `right_pixels` | How much worse the score would be without that wing |
| `trials` | How many poses were tried |

**A poor fit is all unknown,** as when a backlight fails or a mask's colors are swapped. A frame is
one if any camera contradicts its best pose: in that camera's mask, more than half of the pixels that
the pose draws black are white, or more than half of those that it leaves white are black, and those
wrong pixels number at least `--min-pixels`. Its score and picture are those of no insect. Standard
error gets a line such as `wingpose: frame 2 is a poor fit in camera top`, which names the first such
camera in the rig. Those lines come in the report's order, and the exit code is still 0. A frame
that's all unknown anyway, such as an empty one, is never a poor fit.

**So is a frame that's out of view,** since a little of an insect may not settle its pose. A camera sees
the body if the center of each of the body's ellipsoids falls inside its image. A frame is out of view if
fewer than two cameras see the body in its best pose, or in a rig with one camera, if that one doesn't.
It's treated just as a poor fit is, and its line is `wingpose: frame 1 is out of view`. A frame that's
both is only named as a poor fit.

### Rounding angles
With `--angle-decimals N`, each angle that the search finds is rounded to N places, with halves going
away from zero. `x`, `y` and `z` keep their three. The search is the same, and so is `trials`.

**A row describes the pose as it's printed.** So `score`, the wings' pixels and the picture are those of
the rounded pose, and `draw` redraws it exactly. On [the benchmark](#speed), whole degrees raise the
average score by 5%. Compare scores only between reports with the same N.
- An angle never leaves the rig's limits. If rounding would pass one, it goes the other way, or around
  to the other end if the angle wraps. With a limit of 10.6 and no places, 10.6 becomes `10`.
- If an angle's limits hold no number with N places, as when it's pinned at 47.5 and N is 0, `fit`
  exits with 2 before it fits anything. Ask for more places, or widen the limits.
- The rounded pose is judged again. So a wing that rounding hides, or leaves under `--min-pixels`, is
  unknown, and a rounded pose that a camera contradicts is a poor fit. A frame is out of view if its pose
  is, either before or after rounding.

## Calibrating
No fly is its model's size, and cameras get knocked. So calibrate first, and fit with the new rig:

    tmp/wingpose calibrate example/fly.json tmp/masks --out tmp/calibrated.json
    tmp/wingpose fit tmp/calibrated.json tmp/masks > tmp/poses.csv

`calibrate` searches for the rig with the lowest total score on a sample of frames. It may take each
scale to between 0.8 and 1.25 times its value, move each number of the `hinge` by a quarter of the
body's largest radius as written, and change each camera's `shift`. If it finds no lower total, the
new rig has the old one's values. If `fit` with the new rig gives no wing angles in any frame of the sample,
`wing_scale` and `hinge` keep their values, and the rest is still corrected. A camera whose masks in the
sample have no black pixel keeps its `shift`. The others then move no more than it takes to agree with
each other.

| Option of `calibrate` | |
|-|-|
| `--out NEW` | Where the new rig is saved. It replaces any file of that name, which may be the rig itself. |
| `--frames N` | The sample's size. The default is 16. It's spread evenly from the first frame on, and other frames' masks aren't read. |
| `--max-shift PIXELS` | How far each number of a `shift` may change. The default is 20, and 0 keeps the cameras still. |
| `--attempts N`, `--min-pixels N` | As for `fit`. |

It prints `frame,before,after` for each frame of the sample, which are `fit`'s scores with the two
rigs. A few frames that are empty, poor fits or out of view do no harm. If the whole sample would be all
unknown, it exits with 1 and `no frame shows an insect`. A run that fails prints no table, and leaves NEW
alone.

Take [the benchmark](#speed), with a body 10% larger than its model, wings 7% smaller, a hinge 0.12 mm off
and two cameras off by 6 pixels each way. A frame's worst wing angle was typically 12° out before
calibrating, and 0.04° after. With half as many pixels to the millimeter, it was about 0.2° after.

## Limits
Most of these give wrong numbers with no warning. A frame is *wrong* here if one of its wing angles is
over 5° out. The figures are for the example's rig, unless they say otherwise.

**The search**
- **It can miss the best pose.** On 400 random poses, the wing angles were typically within 0.04°, and 2
  frames were wrong. Both had scores far above the rest, and `--attempts 24` mended them. Wider limits
  need more attempts, most of all for roll. With `--attempts 2` on small images, a hidden wing got angles
  in 1% of frames.
- **Broad wings are harder.** With a moth's wings, 1.6 and 1.8 mm broad, none of the wingbeat's 12 frames
  was wrong, and 791 of 800 random poses were within 5°.
- **An insect that's outside the rig's limits gets other angles,** which needn't be at a limit. With its
  `pitch` limited to 35° where it was really 45°, all 12 frames of the wingbeat were wrong.

**The cameras**
- **Too few views don't settle a pose,** since different poses can look alike in them. With one camera, 38%
  to 53% of 216 random poses were wrong, depending on the camera. None was a poor fit, and many had a
  score under 50. A hidden wing also got angles, in 3 of 999 frames. With two cameras, 9 to 18 of 200
  poses were wrong, and with three that were only 10° apart, 27 were.
- **The rule for being out of view is rough.** Of 1,000 random poses up to 5 mm from the middle of the
  views, which reach 4 mm, it gave up 598. Without the rule, 180 of those were wrong, but 213 had both
  wings right. Of the 375 frames that kept their numbers, 23 were still wrong.
- **A blank mask in one of two cameras** is only caught if the best pose is out of view or contradicted. The
  search could find one that's neither, though it didn't in 100 random poses.

**The masks**
- **Dust does a little harm.** With a fly 34 pixels long, 7 of 200 random poses were wrong with 300 specks
  of 3 by 3 in every camera, and 5 with none.
- **A dark strip or patch can be taken for the insect,** since the search starts where a mask's black is
  densest. With a 2 mm square or a 1 mm strip at the edge of three larger images, and limits of ±5 mm, 10
  of the wingbeat's 12 frames were all unknown.
- **A thick tether can be taken for a wing.** With one 0.3 mm thick, a hidden wing got angles in up to 3%
  of frames.
- **Two flies in view can give angles that are neither's.** That happened in 40 of 100 random frames.
- **A mask from the wrong frame isn't a poor fit.** With the top camera one frame late, all 11 frames of
  the wingbeat that had such a mask got numbers, and all were wrong.
- **Masks named `.PBM` are passed over.**

**The model**
- **An insect that isn't its model's size needs calibrating.** With a fly 4% larger, a frame's worst wing
  angle was typically 2.5° out, and 50 of 400 frames were wrong. A hidden wing stayed unknown from 4%
  smaller to 6% larger, but not always beyond that. At 10% larger, it got angles in a quarter of frames.
- **Caution about hidden wings loses some that show.** On a broad-bodied insect with one wing hidden, the
  other was unknown too in 7% of random poses, and in 18% if the insect was 4% smaller than its model.

**Calibrating**
- **`x`, `y` and `z` may be off by a constant afterward,** since masks can't tell a shift of all the cameras
  from a move of the insect. So leave room in their limits, though nothing says how much. If only the
  insect is in doubt, use `--max-shift 0`. After correcting two cameras that were 60 pixels off, 25 of 100
  random poses were wrong, and none was with 1 mm more room.
- **An insect that's beyond its range moves the cameras.** With one 1.5 times its model's size, both scales
  stopped at 1.25, and all three cameras were shifted about 20 pixels each way, though none had moved.
- **A camera that saw only specks may be shifted,** since only one with no black pixel in the sample keeps
  its shift. With one black pixel in each mask, a camera that the fly stayed just outside was shifted by
  10 pixels. Once the fly was in its view, 5 of 12 frames were wrong.
- **A knock that only a blank camera could reveal isn't corrected.**
- **A failed run can remove a link.** If `--out` is a link to a file that doesn't exist yet, and the table
  can't be printed, `calibrate` removes the link and leaves the new rig where it led.

## Speed
[bench/recording.py](bench/recording.py) makes the benchmark, a recording of 360 frames from three cameras
of 1,024 by 768 pixels. Fitting it, with pictures, takes under 5 s and 9 MB on four cores with AVX-512, and
about twice as long with only AVX2. The time goes with the insect's size in pixels, and the memory
with the images'. One frame of the example's fly, in images 40,000 pixels square, takes 1 s and
0.8 GB with its picture.

If a wing is at least a quarter broader than the body is thick, each attempt also searches the whole
insect at once, up to four times. So the moth takes about three times as long as the fly.

Calibrating on the benchmark takes about 4 s and 13 MB. In general it takes about ten times as long
as fitting the sample does, and it keeps all of the sample's masks in memory.

## What's proved and what's tested
The proofs hold for runs that finish, and are about the pose that's fitted. None says that it's the
insect's true pose.

### The pose is the insect's
**This is only tested.** Tests check that the search finds the true pose, and so shows the wings that can
be seen, even with broad wings or a small insect among dust. They also cover all of the geometry, which
is in floating point, including the scales and shifts and their defaults. The drawing is compared with
rays that are cast through the lab.

### The score is exact
**It's proved** that a reported score is the number of pixels, across all cameras, in which the
silhouettes differ from what `draw` draws for the fitted pose, just as if they were counted one by one.
That includes frames that are given up, and rounded poses. The search's trials use a faster drawing, and
their scores are proved exact for that drawing.

**It's only tested** that the two drawings have the same pixels, from a fly that's smaller than a pixel
to ellipses that are thousands of pixels long. The same goes for `left_pixels` and `right_pixels`, and for
a picture marking just the pixels that the score counts.

### Abandoning a trial never changes the winner
**It's proved** that if fitting a frame finishes with `--no-abandon`, it finishes without it, with the same
pose, score, wing pixels and number of trials. A trial is dropped just when it would lose if it were
counted to the end, and it never affects the next one's count. A fit is a series of searches, and in
each, no trial scores lower than the winner.

**It's only tested** that the search keeps each score with its own pose, and that breeding trials in
batches finds what a search of one at a time does. A slip there would give a worse pose, with its exact
score.

### What the silhouettes don't show is unknown
**It's proved,** with or without rounding, that:
- A wing has angles only if leaving it out would raise the score by at least `--min-pixels`. So one that
  makes no difference to any view of the fitted pose is unknown. It also needs that many pixels clear of
  the other parts, though counting those is only tested.
- Without `--keep-poor-fits`, no camera contradicts a pose that's given numbers, and no frame is given
  numbers if it's out of view before or after rounding. Which cameras see the body is only tested.
- A frame is only called a poor fit if a camera contradicts its pose, before or after rounding, and then
  it's all unknown. A mask that's all white or all black contradicts any pose that has `--min-pixels` of
  the other color in that view, and one that differs from the pose in fewer pixels never does.

**It's only tested** that a wing that's hidden on the real insect is unknown. A search that goes wrong can
bring it into view, or give it the other wing's pixels. It's also only tested that a ruined frame is a
poor fit whichever pose the search finds, that the right frames and cameras are named in the right order,
that such frames have 0 for their wings' pixels, and that the other frames are as `--keep-poor-fits`
gives them. The default for `--min-pixels` is only tested too.

### The printed numbers are the ones that were scored
**It's proved** that:
- Every position and angle is within the rig's limits. Its text is exactly the value that was scored, or
  is `unknown` if its part is. An angle has exactly the places that were asked for, and a position has
  three.
- An angle is rounded to the nearest, with halves going away from zero, unless that's outside its limits.
  Even then it turns by less than 1 in the last place.
- Rounding leaves the position and the number of trials alone, and with 3 places it changes nothing. It
  never gives numbers to what was unknown. It only makes something unknown if the rounded pose is a poor
  fit, is out of view, or has a part that shows fewer than `--min-pixels`.

**It's only tested** that `--angle-decimals` leaves the search itself the same, that zero has no minus sign,
and that `fit` refuses just the numbers of places that an angle's limits can't hold. So are passing the
options on, and putting the tables' rows together.

### Calibrating doesn't raise the sample's score
**It's proved** that:
- The scores before and after are `fit`'s with the two rigs, and `fit` accepts the new one. Either the total
  after is lower, or the rig's values are unchanged. That says nothing of the angles, or of other frames,
  which can get worse.
- The new rig differs only in its scales, hinge and shifts, each within its range as worked out in
  floating point. If no frame of the sample has wing angles with it, `wing_scale` and `hinge` are
  unchanged. So is the `shift` of a camera that has no black pixel in the sample.
- The sample is `--frames` frames, spread evenly from the first, or all of them if there are no more. The
  table is only printed after the rig is saved.

That the new rig's file reads back as that rig is checked on every call.

**It's only tested** that calibrating finds a better rig, and that empty frames and poor fits don't spoil
it. Tests also check that a resting insect gets its body's scale but no wing angles, and that the other
cameras stay in line with a blank one. Failing if no frame shows an insect is only tested, and so is
putting the old file back if the table can't be printed.

### Bad input is refused, and runs repeat
**It's proved** that `fit` doesn't fit a frame if one of its masks couldn't be read, was refused as damaged,
or isn't its camera's size. `calibrate` saves nothing after a mask couldn't be read or was refused as
damaged. The compiler checks that a fit and a calibration read nothing but their arguments.

**It's only tested** that masks are read and written correctly, that rigs and tables are read correctly, and
that damage in any of them is noticed. It's also only tested that whole runs print and save the same on one
core or several, and that a frame's row doesn't depend on the other frames.

Indexes and arithmetic that aren't proved safe are checked at run time, except where the code asks
for wrapping. The wrapping adds that count pixels are proved never to wrap. The rest, which draw
ellipses and make pictures, are only tested.

## Working on the code
[src/main.stet](src/main.stet) is the command, and the only module that touches files. Start reading at
[src/fit.stet](src/fit.stet) or [src/calibrate.stet](src/calibrate.stet), which have the main claims.
[NOTES.md](NOTES.md) has the rules that must always hold, and the finer ones that this page leaves out.

A module's tests are beside it, those in src/commands/ run whole commands on a simulated machine, and the
scripts in test/ run the built program. A change has to pass `stet prove --thorough`, and then
`stet test --thorough --scripts`. Without `--thorough`, the scripts get a build that's far slower.
