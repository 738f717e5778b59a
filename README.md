# wingpose
Recovers an insect's wing angles from its silhouettes in several cameras. For each frame it draws
about 50,000 trial poses straight into packed bits, counts the pixels that disagree with the
silhouettes, and reports the best pose that it found.

    stet build -o tmp/wingpose
    tmp/wingpose draw example/fly.json example/wingbeat.csv --out tmp/masks
    tmp/wingpose fit example/fly.json tmp/masks --pictures tmp/pictures > tmp/poses.csv

`draw` makes masks from a table of poses, to try a rig or to redraw a report. `fit` does the reverse,
and [`calibrate`](#calibrating) corrects a rig from the footage.

| Option of `fit` | |
|-|-|
| `--pictures FOLDER` | Saves FRAME.png, with the views side by side. **Red** is silhouette that the pose leaves unexplained, and **blue** is where the pose has too much. Where they agree, the body is gray, the left wing green and the right wing tan. |
| `--attempts N` | Starts each frame's search afresh N times. The default is 8. |
| `--min-pixels N` | A wing that explains fewer pixels is unknown. Those near the body or the other wing don't count, since a real insect is never quite its model. The default is a tenth of its largest ellipsoid, seen face on in the camera that magnifies least. It also takes this many wrong pixels to make a poor fit. |
| `--angle-decimals N` | [Rounds](#rounding-angles) the nine angles to 0, 1, 2 or 3 decimal places. The default is 3. |
| `--keep-poor-fits` | Reports and pictures the best pose even if a camera contradicts it or it's out of view, and names no frames. It's for setting up a rig. |
| `--no-abandon` | Counts every trial to the end. It's a little slower, and gives the same answers. |

It exits with 1 for a bad rig, table or mask, including a table that isn't UTF-8, and with 2 for a
wrong option or a file that can't be read or written.

## What goes in
**Masks** are at MASKS/CAMERA/FRAME.pbm, in either form of PBM, up to 65,535 pixels on a side. The
insect is black. Specks and legs do little harm, but remove anything broader, such as a thick
tether, which can be taken for a wing. A link that leads out of MASKS is refused, whether it's a
mask or a camera's folder.

**The rig** is a JSON file like [example/fly.json](example/fly.json), in millimeters and degrees.
The lab's axes are right-handed, with z up. The body's pose is fitted along with the wings'. The model
is rigid ellipsoids, so legs and a wing's bending show up as unexplained pixels.
- `cameras`: each has a `name`, a `width` and `height`, a `position`, the point that it `looks_at`
  in the middle of its image, which way is `up`, and its `pixels_per_mm` at that point. It's a
  pinhole camera, unless `telecentric` is true. A `shift`, such as `[2, -1.5]`, moves everything in
  its image that many pixels right and down.
- `body`: ellipsoids, with x toward the head, y to the insect's left and z to its back.
- `wing`: the left wing, which is mirrored for the right. Its `shape` is ellipsoids around its
  `hinge`, with y toward the tip and x toward the leading edge. The stroke plane is level when the
  body is pitched up by `stroke_plane`.
- `body_scale` multiplies the body's centers and radii, and the `hinge`. `wing_scale` multiplies those
  of the wing's `shape`. Each is from 0.1 to 10, and is 1 if it's left out.
- `limits`: the range that's searched for each number. Equal ends pin one, as for a tethered insect,
  and an angle whose ends are 360 apart wraps around.

## What comes out
A CSV row for each frame. A wing that the silhouettes don't show has `unknown` for its angles.

| Columns | |
|-|-|
| `frame`, `score` | The mask's name, and the number of mismatched pixels across all cameras |
| `x`, `y`, `z` | Where the body's origin is |
| `yaw`, `pitch`, `roll` | From heading along x: turn left, then raise the head, then raise the left side |
| `left_stroke`, `left_elevation`, `left_pitch`, and the same for `right_` | From straight out and flat in the stroke plane: swing forward, then lift the tip, then raise the leading edge |
| `left_pixels`, `right_pixels` | How much worse the score would be without that wing |
| `trials` | How many poses were tried |

**A poor fit is all unknown,** as when a backlight fails or a mask's colors are swapped. A frame is
one if any camera contradicts its best pose: in that camera's mask, more than half of the pixels that
the pose draws black are white, or more than half of those that it leaves white are black, and those
wrong pixels number at least `--min-pixels`. Its score and picture are those of no insect. Standard
error gets a line such as `wingpose: frame 2 is a poor fit in camera top`, which names the first such
camera in the rig. Those lines come in the report's order, and the exit code is still 0. A frame
that's all unknown anyway, such as an empty one, is never a poor fit.

**So is a frame that's out of view,** since a little of an insect may not settle its pose. A camera sees
the body if the center of each of the body's ellipsoids falls inside its image. A frame is out of view if
fewer than two cameras see the body in its best pose, or in a rig with one camera, if that one doesn't.
It's treated just as a poor fit is, and its line is `wingpose: frame 1 is out of view`. A frame that's
both is only named as a poor fit.

That rule costs good frames too. Of 1,000 random poses up to 5 mm from the middle of the example's views,
which reach 4 mm, 598 were out of view. Without the rule, 180 of those had a wing angle over 5° out, but
213 had both wings right. Of the 375 frames that kept their numbers, 23 were still over 5° out.

The search can miss the best pose. On 400 random poses drawn with the example's rig, the wing angles
were typically within 0.04°, and 2 frames were over 5° out. Both had scores far above the rest, and
`--attempts 24` mended them. Wider limits need more attempts, most of all for roll.

**Dust does little harm,** since the search starts where a mask's black is densest. With a fly 34 pixels
long, 7 of 200 random poses were over 5° out with 300 specks of 3 by 3 in every camera, and 5 with none.

**Broad wings take longer.** If a wing is at least a quarter broader than the body is thick, each
attempt also searches the whole insect at once, up to four times. A moth with wings 1.6 and 1.8 mm broad
takes about three times as long as the fly. All 12 frames of its wingbeat were within 5°, and so were
791 of 800 random poses.

Measure the insect well, or calibrate. With a fly 4% larger than its model, a frame's worst wing angle was
typically 2.5° out, and 50 of 400 frames were over 5° out. A hidden wing stayed unknown from 4%
smaller to 6% larger than the model, but not always beyond that. The caution has a cost: on a
broad-bodied insect with one wing hidden, the other was unknown too in 7% of random poses, and in 18%
if the insect was 4% smaller than its model.

**A single camera is unreliable.** One view is enough for a wing to get angles, but different poses
can look alike in it. With just one of the example's cameras, 38% to 53% of 216 random poses had a
wing angle over 5° out, depending on the camera. None was a poor fit, and many had a score under 50.

**Only gross errors make a poor fit.** Each of these goes unnoticed, and can still give a hidden wing
angles:
- An insect that's 10% off its model's size. At 10% larger, that happened in a quarter of frames.
- A thick tether. With one 0.3 mm thick, it happened in up to 3%.
- A search that's given few attempts. With `--attempts 2` on small images, it happened in 1%.

### Rounding angles
With `--angle-decimals N`, each angle that the search finds is rounded to N places, with halves going
away from zero. `x`, `y` and `z` keep their three. The search is the same, and so is `trials`.

**A row describes the pose as it's printed.** So `score`, the wings' pixels and the picture are those of
the rounded pose, and `draw` redraws it exactly. On the recording below, whole degrees raise the
average score by 5%. Compare scores only between reports with the same N.
- An angle never leaves the rig's limits. If rounding would pass one, it goes the other way, or around
  to the other end if the angle wraps. With a limit of 10.6 and no places, 10.6 becomes `10`.
- If an angle's limits hold no number with N places, as when it's pinned at 47.5 and N is 0, `fit`
  exits with 2 before it fits anything. Ask for more places, or widen the limits.
- The rounded pose is judged again. So a wing that rounding hides, or leaves under `--min-pixels`, is
  unknown, and a rounded pose that a camera contradicts is a poor fit. A frame is out of view if its pose
  is, either before or after rounding.

## Calibrating
No fly is its model's size, and cameras get knocked. So calibrate first, and fit with the new rig:

    tmp/wingpose calibrate example/fly.json tmp/masks --out tmp/calibrated.json
    tmp/wingpose fit tmp/calibrated.json tmp/masks > tmp/poses.csv

`calibrate` searches for the rig with the lowest total score on a sample of frames. It may take each
scale to between 0.8 and 1.25 times its value, move each number of the `hinge` by a quarter of the
body's largest radius as written, and change each camera's `shift`. If it finds no lower total, the
new rig has the old one's values. If `fit` with the new rig gives no wing angles in any frame of the sample,
`wing_scale` and `hinge` keep their values, and the rest is still corrected. A camera whose masks in the
sample are all blank keeps its `shift`. The others then move no more than it takes to agree with each
other, so a knock that only the blank camera could reveal isn't corrected.

| Option of `calibrate` | |
|-|-|
| `--out NEW` | Where the new rig is saved. It replaces any file of that name, which may be the rig itself. |
| `--frames N` | The sample's size. The default is 16. It's spread evenly from the first frame on, and other frames' masks aren't read. |
| `--max-shift PIXELS` | How far each number of a `shift` may change. The default is 20, and 0 keeps the cameras still. |
| `--attempts N`, `--min-pixels N` | As for `fit`. |

It prints `frame,before,after` for each frame of the sample, which are `fit`'s scores with the two
rigs. A few frames that are empty, poor fits or out of view do no harm. If the whole sample would be all unknown, it exits
with 1 and `no frame shows an insect`. A run that fails prints no table, and leaves NEW alone.

**After calibrating, `x`, `y` and `z` may be off by a constant,** since masks can't tell a shift of all
the cameras from a move of the insect. So leave room in their limits. If only the insect is in doubt,
use `--max-shift 0`.

Take the recording below, with a body 10% larger than its model, wings 7% smaller, a hinge 0.12 mm off
and two cameras off by 6 pixels each way. A frame's worst wing angle was typically 12° out before
calibrating, and 0.04° after. With half as many pixels to the millimeter, it was about 0.2° after.

## Limits
Each of these can give wrong numbers with no warning. [REVIEWS.md](REVIEWS.md) has examples.
- **An insect that's outside the rig's limits** gets other angles, which needn't be at a limit.
- **Too few views.** One camera is unreliable, and can give a hidden wing angles. With two, or three that
  are close together, about 1 frame in 10 is over 5° out.
- **A fly that's leaving the view,** or a blank mask in one of two cameras, is only refused if the best
  pose is out of view or contradicted. The search may find a wrong one that's neither.
- **An insect that's 10% off its model's size,** and not calibrated, can get angles for a hidden wing.
- **A mask from the wrong frame** in one camera isn't a poor fit.
- **Masks named `.PBM`** are passed over.
- **A dark strip or patch** that's denser than the insect can be taken for it, or leave frames all unknown.
- **Two flies in view** can give angles that are neither's.
- **An insect that's beyond `calibrate`'s range** stops the scales at their ends, and shifts cameras that
  haven't moved.
- **Limits with no room** in `x`, `y` and `z` spoil fits after calibrating, and nothing says how much to leave.
- **A camera that saw only specks** isn't blank, so `calibrate` may shift it.

Also, if `--out` is a link to a file that doesn't exist yet and the table can't be printed, `calibrate`
removes the link and leaves the new rig where it led.

## Speed
[bench/recording.py](bench/recording.py) makes a recording of 360 frames from three cameras of 1,024
by 768 pixels. Fitting it, with pictures, takes under 5 s and 9 MB on four cores with AVX-512, and
about twice as long with only AVX2. The time goes with the insect's size in pixels, and the memory
with the images'. One frame of the example's fly, in images 40,000 pixels square, takes 1 s and
0.8 GB with its picture.

Calibrating on that recording takes about 4 s and 13 MB. In general it takes about ten times as long
as fitting the sample does, and it keeps all of the sample's masks in memory.

## What's proved and what's tested
The proofs are about the pose that's fitted. None says that it's the insect's true pose, and
[Limits](#limits) has cases in which it's far from it, with no warning.

A *trial* is one of the poses that the search tries. Trials use a *fast drawing*. A reported pose uses
the *plain drawing*, which is the one that `draw` saves.

Proved, for runs that finish:
- **A reported score is exact.** It's the number of pixels, across all cameras, in which the plain
  drawing of the fitted pose differs from the silhouettes, just as if they were counted one by one.
- **So is a trial's,** for its fast drawing. That the two drawings have the same pixels is only tested.
- **Abandoning never changes the winner.** If fitting a frame finishes with `--no-abandon`, it
  finishes without it, with the same pose, score, wing pixels and number of trials.
- A trial is dropped just when it would lose if it were counted to the end, and it never affects the
  next one's count. A fit is a series of searches, and in each, no trial scores lower than the winner.
- A wing has angles only if leaving it out would raise the score by at least `--min-pixels`. So one
  that makes no difference to any view of the fitted pose is unknown. It also needs that many
  pixels clear of the other parts, though counting those is only tested.
- **Without `--keep-poor-fits`, no camera contradicts a pose that's given numbers,** by the rule for
  [poor fits](#what-comes-out). A frame is only called a poor fit if a camera contradicts its pose,
  before or after rounding. A poor fit is all unknown, and its score is exact too.
- **Without `--keep-poor-fits`, no frame that's out of view is given numbers,** whether that's before or
  after rounding. Its score is exact too. Which cameras see the body is only tested.
- By the rule for poor fits, a mask that's all white or all black contradicts any pose that has `--min-pixels` of
  the other color in that view. One that differs from the pose in fewer pixels never does.
- Every position and angle of the fitted pose is within the rig's limits. The text for each is
  exactly the value that was scored, or is `unknown` if its part is.
- **All of that holds with `--angle-decimals N` too.** Each angle is rounded to the nearest, with halves
  going away from zero, unless that's outside its limits. Even then it turns by less than 1 in the last
  place. It's written with exactly N places, and a position with three.
- Rounding leaves the position and the number of trials alone, and with 3 places it changes nothing. It
  never gives numbers to what was unknown. It only makes something unknown if the rounded pose is a
  poor fit, is out of view, or has a part that shows fewer than `--min-pixels`.
- `fit` doesn't fit a frame if one of its masks couldn't be read, was refused as damaged, or isn't its
  camera's size.
- **Calibrating never raises the sample's total score.** Its scores before and after are `fit`'s with
  the two rigs, and `fit` accepts the new one. Either the total after is lower, or the rig's values are
  unchanged. That says nothing of the angles, or of other frames, which can get worse.
- **The new rig differs only in its scales, hinge and shifts,** each within its range, as worked out
  in floating point. That its file reads back as that rig is checked on every call.
- **If no frame of the sample has wing angles with the new rig, `wing_scale` and `hinge` are unchanged.**
  So is the `shift` of a camera that has no black pixel in the sample.
- The sample is `--frames` frames, spread evenly from the first, or all of them if there are no more.
  `calibrate` saves nothing after a mask couldn't be read or was refused as damaged, and prints its
  table only after the rig is saved.

Only tested:
- All of the geometry, which is in floating point. The plain drawing is compared with rays that are
  cast through the lab. The fast projection and drawing are compared with the plain ones, pixel for
  pixel, from a fly that's smaller than a pixel to ellipses that are too large to be swept.
- That the search keeps each score with its own pose, and that breeding in batches finds what a plain
  search of one trial at a time does. A slip there would give a worse pose, with its exact score.
- That the search finds the true pose, and so shows the wings that can be seen. That includes broad
  wings, and a small insect among dust.
- **That a wing that's hidden on the real insect is unknown.** The proof is about the fitted pose. A
  search that goes wrong can bring a hidden wing into view, or give it the other wing's pixels. That
  does happen with one camera.
- That a ruined frame is a poor fit, whichever pose the search finds for it. Also that poor fits are
  named in order, each with its first camera, that their wings' pixels are 0, and that the other
  frames have the rows and pictures that `--keep-poor-fits` gives them.
- That just the frames that are out of view are named so, and that a poor fit isn't.
- That `--angle-decimals` leaves the search itself the same, that zero has no minus sign, and that `fit`
  refuses just the numbers of places that an angle's limits can't hold.
- The numbers in `left_pixels` and `right_pixels`, and the default for `--min-pixels`.
- That scales and shifts move the insect as they should, and that leaving them out is the same as
  scales of 1 and shifts of 0.
- **That calibrating finds a better rig,** and that empty frames and poor fits don't spoil it. Also
  that it fails if no frame shows an insect, and puts the old file back if its table can't be printed.
- That a resting insect gets no wing angles with the new rig, so that its wings are kept, and that its
  body's scale is still found. Also that the other cameras stay in line with a blank one.
- That whole runs print and save the same on one core or several, and that a frame's row doesn't
  depend on the other frames. The compiler does check that a fit and a calibration read nothing but
  their arguments.
- Reading and writing masks, reading rigs and tables, and noticing damage in any of them. Also passing
  the options on, putting the tables' rows together, and that a picture marks just the pixels that the
  score counts.

Indexes and arithmetic that aren't proved safe are checked at run time, except where the code asks
for wrapping. The wrapping adds that count pixels are proved never to wrap. The rest, which draw
ellipses and make pictures, are only tested.
