# Notes

## Rules that must always hold
1. A pose's score is the exact number of pixels, across all cameras, in which it differs from the
   silhouettes. The score beside a reported pose is that of the numbers as they're printed, and its
   picture marks exactly the pixels that the score counts.
2. Abandoning a poor trial early never changes the winner.
3. A wing that's hidden behind the body in every view is reported as unknown, and never guessed.
4. No reported position or angle is outside the rig's limits.
5. The same input always gives the same report or calibrated rig, however many cores there are. A
   frame's row and picture don't depend on the other frames in the folder.
6. A damaged or missing mask, or one of the wrong size, is refused and never fitted.
7. Without `--keep-poor-fits`, no frame is given numbers from a pose that one of the cameras
   contradicts, or that's out of view. Such a frame is all unknown, rule 1 holds for it too, and
   giving it up changes no other frame's row or picture.
8. With `--angle-decimals N`, every angle in the report has exactly N decimal places.
9. Calibrating never makes things worse. `before` and `after` are exactly `fit`'s scores with the two
   files, and the total after is never higher.
10. `fit` accepts a calibrated rig, which differs from the given one only in the scales, the hinge and
    the shifts, each within its range. If `fit` with it gives no wing angles in any frame of the sample,
    `wing_scale` and `hinge` have their given values. So does the `shift` of a camera that has no black
    pixel in the sample.
11. A calibration that fails leaves its output file alone, and prints nothing on standard output. That
    includes one that can't print its table, which puts back the file that it replaced and exits with 2.

## Other rules
### Rigs, tables and files
- A rig is refused if it has an unknown field, or if its limits could put part of the insect beside
  or behind a pinhole camera. Its numbers are within a million of 0, and its radii and magnifications
  are at least a millionth. That goes for the insect both as it's written and as it's scaled.
- Limits and poses have at most three decimal places. `draw` refuses a pose outside the limits, and
  then writes no masks.
- Hidden files, and those that don't end in .pbm, aren't frames. So `draw` refuses a frame whose
  name starts with a dot.
- A frame that a camera lacks is refused before any is fitted, even if it isn't in `calibrate`'s sample.
- Masks and pictures replace files of the same name, and other files in their folders are left alone.

### Fitting
- A pixel is drawn black if its center is inside an ellipsoid's outline.
- An unknown wing isn't drawn, so the score and the picture are those of the pose without it.
- A wing's pixels only count toward `--min-pixels` if they'd still be its own with the radii of the
  body and the other wing a fifth larger, which no option changes. `left_pixels` and `right_pixels`
  count them all.
- If the whole insect explains fewer than `--min-pixels`, as in an empty frame, all twelve numbers
  are unknown.
- If two wings cover each other, the one that explains less is unknown.
- If only one wing shows, and a pose with just the other wing scores within `--min-pixels` of it,
  both are unknown.
- For a camera to see the body, a center may be on its image's left or top edge, but not on the right
  or bottom one.
- With rounding, a poor fit names the first camera that contradicts the search's pose, or if none does,
  the first that contradicts the rounded one. Only if neither is contradicted can the frame be named as
  out of view.
- Frames are reported with shorter names first, and then in order of name, so 9 comes before 10.
- A bad mask ends the report at its frame, and the rows before it stand. Only frames among those rows
  are named as poor fits or out of view.

### Calibrating
- Calibrating changes a scale in steps of 0.0001, a shift in steps of 0.01, and the hinge to four
  significant digits of the body's largest radius. A number keeps its value if that fits the tuned poses
  just as well.
- A `hinge` that's kept is kept as it's written, so it still grows with `body_scale`.
- A calibrated rig spells out both scales and every camera's shift, even where they're the defaults.
- `calibrate` doesn't name poor fits, or frames that are out of view.
