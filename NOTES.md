# Notes

## Open questions about the spec
- **Should a camera that saw only specks keep its shift too?** Today only one with no black pixel does,
  by rule 16. Real footage is seldom that clean.

## Rules that must always hold
1. A pose's score is the exact number of pixels, across all cameras, in which it differs from the
   silhouettes. The score beside a reported pose is that of the numbers as they're printed.
2. Abandoning a poor trial early never changes the winner.
3. A wing that's hidden behind the body in every view is reported as unknown, and never guessed.
4. No reported position or angle is outside the rig's limits.
5. The same silhouettes always give the same answer, whatever other frames are in the folder and
   however many cores there are.
6. A damaged or missing mask, or one of the wrong size, is refused and never fitted.
7. A picture marks exactly the pixels that the score counts.
8. Without `--keep-poor-fits`, no frame is given numbers from a pose that one of the cameras
   contradicts. Nor is a frame that's out of view. Such a frame is all unknown, and rules 1 and 7 hold
   for it too.
9. Refusing those frames changes no other frame's row or picture.
10. Calibrating never makes things worse. `before` and `after` are exactly `fit`'s scores with the two
    files, and the total after is never higher.
11. A calibrated rig differs from the given one only in the scales, the hinge and the shifts, each
    within its range, and `fit` accepts it. It's the same however many cores there are.
12. A calibration that fails leaves its output file alone, and prints nothing on standard output.
13. A rig with no scales or shifts gives the answers of one whose scales are 1 and whose shifts are 0.
14. With `--angle-decimals N`, every angle in the report has exactly N decimal places.
15. With 3 places, every report and picture is what it is without that option.
16. If `fit` with a calibrated rig gives no wing angles in any frame of the sample, `wing_scale` and
    `hinge` have their given values. So does the `shift` of a camera whose masks in the sample are all
    blank.

## Other rules
- A pixel is drawn black if its center is inside an ellipsoid's outline.
- For a camera to see the body, a center may be on its image's left or top edge, but not on the right
  or bottom one.
- A wing's pixels only count toward `--min-pixels` if they'd still be its own with the radii of the
  body and the other wing a fifth larger, which no option changes. `left_pixels` and `right_pixels`
  count them all.
- An unknown wing isn't drawn, so the score and the picture are those of the pose without it.
- If the whole insect explains fewer than `--min-pixels`, as in an empty frame, all twelve numbers
  are unknown.
- If two wings cover each other, the one that explains less is unknown.
- If only one wing shows, and a pose with just the other wing scores within `--min-pixels` of it,
  both are unknown.
- On an angle that wraps around, one that's rounded past an end comes in at the other. With limits of
  0.3 and 360.3 and no places, 0.4 is written as `360`.
- Rounding never gives numbers to what would be unknown without it. A poor fit names the first camera
  that contradicts the search's pose, or if none does, the first that contradicts the rounded one. Only
  if neither is contradicted can the frame be named as out of view.
- Frames are reported with shorter names first, and then in order of name, so 9 comes before 10.
- Hidden files, and those that don't end in .pbm, aren't frames. So `draw` refuses a frame whose
  name starts with a dot.
- A frame that a camera lacks is refused before any is fitted. A bad mask ends the report at its
  frame, and the rows before it stand. Only frames among those rows are named as poor fits or out of
  view.
- A rig is refused if it has an unknown field, or if its limits could put part of the insect beside
  or behind a pinhole camera. Its numbers are within a million of 0, and its radii and magnifications
  are at least a millionth. That goes for the insect both as it's written and as it's scaled.
- A calibrated rig spells out both scales and every camera's shift, even where they're the defaults.
- Calibrating changes a scale in steps of 0.0001, a shift in steps of 0.01, and the hinge to four
  significant digits of the body's largest radius. A number keeps its value if that fits the tuned poses
  just as well.
- Calibrating on a resting insect keeps `hinge` as it's written, so the hinge still grows with
  `body_scale`.
- If `calibrate` can't print its table, it exits with 2 and puts back the file that it replaced.
- `calibrate` refuses a frame that a camera lacks even if it isn't in the sample. It doesn't name poor
  fits, or frames that are out of view.
- Limits and poses have at most three decimal places. `draw` refuses a pose outside the limits.
- Masks and pictures replace files of the same name, and other files in their folders are left alone.
