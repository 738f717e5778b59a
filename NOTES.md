# Notes

## Open questions about the spec
- **How much of a wing has to show?** The spec only says that a wing that's hidden in every view is
  unknown. A few specks of dirt mustn't make one known, so a wing has to explain a least number of
  pixels. A wing that shows in just one view passes that test, though its angles are less certain.
- **Is the body's pose given?** The spec lists no such input, so it's searched for along with the
  wings. For a tethered insect, the rig can pin it.

## Rules that must always hold
1. A pose's score is the exact number of pixels, across all cameras, in which it differs from the
   silhouettes. The score beside a reported pose is that of the numbers as they're printed.
2. Abandoning a poor trial early never changes the winner.
3. A wing that's hidden behind the body in every view is reported as unknown, and never guessed.
4. No reported position or angle is outside the rig's limits.
5. The same silhouettes always give the same answer, whatever other frames are in the folder and
   however many cores there are.
6. A damaged or missing mask, or one of the wrong size, is refused and never fitted.
7. A picture marks exactly the pixels that the score counts.
