# Notes

## Open questions
- **Does gray win a tie with a filter that has less fringe?** The ticket "Count all of a stroke's
  color as fringe" says that ties go to "less fringe, then the earlier candidate, with gray first". It
  also says that while gray is within the limit, the choice is gray unless it's sharper than gray. Now
  that gray has a fringe, these can disagree. Here gray wins, as it always has. On RGB stripes at 1 by
  3, a limit of 1,000 gives gray, with a fringe of 277, though (2, 0, 4) is as sharp and has 230. At
  the default limit, this only arises on screens where gray has little color.

## Rules that must always hold
1. A solid area comes out exactly full, 255, in every color.
2. An empty area comes out exactly 0 in every color.
3. No coverage falls outside the returned bounds.
4. The choice is the sharpest candidate within the fringe limit, even if a gray that's over the limit
   is sharper. It's over the limit only when every candidate is, and then it's plain gray, with
   gray's true score.
5. Turning or mirroring a screen turns or mirrors its filters, and changes nothing else about them.
6. The vector code gives exactly what the plain arithmetic gives, for a shape of any size.
7. No call with valid arguments panics or runs forever.
8. So long as some candidate meets it, a lower limit never gives the test strokes more color.

## Other rules
- A fringe is the largest gap between any two colors' light, at any point of any test stroke, in
  thousandths and rounded up. Nothing is taken off for gray's color, and no other shape is measured.
- Every pixel is alike, with one rectangle per color.
- A filter reaches no further than the next pixel, so an area counts as solid or empty once it's a
  pixel away from any edge, and the bounds are padded by at most one pixel on each side.
- The bounds depend on a shape's size and position, and aren't trimmed to its ink. A shape with no
  width or no height gets empty bounds at (0, 0).
- Everything around a shape counts as empty, so a large picture can't be cut into tiles that are
  filtered alone unless each takes in a pixel of its neighbors, on every side.
- Coverage is rounded to a byte after the pass down, and again after the pass across. So a shape
  that's turned with its screen may differ by one level. Its filter's fringe may differ by a few
  thousandths, so a near tie, or a candidate that's near the limit, may be chosen differently.
- Of two candidates within the limit that are equally sharp, to a thousandth, gray wins. If neither
  is gray, the one with less fringe wins, and then the earlier one.
- A light's edges are rounded to 3,600ths of a pixel. One that then leaves its pixel or has no area
  is refused. Lights may overlap, and a white light is left out, as a gap.
- A scale is at most 64, since weights are in 256ths and a finer one would distort them.
