# Notes

## Open questions
None.

## Rules that must always hold
1. A solid area comes out exactly full, 255, in every color.
2. An empty area comes out exactly 0 in every color.
3. No coverage falls outside the returned bounds.
4. The choice is the sharpest candidate within the fringe limit, even if a gray that's over the limit
   is sharper. It's over the limit only when every candidate is, and then it's plain gray, with
   gray's true score.
5. Turning or mirroring a screen turns or mirrors its filters, and changes nothing else about them.
6. The vector code gives exactly what the plain arithmetic gives, for a shape of any size.
7. No call with valid arguments panics or runs forever, and a program that says `must not panic` can
   be released with this package.
8. So long as some candidate meets it, a lower limit never gives the test strokes more color.
9. Drawing changes nothing but the color bytes of pixels that are both in the clip and in the
   returned rectangle. A call that's refused changes nothing at all.
10. At full opacity, a solid area comes out as exactly the ink. An empty area is left exactly as it
    was. Both hold at every weight. At 100 and above, that goes for each color alone. Under 100, a
    pixel is solid when all three of its colors are.
11. Within the clip, every byte is just what it would be with no clip, whatever the order of the
    letters or the rectangles.
12. A byte that's drawn is less than one level from the true blend of its weighted coverage, in
    linear light. It depends only on the old byte, the ink's byte, the coverage, the weight and the
    opacity, and under a weight of 100, on its pixel's least coverage too. More coverage in any
    color never moves it away from the ink.
13. At a weight of 100, every byte is just the blend of its coverage, as if there were no weights.
14. A higher weight never moves a byte away from the ink.
15. A weight under 100 never widens the gap between two colors' coverages in a pixel.
16. At any weight, one more level of coverage in a color moves none of the pixel's weighted coverages
    by more than two. The opacity plays no part in weighting.
17. A solid area is drawn just the same at every weight, whatever the opacity.

## Other rules
- A fringe is the largest gap between any two colors' light, at any point of any test stroke, in
  thousandths and rounded up. Nothing is taken off for gray's color, and no other shape is measured.
- Every pixel is alike, with one rectangle per color.
- A filter reaches no further than the next pixel, so an area counts as solid or empty once it's a
  pixel away from any edge, and the bounds are padded by at most one pixel on each side.
- The bounds depend on a shape's size and position, and aren't trimmed to its ink. A shape with no
  width or no height gets empty bounds at (0, 0).
- Everything around a shape counts as empty, so a large picture can't be cut into tiles that are
  filtered alone unless each takes in a pixel of its neighbors, on every side.
- Coverage is rounded to a byte after the pass down, and again after the pass across. So a shape
  that's turned with its screen may differ by one level. Its filter's fringe may differ by a few
  thousandths, so a near tie, or a candidate that's near the limit, may be chosen differently.
- Of two candidates within the limit that are equally sharp, to a thousandth, gray wins, even if the
  other has less fringe. If neither is gray, the one with less fringe wins, and then the earlier
  one.
- A light's edges are rounded to 3,600ths of a pixel. One that then leaves its pixel or has no area
  is refused. Lights may overlap, and a white light is left out, as a gap.
- A scale is at most 64, since weights are in 256ths and a finer one would distort them.
- Where the letters of one call overlap, each color's coverages are added, up to 255, before the
  weight and then the opacity are applied, and the pixel is blended once. Letters in separate calls
  are blended one after another.
- The rectangle to repaint is the smallest that holds every pixel that's on the surface, in the clip
  and in some letter's bounds, whether it changed or not. If there's none, it's empty, at (0, 0).
- A surface is refused for a negative size, or else for a stride that's shorter than a row, or else
  for too few bytes. One with no pixels needs no bytes, but its stride still has to hold a row.
- A coverage with a plane that's longer or shorter than its bounds is refused, even if it's off the
  surface or outside the clip. The first such letter is named, unless the surface is refused too.
- The time that drawing takes depends on the letters and the clip, and not on the surface's size.
