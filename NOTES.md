# Notes

## Open questions
None.

## Rules that must always hold
Filtering:

1. In every color, a solid area comes out exactly full, 255, and an empty area exactly 0.
2. No coverage falls outside the returned bounds.
3. Turning or mirroring a screen turns or mirrors its filters, and changes nothing else about them.

Choosing:

4. The choice is the sharpest candidate within the fringe limit, even if a gray that's over the limit
   is sharper. It's over the limit only when every candidate is, and then it's plain gray, with
   gray's true score.
5. So long as some candidate meets it, a lower limit never gives the test strokes more color.

Drawing:

6. Drawing changes nothing but the color bytes of pixels that are both in the clip and in the
   returned rectangle. A call that's refused changes nothing at all.
7. Within the clip, every byte is just what it would be with no clip, whatever the order of the
   letters or the rectangles.
8. An empty area is left exactly as it was. A solid area is drawn just the same at every weight,
   whatever the opacity, and at full opacity it's exactly the ink. At a weight of 100 and above, that
   goes for each color alone. Under 100, a pixel is solid when all three of its colors are.
9. A byte that's drawn is less than one level from the true blend of its weighted coverage, in
   linear light. It depends only on the old byte, the ink's byte, the coverage, the weight and the
   opacity, and under a weight of 100, on its pixel's least coverage too.
10. Neither more coverage in any color nor a higher weight ever moves a byte away from the ink.
11. A weight under 100 never widens the gap between two colors' coverages in a pixel.
12. At any weight, one more level of coverage in a color moves none of the pixel's weighted coverages
    by more than two. The opacity plays no part in weighting.

Every call:

13. The vector code gives exactly what the plain arithmetic gives, for a shape of any size.
14. No call with valid arguments panics or runs forever, and a program that says `must not panic` can
    be released with this package.

## Other rules
- A light's edges are rounded to 3,600ths of a pixel before they're checked. Lights may overlap, and a
  white light is left out, as a gap.
- The bounds depend on a shape's size and position, and aren't trimmed to its ink. A shape with no
  width or no height gets empty bounds at (0, 0).
- Everything around a shape counts as empty, so a large picture can't be cut into tiles that are
  filtered alone unless each takes in a pixel of its neighbors, on every side.
- Coverage is rounded to a byte after the pass down, and again after the pass across. So when a screen
  is turned, a filter's fringe may differ by a few thousandths, and a near tie, or a candidate that's
  near the limit, may be chosen differently.
- A shape or a surface is refused for a negative size, or else for a stride that's shorter than a row,
  or else for too few bytes. One with no pixels needs no bytes, but its stride still has to hold a row.
- A coverage with a plane of the wrong size is refused even if it's off the surface or outside the
  clip. The first such letter is named, unless the surface is refused too.
- The time that drawing takes depends on the letters and the clip, and not on the surface's size.
