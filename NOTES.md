# Notes

## Open questions
- **What counts as a fringe?** SPEC.md doesn't say. Even plain gray has color at its edges, because
  the lights sit apart, and so does everything else on that screen. Here a fringe is only the color
  beyond that, so gray always measures 0 and meets every limit. But what's left out isn't small. On
  RGB stripes the model eye sees 277 thousandths in gray, and 68 in the default filter, so lowering
  the limit gives *more* color in all (README.md has the table). The alternative is to count all of
  it. A lower limit would then mean less color until no candidate met it, and the fallback to gray
  would be over the limit.
- **Should the limit hold for more than the test strokes?** They're single strokes of up to a pixel
  and a half, and none fills just one pixel, as a hinted stem does. At the default limit of 80, stripes
  give 82 on other single stems and 100 on a pair. The demo's OLED triangle at 4 by 4 gives 90 and 125.
  More strokes would narrow that gap, but `choose` would be slower, and the default would have to rise
  for these screens to keep their filters.
- **Does gray compete, or is it only a last resort?** Here it competes. A filter within the limit
  that is no sharper than gray would add color for nothing, so gray is chosen over it.
- **Are there screens whose pattern spans several pixels, such as PenTile?** SPEC.md speaks of where
  each light sits within a pixel, so every pixel is taken to be alike, with one rectangle per color.

## Rules that must always hold
1. A solid area comes out exactly full, 255, in every color.
2. An empty area comes out exactly 0 in every color.
3. No coverage falls outside the returned bounds.
4. The chosen filter is the sharpest candidate within the fringe limit. If there's none, it's plain
   gray, so the test strokes never get more fringe than was allowed, or less sharpness than in gray.
5. Turning or mirroring a screen turns or mirrors its filters, and changes nothing else about them.
6. The vector code gives exactly what the plain arithmetic gives, for a shape of any size.
7. No call with valid arguments panics or runs forever.

## Other rules
- A filter reaches no further than the next pixel, so an area counts as solid or empty once it's a
  pixel away from any edge, and the bounds are padded by at most one pixel on each side.
- The bounds depend on a shape's size and position, and aren't trimmed to its ink. A shape with no
  width or no height gets empty bounds at (0, 0).
- Everything around a shape counts as empty, so a large picture can't be cut into tiles that are
  filtered alone unless each takes in a pixel of its neighbors, on every side.
- Coverage is rounded to a byte after the pass down, and again after the pass across. So a shape
  that's turned with its screen may differ by one level. Its filter's fringe may differ by a few
  thousandths, so a near tie, or a candidate that's near the limit, may be chosen differently.
- Of two candidates that are equally sharp, to a thousandth, the one with less fringe wins, and then
  the earlier one.
- A light's edges are rounded to 3,600ths of a pixel. One that then leaves its pixel or has no area
  is refused. Lights may overlap, and a white light is left out, as a gap.
- A scale is at most 64, since weights are in 256ths and a finer one would distort them.
