# Notes

## Open questions
- **What counts as a fringe?** SPEC.md doesn't say. Even plain gray has a trace of color at its
  edges, because the lights sit apart, and so does everything else on that screen. Here a fringe is
  only the color beyond that trace, so gray always measures 0 and meets every limit.
- **Does gray compete, or is it only a last resort?** Here it competes. A filter within the limit
  that is no sharper than gray would add color for nothing, so gray is chosen over it.
- **Are there screens whose pattern spans several pixels, such as PenTile?** SPEC.md speaks of where
  each light sits within a pixel, so every pixel is taken to be alike, with one rectangle per color.

## Rules that must always hold
1. A solid area comes out exactly full, 255, in every color.
2. An empty area comes out exactly 0 in every color.
3. No coverage falls outside the returned bounds.
4. The chosen filter is the sharpest candidate within the fringe limit. If there's none, it's plain
   gray, so text never gets more fringe than was allowed, or less sharpness than gray has.
5. Turning or mirroring a screen turns or mirrors its filters, and changes nothing else about them.
6. The vector code gives exactly what the plain arithmetic gives, for a shape of any size.
