# subpixel

Each pixel of a screen is made of a red, a green and a blue light. Text looks sharper if each light is
turned on by just as much as a letter covers it, but then the letter's edges take on colors, which are
called *fringes*. A filter that hides them on an ordinary LCD leaves them on a screen that's been
turned, or on an OLED whose lights sit in a triangle.

This Stet package is for a compositor that has to draw text on any such screen. You say where the
lights sit in a pixel. It finds the sharpest filter whose fringes are within your limit, or else falls
back to plain gray. It then filters your letters, and draws them onto your pixels. It doesn't read
fonts or lay out text.

## From a screen to drawn text
Add the package to a program with `stet add DIR local/subpixel`, where DIR is this folder. Then:

1. Describe the screen with a *layout*, which says where each light sits in a pixel.
2. Choose a *filter* for that layout and a *scale*, which is how many samples you'll draw for each
   pixel, across and down.
3. Have your font rasterizer draw each letter at that scale. That's a *shape*, which has a byte for
   each sample, from 0 for empty to 255 for solid.
4. Apply the filter to get the shape's *coverage*, which says how much of each light it covers, from
   0 to 255. Its *bounds* are the rectangle of pixels that it's for. You can cache it.
5. Place coverages as *letters*, and draw them in an *ink* on a *surface*, which describes your bytes.

This program draws two black dashes, end to end, on a row of white pixels:

```stet
import local/subpixel { Bounds, Ink, Layout, Letter, Scale, Shape, Surface }

fn main() {
  // Choose once for each screen. This one is an ordinary LCD.
  filter = subpixel.choose(Layout.rgb_stripes(), Scale { x: 3, y: 1 }).filter

  // Filter once for each shape. At three samples a pixel, this dash is two pixels long.
  dash = filter.apply(Shape.new(List.filled(6, u8(255)), width: 6, height: 1))

  // The bytes stay yours. These are 6 white pixels.
  surface = Surface { width: 6, height: 1, stride: 24, order: :rgbx }
  var bytes = List.filled(24, u8(255))

  // Draw once for each frame and ink. Both letters borrow the one coverage, and join with no seam.
  line = [Letter { coverage: dash, x: 1, y: 0 }, Letter { coverage: dash, x: 3, y: 0 }]
  damage = [Bounds { left: 0, top: 0, width: 4, height: 9 }]
  repaint = surface.draw(edit bytes, line, Ink { red: 0, green: 0, blue: 0 }, clip: damage)

  Console.print("{repaint}")  // Bounds { left: 0, top: 0, width: 4, height: 1 }
  for x in 0..4 {
    // Prints [255, 255, 213], then [156, 0, 0], then [0, 0, 0] twice.
    Console.print("{bytes[4 * x..][..3].map(byte => Int(byte))}")
  }
}
```

If you do your own blending, stop at the coverage. This program reads one on a turned screen:

```stet
import local/subpixel { Color, Layout, Scale, Shape }

fn main() {
  // Once for each screen. This is an ordinary LCD that has been turned on its side.
  layout = Layout.rgb_stripes().rotated(:clockwise)
  filter = subpixel.choose(layout, Scale { x: 3, y: 3 }).filter

  // Once for each letter. This one is a dash of 2 pixels by 1, drawn at three times that size.
  samples = List.filled(6 * 3, u8(255))
  coverage = filter.apply(Shape.new(samples, width: 6, height: 3))

  Console.print("{coverage.bounds}")  // Bounds { left: 0, top: -1, width: 2, height: 3 }
  for y in -1..2 {
    // Prints [0, 0, 85], then [170, 255, 170], then [85, 0, 0].
    Console.print("{Color.all.map(color => Int(coverage.at(color, 0, y)))}")
  }
}
```

To see a word on four screens, with the right filter and the wrong one, run this in the package's
folder:

    stet run demo/main.stet > lights.svg

## What you can rely on
These promises are proved, for every screen, shape and surface.
[What's proved](#whats-proved) has their exact terms.

- **Solid and empty areas are exact.** Where no edge is within a pixel, every color's coverage is
  exactly 255 or exactly 0. At full opacity a solid area is drawn as exactly the ink, and an empty one
  is always left as it was.
- **No coverage falls outside the bounds,** which are padded by at most one pixel on each side.
- **The chosen filter is the sharpest candidate within your fringe limit,** going by their scores. If
  none is within it, you get plain gray.
- **Drawing stays inside the clip and the rectangle that it returns.** It changes only color bytes,
  and a call that's refused changes nothing.
- **A clip only leaves pixels out.** Within the clip, every byte is what it would be with no clip,
  whatever the order of the letters or the rectangles.
- **No call panics or runs forever,** given enough memory and [valid arguments](#valid-arguments).

Three things that matter as much are [only tested](#whats-only-tested): that the scores really measure
color and sharpness, that a blend is within one level of the true answer, and that the built vector
code does what its source says.

## What to watch for
- **Every pixel is alike.** A layout is one rectangle for each color, within one pixel. Patterns that
  span several pixels, such as PenTile, aren't supported.
- **Draw shapes at the filter's scale,** which is 1 to 64 samples a pixel on each axis. Three in the
  direction in which the lights differ is enough for stripes, and 4 by 4 suits a triangle.
- **Describe the screen the same way up as the shapes.** If you draw letters already turned, in the
  panel's own coordinates, don't turn the layout too.
- **Coverage is an amount of light,** so `draw` blends each color in linear light. If you blend by
  hand, do the same, since blending gamma-encoded values brings fringes back.
- **Draw all the letters of one ink in one call.** Their coverages are then added, and each pixel is
  blended once. Separate calls leave a colored seam where letters join. A call has one ink, so
  touching letters in different inks can't avoid that seam.
- **Translucent surfaces aren't supported.** A surface is opaque, and X is ignored and never changed.

### Valid arguments
An invalid argument panics, so check any of these that come from outside your program:
- A scale is from 1 to 64, a recipe's numbers are from 0 to 4, and an ink's weight is from 75 to 200.
- A fringe limit is from 0 to 2^56. So are the width and height of any `Bounds`, such as a clip's.
- `coverage.at` needs a plane as large as the bounds, as those from `apply` are.

A program that says `must not panic` can be released with this package. It has to prove that its own
arguments are valid, and its first release takes a few minutes.

## The calls
| Call | What it does |
|-|-|
| `Layout.rgb_stripes()`, `Layout.bgr_stripes()` | The usual LCDs. |
| `Layout.new(red, green, blue)` | Any other screen. Each is a `Light { left, top, right, bottom }`, in fractions of a pixel. |
| `layout.rotated(:clockwise)`, `layout.mirrored()` | The layout that the viewer sees once the screen is turned or mirrored. |
| `subpixel.choose(layout, scale, max_fringe: 80)` | Returns the chosen `filter`, with its `recipe` and its `score`. A fringe over the limit means that it fell back to gray. |
| `subpixel.candidates(layout, scale)` | Returns all that `choose` considers, with gray first. |
| `subpixel.measure(filter, layout)` | Scores any filter on any screen, even the wrong one. |
| `Filter.gray(scale)`, `Filter.new(layout, scale, recipe)` | Builds a filter without measuring it. |
| `Shape.new(samples, width, height, left: 0, top: 0, stride: width)` | Borrows a byte for each sample. `left` and `top` count samples, so a letter can start partway through a pixel. |
| `filter.apply(shape)` | Returns the padded `bounds`, and a plane of bytes each for `red`, `green` and `blue`. |
| `coverage.at(color, x, y)` | Reads one pixel. The planes themselves run row by row from the top. |
| `filter.bounds(shape)` | Returns just the bounds, as for reserving room in an atlas. |
| `Surface { width, height, stride, order }` | Describes your bytes as sRGB pixels. The stride counts bytes, and the order in memory is `:rgbx`, `:bgrx`, `:xrgb` or `:xbgr`. |
| `surface.check(bytes)` | Fails with `:negative_size`, `:rows_overlap` or `:too_few_bytes`. `draw` does this too. |
| `Letter { coverage, x, y }` | Borrows a coverage, and moves its bounds by any number of whole pixels. |
| `Ink { red, green, blue, opacity: 255, weight: 100 }` | An sRGB color. Its weight is a whole percentage from 75 to 200, which makes text lighter or heavier. |
| `surface.draw(edit bytes, letters, ink, clip: none)` | Draws in place, and returns the rectangle to repaint. A clip is a list of `Bounds`, and an empty list draws nothing. If the surface or a coverage is refused, nothing is drawn. |

## Choosing a weight
The same letters look pale in black on white, and bold in white on black. An ink's weight evens that
out, from one cache of coverages. **Try about 130 for small dark text on a light ground, and 85 for
light text on a dark one,** as in `Ink { red: 0, green: 0, blue: 0, weight: 130 }`.

Once the letters have been added up, each color's coverage is multiplied by the weight and divided by
100. That's rounded with halves going up, capped at 255, and then blended at the ink's opacity. Your
coverages aren't changed, and nor is the rectangle to repaint.

- **Solid areas are never lightened.** Under a weight of 100, each color keeps the pixel's *core*, and
  only its coverage above that is scaled. The core is three times the least of the pixel's three
  coverages, less 510, or 0 if that's negative. So at 80, (200, 220, 255) has a core of 90, and is
  blended as (178, 194, 222).
- **The fringe limit takes no account of the weight,** so heavier text can show more color.

## Choosing a limit
`choose` builds 61 candidate filters, and scores each on test strokes. Those are stems, bars and both
diagonals, at three widths and six positions. They're shown on a model of the lights, and blurred as an
eye would blur them. Both scores are in thousandths. The *fringe* is the largest gap between any two
colors' light, at any point of any stroke, rounded up. Even plain gray has some, where the lights sit
apart. The *sharpness* is how closely the brightness follows the strokes' true shapes. These are the
choices on RGB stripes, at a scale of 6 by 6:

| Filter | Fringe | Sharpness |
|-|-|-|
| `max_fringe: 150` | 124 | 786 |
| `max_fringe: 80`, the default | 69 | 780 |
| `max_fringe: 60` | 55 | 776 |
| `max_fringe: 40` | 38 | 767 |
| Gray, which any limit under 38 gives | 277 | 753 |

**If people complain of color:**
1. Check the layout. The default's filter, left on after the screen is turned, has a fringe of 277 and
   a sharpness of 743.
2. If the text is heavy, try a weight nearer 100. With the default's filter, the worst stem that's half
   a pixel to a pixel and a half wide has a fringe of 129 at a weight of 130, 103 at 120, 89 at 110 and
   81 at 100. At 130, lowering the limit to 60 or 40 only brings it to 113 or 111. On stripes at 3
   by 1, a line of DejaVu Sans at 11 pixels had 134 at a weight of 130, 83 at 110 and 74 at 100.
3. Then lower the limit, but not below the least fringe among the candidates, since that gives gray.
   That's `subpixel.candidates(layout, scale).map(candidate => candidate.score.fringe).min()`. If the
   choice's fringe is already over the limit, it's gray, so raise the limit to that.

None of those removes the seam between touching letters in different inks. If you want gray, ask for
`Filter.gray`.

**The limit is on the test strokes alone.** Other shapes can have more color. With the default's
filter above, two stems side by side have about 145 and three have about 180, if the stems and the
gaps are two thirds of a pixel wide.

## Speed
These are the best of several runs on one core of a shared Xeon with AVX-512. The letters are 8 to 40
pixels high, and are picked at random from 5,000, so finely drawn ones mostly wait for memory.

| Screen | Scale | A letter | A line of 1,500 by 24 pixels |
|-|-|-|-|
| RGB stripes | 3 by 1 | 0.19 µs | 10 µs |
| The same, turned | 1 by 3 | 0.29 µs | 9 µs |
| An OLED triangle, at a limit of 100 | 4 by 4 | 0.49 µs | 31 µs |
| BGR stripes | 6 by 6 | 0.76 µs | 43 µs |
| RGB stripes | 12 by 4 | 1.1 µs | 62 µs |

A softer filter reads more samples. The one that the triangle gets at the default limit takes about a
sixth longer for a letter, and two fifths longer for a line.

Scales of up to 8 are the fastest, along with 12 across. `choose` takes about 0.5 ms, or 8 ms at 64
by 64. bench/load/main.stet times these screens at the default limit, and bench/main.stet times a
whole 4K screen.

Drawing cached coverages takes this long on a 4K surface, in the best of several runs of
bench/load/drawing.stet. When the machine was busy, it took up to twice as long.

| Text, in lines 24 pixels high | Letters | Time |
|-|-|-|
| A word, which takes the same on a surface of 100 by 24 | 7 | 6 µs |
| A line of 1,500 pixels | 160 | 95 µs |
| The whole 4K screen, with no spaces | 37,000 | 24 ms |
| The same, clipped to two corners of 200 by 100 | 37,000 | 0.9 ms |

So pass a frame's damage as the clip. Each letter is compared with every rectangle that's near it, so
merge rectangles that overlap by the hundred. A weight other than 100 takes about an eighth longer.

## What's proved
The files in model/ define filtering and drawing in exact arithmetic, and the vector code that callers
run is proved to give exactly their bytes. The claims are on the calls themselves, or in proved.stet
where they compare several calls.

**Filtering.** Each color of a pixel is a weighted mean down, and then one across, so no sum wraps and
no row bleeds into the next. A pixel counts as solid or empty when its eight neighbors are too. The
bounds hold the shape, are those of `filter.bounds`, and have a byte in each plane for every pixel.
`Filter.gray` gives all three colors the same bytes, from just a pixel's own samples, each weighed to
within a 256th of an equal share. Turning or mirroring a layout turns or mirrors each recipe's filter
exactly, though that doesn't say that the same recipe is then chosen.

**Choosing.** The candidates are gray, and every recipe with an `aim` of 1 to 4 and a `blur` of 0, 2 or
4. Each has its recipe's filter, and the score that `measure` gives that filter, whose fringe is never
rounded down. Within the limit, a tie in sharpness goes to gray, then to less fringe, and then to the
earlier candidate. So long as some candidate meets it, a lower limit never gives more fringe. Nothing
is proved about the fringe of other shapes, or of text at a weight other than 100.

**Drawing.** Each color of a pixel is blended once, with the letters' coverages added up to 255 and
then weighted. The new byte depends only on that weighted coverage, the old byte, the ink's byte and
the opacity. An area is solid where a color's coverages add up to 255 or more, and under a weight of
100, where all three colors' do. Where several letters meet, rounding can leave them just short. The
returned rectangle is the smallest that holds every pixel that's on the surface, in the clip and in
some letter's bounds, whether it changed or not. If there's none, it's empty, at (0, 0).

**Weights.**
- A weight of 100 leaves each coverage as it is.
- A pixel that's solid in all three colors gets the same bytes at every weight, whatever the opacity.
- Neither more coverage in any color nor a higher weight moves a byte away from the ink, or past it.
- A weight under 100 never widens the gap between two colors' coverages in a pixel.
- One more level of coverage in a color moves none of the pixel's weighted coverages by more than two,
  and the opacity moves none at all.

**Refusals.** `Layout.new` accepts just the lights that lie in their pixel and have some area, once
their edges are rounded, and gives each color its own. `Shape.new` accepts just the sizes that fit its
samples, and puts each sample where you said. `surface.draw` refuses just the surfaces that don't fit
their bytes, and the coverages whose planes aren't the size of their bounds. `surface.check` gives the
right reason.

The model blends with the same code as `draw`, so it can't show how near a blend is to the true answer.
The proofs rely on a few facts about that code's sRGB tables, which the build checks.

## What's only tested
- **The built code does what the source says.** test/built.stet compares it with a plain version on
  random screens at every pair of scales, on shapes cut out of an atlas, on the benchmark's letters and
  lines, and on rows of a 4K screen. test/drawn.stet does the same for drawing, on random scenes and a
  4K screen of letters. test/every_weight.stet tries every coverage, weight and opacity, and at full
  opacity, every coverage beside every least one. They run with the instructions that their own machine
  picks, and on x86-64 again without AVX-512. They haven't been run on Arm.
- **A blend is less than one level from the true answer in linear light.** test/every_blend.stet draws
  every old byte, ink byte, coverage and opacity, and each is within three quarters of a level.
- **The scores measure what they're meant to,** and a recipe's windows are where its comments say.
  test/reference/exact_chart.stet works both out separately, in real numbers. On three screens at 24 by
  24, every candidate is within 5 thousandths of that in fringe, and 1.5 in sharpness. On generated
  screens at scales of up to 9, any recipe is within 8 and 3, which allows for rounding to bytes. The
  scores also match a plain version before they're rounded, and the model eye sees each light where it
  is. The eye's blur is an estimate, and hasn't been tried on people.
- **Results follow the screen.** A mirrored screen gets the same scores. A shape's coverage mirrors
  exactly with its screen, and turns to within one level.
- **Names mean what they say.** The stripes are where they should be, lights turn the right way, and
  `layout.light` reads them back. Each color is where its byte order's name says. A layout, a shape or
  a drawing that's refused names the right light, reason or letter.
- **A program that says `must not panic` can be released.** slow/must_not_panic.sh releases both
  examples that way, and a program that makes every call.

## Finding your way in the source
Start at subpixel.stet, which lists every public name and has `choose`. Then read filter.stet and
surface.stet, whose claims say what filtering and drawing do. `stet doc FILE --code` prints a file
without its proofs.

| Where | What's there |
|-|-|
| The top folder | The modules whose types callers use, and proved.stet. |
| filtering/ | How a filter works. trapezoid, kernel and axis build its weights, and vector applies them in a pass down and a pass across. |
| scoring/ | How a filter is scored. chart shows each test stroke to a model eye. |
| drawing/ | How letters are drawn. draw cuts an area into tiles, and each tile adds up its letters and blends them. |
| model/ | What the answers should be. Only claims use it. |
| test/ | Scripts that check the built code. Its reference/ has the slow versions that tests compare with, and its fixtures/ has their inputs. |
| bench/, demo/, slow/ | The benchmarks, the demo, and a check that's too slow for every change. |

A module's tests are beside it, and its longer proofs are in its folder's proofs/. The one circle of
imports is between surface.stet and its model, which says why. NOTES.md has the rules that every change
has to keep. To check one, run `stet prove --thorough`, and then `stet test --thorough --scripts`.
