# Reviews

## 2027-01-08, of e8598f2

### Bug: a weight under 100 gives stems a colored fringe
**Input.** Choose the default filter for RGB stripes at 3 by 1. Filter a stem one pixel wide, which
is three samples of 255. Draw it at (1, 0) on a black RGBX surface of 4 by 1, in white, with the
weight of 85 that README.md suggests for light text.

**The right answer.** The stem's middle pixel has the coverage (170, 255, 170). The ticket multiplies
each color's coverage by the weight, which "is the same for all three colors". That makes
(145, 217, 145), so the pixel should be (198.6, 237.5, 198.6). Rule 10 doesn't forbid that, since
NOTES.md only counts an area as solid once it's a pixel away from any edge.

**What it did.** The pixel is (199, 255, 199). Red and blue are lightened and green isn't, so the
stem turns green. These are the fringes of the drawn bytes, by a separate calculation of the same
model eye. The filter was chosen for a limit of 80.

| Weight | This stem | By the ticket | Worst test stem | By the ticket |
|-|-|-|-|-|
| 100 | 76 | 75 | 69 | 68 |
| 85 | 136 | 64 | 86 | 58 |
| 75 | 179 | 54 | 132 | 51 |

So lighter text should have less color, and has more. At 85, this stem has more than it does at 130,
where it has 100. Turned stripes, the OLED triangle and an RWBG screen all get more color too.

NOTES.md and README.md do say that a coverage of 255 stays 255, and a test and the model expect it.
But they give it as a rule for solid areas. Neither said that it adds color to ordinary strokes, and
the ticket only expects that of heavier text.

### For the owner to decide
- **Should a weight under 100 lighten solid areas?** This is the open question in NOTES.md, and the
  bug above depends on it. The two steps that it names are large. At 85, white on black drops from 255
  to 237 when the opacity or the coverage goes from 255 to 254, and black on white jumps from 0 to 109.
- **Letters that join can leave a speck in a solid area.** On stripes at 6 by 6, draw four blocks of
  7.2 by 15.1 pixels in one call, two by two, with shared samples that add up to exactly 255. Where
  they meet, at (6, 15), blue's coverages add up to 254. At a weight of 100, black on white is
  (0, 0, 13) there. At 85 it's (0, 0, 109), and white on black is (255, 255, 237).
- **The suggested weight of 130 about doubles the fringe,** as the ticket allows. The worst test stem
  or bar goes from 69 to 129 on stripes at 6 by 6, and from 70 to 152 on the triangle at 4 by 4.
  README.md's cure for color then does little: on those stripes, limits of 60 and 40 give 113 and 111.
- **A clip rectangle with a negative width panics** as its `Bounds` is built, and so does a width of
  the largest Int, or that as a fringe limit. A surface or a shape with a negative size is refused
  with a failure instead. A compositor has to check its clients' damage first.

### What else was tried
All of it went through a separate program that imports the package, and none of it showed a fault.
- README.md's two examples and the ticket's seven cases give their answers. Weights of 74 and 201
  aren't accepted, and the demo runs.
- 2,500 random scenes match a separate calculation of drawing, given the exception for 255, with and
  without AVX-512. They had odd strides, repeated letters, offsets near the ends of an Int, huge and
  empty clips, and bad surfaces and planes. No byte was more than 0.71 of a level out.
- On 3,000 random screens, mirroring never changed the choice's score. Turning moved a fringe by at
  most 2 and a coverage by at most 1, and changed the recipe 38 times, as NOTES.md allows.
- Shapes of 100 million samples, and single rows and columns of 10 million, took under half a second
  at the ends of an i32's range. So did a full 8K page, a million letters on one spot, and a clip of a
  million pixels. That page under 1,000 whole-screen rectangles took 1.4 s.

## 2027-01-08, of 6e1a72e
**No new bug.** The code hasn't changed since the review above, so its bug still stands. This one
looked at choosing, at real letters, at other builds, and at adding the package to a program.

### For the owner to decide
- **A program that says `must not panic` can't be released with this package.** Put that line above
  README.md's drawing example. `stet release` says that `choose`, `apply` and `draw` may panic, and
  that the claim at chart.stet:37 isn't proved, even with `--thorough`. With `Filter.new` in place of
  `choose`, that claim isn't reported, but all three calls are still refused. No call was seen to
  panic, and this may be a limit of Stet's. The example is released with `must only panic explicitly`,
  or with `claim never panics` on `main`. README.md says that no call panics, and mentions neither.
- **Small real text goes over the fringe limit,** as README.md allows. On stripes at 3 by 1 and the
  default limit of 80, the choice scores 69. A line of DejaVu Sans has 75 at 11 pixels, but 104 at 8,
  and Sans Mono has 99 at 11. Even a lone stem has 82, if it's two pixels wide and on the pixel grid.
  A lower limit helped every font, so long as some candidate met it.
- **A limit that suits stripes can give another screen four times the color.** README.md's table goes
  down to 40. On the triangle at 4 by 4 no candidate meets that, so it gets gray, as the spec says.
  DejaVu Sans at 11 pixels then has 216, where a limit of 60 gives 56. Only the score shows it.
- **Letters in different inks can't avoid the seam,** since a call has one ink. That would show where
  a line changes color and its letters touch. README.md's two black dashes, drawn in separate calls,
  meet in (0, 0, 130) and (130, 0, 0), where one call gives black.

### What else was tried
None of it showed a fault. The fringes are from a separate calculation of the eye, in two dimensions.
- A line of DejaVu from FreeType, in six faces and at 8 to 32 pixels, on five screens and at six
  limits. At the default limit it always had less color than gray.
- On 200 random screens with 7 to 64 samples on at least one axis, the choice's fringe was within 2.2
  thousandths of that calculation. Lone strokes at every 15 degrees, up to two pixels wide, had at
  most 83 at the default limit, on four screens.
- On 4,500 random screens at four scales, the default limit never fell back to gray. On 1,000 more,
  turning never raised the least fringe on offer, so a limit that's set to it still holds.
- test/built.stet, test/drawn.stet and test/every_weight.stet pass as Wasm, and with `--dev` and
  `--min`. Without AVX-512, the benchmarks take at most about 1.6 times as long. Arm builds, but
  couldn't be run here.
- Choosing and filtering on several threads give what one thread does. So does drawing 20,000 letters
  in 40 bands at once, or in 480 windows of one buffer. Strides of over 2 GB work in both a shape and
  a surface.
- The package passes `stet release`, and `stet prove deps` in a program that has added it.
