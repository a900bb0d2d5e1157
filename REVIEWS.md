# Reviews

## 2027-01-08, of e8598f2

### Bug: a weight under 100 gives stems a colored fringe
**Input.** Choose the default filter for RGB stripes at 3 by 1. Filter a stem one pixel wide, which
is three samples of 255. Draw it at (1, 0) on a black RGBX surface of 4 by 1, in white, with the
weight of 85 that README.md suggests for light text.

**The right answer.** The stem's middle pixel has the coverage (170, 255, 170). The ticket multiplies
each color's coverage by the weight, which "is the same for all three colors". That makes
(145, 217, 145), so the pixel should be (198.6, 237.5, 198.6). Rule 10 doesn't forbid that, since
NOTES.md only counts an area as solid once it's a pixel away from any edge.

**What it did.** The pixel is (199, 255, 199). Red and blue are lightened and green isn't, so the
stem turns green. These are the fringes of the drawn bytes, by a separate calculation of the same
model eye. The filter was chosen for a limit of 80.

| Weight | This stem | By the ticket | Worst test stem | By the ticket |
|-|-|-|-|-|
| 100 | 76 | 75 | 69 | 68 |
| 85 | 136 | 64 | 86 | 58 |
| 75 | 179 | 54 | 132 | 51 |

So lighter text should have less color, and has more. At 85, this stem has more than it does at 130,
where it has 100. Turned stripes, the OLED triangle and an RWBG screen all get more color too.

NOTES.md and README.md do say that a coverage of 255 stays 255, and a test and the model expect it.
But they give it as a rule for solid areas. Neither said that it adds color to ordinary strokes, and
the ticket only expects that of heavier text.

### For the owner to decide
- **Should a weight under 100 lighten solid areas?** This is the open question in NOTES.md, and the
  bug above depends on it. The two steps that it names are large. At 85, white on black drops from 255
  to 237 when the opacity or the coverage goes from 255 to 254, and black on white jumps from 0 to 109.
- **Letters that join can leave a speck in a solid area.** On stripes at 6 by 6, draw four blocks of
  7.2 by 15.1 pixels in one call, two by two, with shared samples that add up to exactly 255. Where
  they meet, at (6, 15), blue's coverages add up to 254. At a weight of 100, black on white is
  (0, 0, 13) there. At 85 it's (0, 0, 109), and white on black is (255, 255, 237).
- **The suggested weight of 130 about doubles the fringe,** as the ticket allows. The worst test stem
  or bar goes from 69 to 129 on stripes at 6 by 6, and from 70 to 152 on the triangle at 4 by 4.
  README.md's cure for color then does little: on those stripes, limits of 60 and 40 give 113 and 111.
- **A clip rectangle with a negative width panics** as its `Bounds` is built, and so does a width of
  the largest Int, or that as a fringe limit. A surface or a shape with a negative size is refused
  with a failure instead. A compositor has to check its clients' damage first.

### What else was tried
All of it went through a separate program that imports the package, and none of it showed a fault.
- README.md's two examples and the ticket's seven cases give their answers. Weights of 74 and 201
  aren't accepted, and the demo runs.
- 2,500 random scenes match a separate calculation of drawing, given the exception for 255, with and
  without AVX-512. They had odd strides, repeated letters, offsets near the ends of an Int, huge and
  empty clips, and bad surfaces and planes. No byte was more than 0.71 of a level out.
- On 3,000 random screens, mirroring never changed the choice's score. Turning moved a fringe by at
  most 2 and a coverage by at most 1, and changed the recipe 38 times, as NOTES.md allows.
- Shapes of 100 million samples, and single rows and columns of 10 million, took under half a second
  at the ends of an i32's range. So did a full 8K page, a million letters on one spot, and a clip of a
  million pixels. That page under 1,000 whole-screen rectangles took 1.4 s.
