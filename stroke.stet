// Straight test strokes, like the stems, bars and diagonals of small letters.

import ./filter { Filter, Scale }
import ./layout { Color }
import ./shape { Shape }
import ./trapezoid { Trapezoid }

// A point's distance across a stroke is `x * slant.x + y * slant.y`, from the middle of pixel
// (0, 0). Pixels at the same distance look alike, so one line of them describes the whole stroke.
internal table Slant | x: Int | y: Int {
  stem               | 1      | 0
  bar                | 0      | 1
  rising             | 1      | 1
  falling            | 1      | -1
}

// Its center and width are distances across it, in twelfths of a pixel.
internal data Stroke { slant: Slant, center: Int, width: Int }

// No filter spreads a test stroke further than this many pixels from pixel (0, 0).
internal const radius = 4

// Strokes of a half, one, and one and a half pixels, each at six positions within a pixel.
internal fn test_strokes(slant: Slant) -> List<Stroke> {
  [6, 12, 18].flat_map(width => [-5, -3, -1, 1, 3, 5].map(center => Stroke {
    slant,
    center,
    width,
  }))
}

// The part of a stroke that the line of pixels through (0, 0) can read.
internal type Drawing { slant: Slant, scale: Scale, samples: List<u8> }

// How many pixels a drawing has to each side of pixel (0, 0), and above and below it.
fn Slant.extent(self) -> (Int, Int) {
  if self == :bar { (1, 3) } else { (3, 1) }
}

internal fn Stroke.draw(self, scale: Scale) -> Drawing {
  // In these units, a stroke's edges and a sample's middle are whole numbers.
  twelfth = scale.x * scale.y
  (sample_width, sample_height) = (12 * scale.y, 12 * scale.x)
  (start, end) = ((@center - @width / 2) * twelfth, (@center + @width / 2) * twelfth)

  (pixels_x, pixels_y) = @slant.extent()
  var samples = List<u8>()
  for y in -pixels_y * scale.y..(pixels_y + 1) * scale.y {
    for x in -pixels_x * scale.x..(pixels_x + 1) * scale.x {
      middle_x = x * sample_width + sample_width / 2 - 6 * twelfth
      middle_y = y * sample_height + sample_height / 2 - 6 * twelfth
      sample = Trapezoid {
        center: middle_x * @slant.x + middle_y * @slant.y,
        width: sample_width * @slant.x.abs(),
        blur: sample_height * @slant.y.abs(),
      }

      // Counting half levels keeps the total even, so both edges are rounded alike.
      halves = sample.parts_before(end, 510) - sample.parts_before(start, 510)
      samples.push(u8(halves.ceil_div(2)))
    }
  }

  Drawing { slant: @slant, scale, samples }
}

// Each color's coverage, for the pixels at distances from `-radius` to `radius`.
internal type Profile = [[u8; 2 * radius + 1]; 3]

internal fn Drawing.filtered(self, filter: Filter) -> Profile {
  require filter.scale() == @scale

  (pixels_x, pixels_y) = @slant.extent()
  shape = Shape.new(
    @samples,
    width: (2 * pixels_x + 1) * @scale.x,
    height: (2 * pixels_y + 1) * @scale.y,
    left: i32(-pixels_x * @scale.x),
    top: i32(-pixels_y * @scale.y),
  ) catch _ {
    panic("a drawing has a sample for each position")
  }

  coverage = filter.apply(shape)
  var profile = [[u8(0); 2 * radius + 1]; 3]
  for color in Color.all {
    for distance in -radius..=radius {
      (x, y) = if @slant == :bar { (0, distance) } else { (distance, 0) }
      profile[Int(color)][distance + radius] = coverage.at(color, x, y)
    }
  }

  profile
}
