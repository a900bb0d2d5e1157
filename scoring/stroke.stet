// Straight test strokes, like the stems, bars and diagonals of small letters.

import ../filter { Filter }
import ../filtering/axis { Scale }
import ../filtering/trapezoid { Trapezoid, parts_only_grow }
import ../filtering/vector
import ../layout { Color }
import ../shape { Shape }

// A point's distance across a stroke is `x * slant.x + y * slant.y`, from the middle of pixel
// (0, 0). Pixels at the same distance look alike, so one line of them describes the whole stroke.
pub table Slant | x: Int | y: Int {
  stem          | 1      | 0
  bar           | 0      | 1
  rising        | 1      | 1
  falling       | 1      | -1
}

// Its center and width are distances across it, in twelfths of a pixel.
pub data Stroke { slant: Slant, center: Int, width: Int }
  where -6 <= center <= 6 and 0 <= width <= 18

// No filter spreads a test stroke further than this many pixels from pixel (0, 0).
pub const radius = 4
pub const profile_size = 2 * radius + 1

internal const strokes_per_slant = 18

// Strokes of a half, one, and one and a half pixels, each at six positions within a pixel.
pub fn test_strokes(slant: Slant) -> List<Stroke> {
  claim result.size == strokes_per_slant

  [6, 12, 18].flat_map(width => [-5, -3, -1, 1, 3, 5].map(center => Stroke {
    slant,
    center,
    width,
  }))
}

// A stroke is drawn in a cell that's a profile long. A filter reaches one pixel, so the cell's
// first and last pixels are left blank to keep strokes apart, and the line of pixels that's
// measured has one more on each side.
const drawn_length = profile_size - 2
const cell_thickness = 3

// All the test strokes of one slant, in a row of cells, so that one call can filter them. A bar's
// profile runs down, so bars are in a column instead.
pub type Sheet {
  internal readonly slant: Slant,
  internal readonly scale: Scale,
  width: Size,
  samples: List<u8>,
}
  claim @width == (if @slant == :bar { cell_thickness } else { sheet_pixels }) * @scale.x
  claim @samples.size == cell_thickness * sheet_pixels * @scale.x * @scale.y

internal const sheet_pixels = strokes_per_slant * profile_size

pub fn Sheet.new(slant: Slant, scale: Scale) -> Sheet {
  claim never panics
  claim terminates
  claim result.scale == scale

  width = (if slant == :bar { cell_thickness } else { sheet_pixels }) * scale.x
  samples = List.filled(cell_thickness * sheet_pixels * scale.x * scale.y, u8(0))
  var sheet = Sheet { slant, scale, width, samples }
  for i, stroke in test_strokes(slant) { sheet.draw(stroke, i * profile_size + 1) }
  sheet
}

fn Sheet.draw(edit self, stroke: Stroke, first_pixel: Size) {
  require first_pixel + drawn_length <= sheet_pixels

  (slant, scale) = (@slant, @scale)
  (columns, rows, corner) = if slant == :bar {
    (cell_thickness * scale.x, drawn_length * scale.y, first_pixel * scale.y * @width)
  } else {
    (drawn_length * scale.x, cell_thickness * scale.y, first_pixel * scale.x)
  }

  // In these units, a stroke's edges and a sample's middle are whole numbers.
  twelfth = scale.x * scale.y
  (start, end) = (stroke.center - stroke.width / 2, stroke.center + stroke.width / 2)
  (width, height) = (12 * scale.y * slant.x, 12 * scale.x * slant.y.abs())

  // A sample's level only depends on its distance across the stroke, and those are a step apart.
  step = width.gcd(height)
  (per_column, per_row) = (width / step, height / step)
  last = (columns - 1) * per_column + (rows - 1) * per_row
  levels = List.filled_by(last + 1, i => {
    sample = Trapezoid { center: i * step - last * step / 2, width, blur: height }

    // Counting half levels keeps the total even, so both edges are rounded alike.
    halves = sample.parts_before(end * twelfth, 510) - sample.parts_before(start * twelfth, 510)
    proof parts_only_grow(sample, start * twelfth, end * twelfth, 510)
    u8(halves.ceil_div(2))
  })

  prove corner + (rows - 1) * @width + columns <= @samples.size
  for y in 0..rows {
    prove y * @width <= (rows - 1) * @width
    from = levels[(if slant.y < 0 { rows - 1 - y } else { y }) * per_row..]
    edit row = @samples[corner + y * @width..][..columns]
    match per_column {
      0 => row.fill(from[0])
      1 => row.copy_from(from[..columns])
      else => for x in 0..columns { row[x] = from[x * per_column] }
    }
  }
}

// Each color's coverage across one stroke after another, from `-radius` to `radius` for each.
pub type Profiles = [[u8; sheet_pixels]; 3]

pub fn Sheet.filtered(self, filter: Filter) -> Profiles {
  require filter.scale() == @scale
  claim never panics
  claim terminates

  shape = Shape.new(@samples, @width, @samples.size / @width) catch _ {
    panic("a sheet has a sample for each position")
  }

  // Only the middle line of pixels is wanted. The vector code can work out one row alone, but not
  // one column, so a sheet of bars is filtered whole and its middle column is picked out.
  var profiles: Profiles = [[0; sheet_pixels]; 3]
  if @slant == :bar {
    coverage = filter.apply(shape)
    bounds = coverage.bounds
    prove shape.height == sheet_pixels * @scale.y
    prove bounds.left <= 0 and bounds.left + bounds.width >= cell_thickness
    prove bounds.top <= 0 and bounds.top + bounds.height >= sheet_pixels
    for c, color in Color.all {
      middle = coverage.plane(color)[1 - bounds.left - bounds.top * bounds.width..]
      for y in 0..sheet_pixels { profiles[c][y] = middle[y * bounds.width] }
    }
  } else {
    middle = vector.apply_to_row(filter.plan, shape, 1)
    prove shape.width == sheet_pixels * @scale.x
    prove middle.bounds.left <= 0 and middle.bounds.left + middle.bounds.width >= sheet_pixels
    for c, color in Color.all {
      profiles[c].copy_from(middle.plane(color)[-middle.bounds.left..][..sheet_pixels])
    }
  }

  profiles
}
