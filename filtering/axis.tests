import ../filter { Filter }
import ../layout { Layout }
import ../test/fixtures/screens { aimed }

const thirds = Scale { x: 3, y: 3 }

fn Axis.taps(self) -> List<(Int, List<Int>)> {
  @kernels.map(kernel => (Int(kernel.first), kernel.weights.map(weight => Int(weight))))
}

fn Axis.mirrored_taps(self) -> List<(Int, List<Int>)> {
  @taps().map(((first, weights)) => (@scale - first - weights.size, weights.reversed()))
}

test "stripes get a window around each light, and plain gray along their length" {
  axes = Filter.new(Layout.rgb_stripes(), thirds, aimed).plan.axes
  expect axes.x.taps() == [(-1, [85, 86, 85]), (0, [85, 86, 85]), (1, [85, 86, 85])]
  expect axes.y == Filter.gray(thirds).plan.axes.y
}

test "the smallest windows are the lights themselves" {
  axes = Filter.new(Layout.bgr_stripes(), thirds, Recipe { ..aimed, size: 0 }).plan.axes
  expect axes.x.taps() == [(2, [256]), (1, [256]), (0, [256])]
}

test "gray is the same for every color and layout" (layout: Layout, scale: Scale) {
  gray = Filter.gray(scale)
  expect gray == Filter.new(layout, scale, gray_recipe) and gray.scale() == scale
  for axis in [gray.plan.axes.x, gray.plan.axes.y] {
    expect axis.kernels.all(kernel => kernel == axis.kernels[0])
    expect axis.reach() == (0, axis.scale)
  }
}

test "a filter turns and mirrors with its screen" (layout: Layout, scale: Scale, recipe: Recipe) {
  axes = Filter.new(layout, scale, recipe).plan.axes
  turned =
    Filter.new(layout.rotated(:clockwise), Scale { x: scale.y, y: scale.x }, recipe).plan.axes
  expect turned.y == axes.x and turned.x.taps() == axes.y.mirrored_taps()

  mirrored = Filter.new(layout.mirrored(), scale, recipe).plan.axes
  expect mirrored.y == axes.y and mirrored.x.taps() == axes.x.mirrored_taps()
}

test "a shape is padded only where the filter reaches" {
  axes = Filter.new(Layout.rgb_stripes(), thirds, aimed).plan.axes
  expect axes.x.pixels_reaching(0, 3) == (-1, 2)
  expect axes.x.pixels_reaching(1, 2) == (0, 1)
  expect axes.x.pixels_reaching(-5, -3) == (-2, 0)
  expect axes.y.pixels_reaching(0, 3) == (0, 1)
}
