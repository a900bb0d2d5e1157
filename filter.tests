const aimed = Recipe { aim: 4, size: 4, blur: 0 }
const thirds = Scale { x: 3, y: 3 }

fn Axis.taps(self) -> List<(Int, List<Int>)> {
  @kernels.map(kernel => (Int(kernel.first), kernel.weights.map(weight => Int(weight))))
}

fn Axis.mirrored_taps(self) -> List<(Int, List<Int>)> {
  @taps().map(((first, weights)) => (@scale - first - weights.size, weights.reversed()))
}

test "stripes get a window around each light, and plain gray along their length" {
  filter = Filter.new(Layout.rgb_stripes(), thirds, aimed)
  expect filter.x.taps() == [(-1, [85, 86, 85]), (0, [85, 86, 85]), (1, [85, 86, 85])]
  expect filter.y == Filter.gray(thirds).y
}

test "the smallest windows are the lights themselves" {
  filter = Filter.new(Layout.bgr_stripes(), thirds, Recipe { ..aimed, size: 0 })
  expect filter.x.taps() == [(2, [256]), (1, [256]), (0, [256])]
}

test "gray is the same for every color and layout" (layout: Layout, scale: Scale) {
  gray = Filter.gray(scale)
  expect gray == Filter.new(layout, scale, gray_recipe) and gray.scale() == scale
  for axis in [gray.x, gray.y] {
    expect axis.kernels.all(kernel => kernel == axis.kernels[0])
    expect axis.reach() == (0, axis.scale)
  }
}

test "a filter turns and mirrors with its screen" (layout: Layout, scale: Scale, recipe: Recipe) {
  filter = Filter.new(layout, scale, recipe)
  turned = Filter.new(layout.rotated(:clockwise), Scale { x: scale.y, y: scale.x }, recipe)
  expect turned.y == filter.x and turned.x.taps() == filter.y.mirrored_taps()

  mirrored = Filter.new(layout.mirrored(), scale, recipe)
  expect mirrored.y == filter.y and mirrored.x.taps() == filter.x.mirrored_taps()
}

test "a shape is padded only where the filter reaches" {
  filter = Filter.new(Layout.rgb_stripes(), thirds, aimed)
  expect filter.x.pixels_reaching(0, 3) == (-1, 2)
  expect filter.x.pixels_reaching(1, 2) == (0, 1)
  expect filter.x.pixels_reaching(-5, -3) == (-2, 0)
  expect filter.y.pixels_reaching(0, 3) == (0, 1)
}
