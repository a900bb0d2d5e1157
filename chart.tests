import ./filter { Recipe }
import ./layout { Light }
import ./plain_chart { plain_totals }
import ./subpixel { candidates, measure }

type SmallScale = Int where 1 <= it <= 6

const aimed = Recipe { aim: 4, size: 4, blur: 0 }
const sixths = Scale { x: 6, y: 6 }

// The expected values come from a separate calculation in real numbers, with no samples or bytes.
// Rounding to bytes, and then to thousandths, can move a score by a little over one.
fn Score.is_near(self, fringe: F64, sharpness: F64) -> Bool {
  (F64(@fringe) - fringe).abs() < 1.5 and (F64(@sharpness) - sharpness).abs() < 1.5
}

test "scores on stripes agree with an exact calculation" {
  layout = Layout.rgb_stripes()
  expect measure(Filter.gray(sixths), layout).is_near(0.0, 753.0)
  expect measure(Filter.new(layout, sixths, aimed), layout).is_near(68.3, 779.7)
  expect measure(Filter.new(layout, sixths, Recipe { ..aimed, size: 0 }), layout)
    .is_near(492.5, 777.4)
  expect measure(Filter.new(Layout.bgr_stripes(), sixths, aimed), layout).is_near(242.1, 710.2)
}

test "scores on a triangle of lights agree with an exact calculation" {
  layout = Layout.new(
    red: Light { left: 0.05, top: 0.55, right: 0.45, bottom: 0.95 },
    green: Light { left: 0.3, top: 0.05, right: 0.7, bottom: 0.45 },
    blue: Light { left: 0.6, top: 0.6, right: 0.9, bottom: 0.9 },
  )

  scale = Scale { x: 20, y: 20 }
  expect measure(Filter.gray(scale), layout).is_near(0.0, 738.5)
  expect measure(Filter.new(layout, scale, aimed), layout).is_near(76.7, 809.4)
}

test "a filter that isn't turned with its screen has fringes, and is less sharp than gray" {
  filter = Filter.new(Layout.rgb_stripes(), sixths, aimed)
  turned = Layout.rgb_stripes().rotated(each(:clockwise, :upside_down, :counterclockwise))
  score = measure(filter, turned)
  expect score.fringe > 3 * measure(filter, Layout.rgb_stripes()).fringe
  expect score.sharpness < measure(Filter.gray(sixths), turned).sharpness
}

test "gray has no fringe on any screen" (layout: Layout, x: SmallScale, y: SmallScale) {
  expect measure(Filter.gray(Scale { x, y }), layout).fringe == 0
}

test "a mirrored screen gets the same score" (
  layout: Layout,
  x: SmallScale,
  y: SmallScale,
  recipe: Recipe,
) {
  (scale, mirrored) = (Scale { x, y }, layout.mirrored())
  expect measure(Filter.new(layout, scale, recipe), layout)
    == measure(Filter.new(mirrored, scale, recipe), mirrored)
}

test "filters get exactly the plain version's totals" (
  layout: Layout,
  built_for: Layout,
  x: SmallScale,
  y: SmallScale,
  recipes: [Recipe; 3],
) {
  scale = Scale { x, y }
  filters = recipes.map(recipe => Filter.new(built_for, scale, recipe))
  expect totals_of(layout, scale, filters) == plain_totals(layout, scale, filters)
}

test "so do all of a screen's candidates, which fill several batches" {
  (layout, scale) = (Layout.rgb_stripes().rotated(each(:upright, :clockwise)), Scale { x: 3, y: 4 })
  filters = candidates(layout, scale).map(candidate => candidate.filter)
  expect totals_of(layout, scale, filters) == plain_totals(layout, scale, filters)
}
