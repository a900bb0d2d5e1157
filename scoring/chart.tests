import ../filtering/axis { Recipe, gray_recipe }
import ../layout { Color, Light }
import ../subpixel { Ink, InkWeight, Letter, Shape, Surface, candidates, choose, measure }
import ../test/fixtures/screens { SmallScale, aimed, oled_triangle, triangle_lights }
import ../test/reference/exact_blend { light_of }
import ../test/reference/exact_chart { exact_fringe_of_columns, exact_fringe_of_stems, exact_score }
import ../test/reference/plain_chart { plain_totals }

const sixths = Scale { x: 6, y: 6 }

const rgb = List.filled_by(3, i => Light {
  left: F64(i) / 3.0,
  top: 0.0,
  right: F64(i + 1) / 3.0,
  bottom: 1.0,
})

fn layout_of(lights: [Light]) -> Layout { Layout.new(lights[0], lights[1], lights[2]) }

fn lights_of(layout: Layout) -> List<Light> { Color.all.map(color => layout.light(color)) }

// Rounding to bytes, and then to thousandths, can move a score by a little over one.
fn Score.is_near(self, fringe: F64, sharpness: F64) -> Bool {
  (F64(@fringe) - fringe).abs() < 1.5 and (F64(@sharpness) - sharpness).abs() < 1.5
}

// The numbers are written out too, so that a change to both calculations is still noticed.
test "scores on stripes agree with an exact calculation" {
  (built_for, recipe, fringe, sharpness) = each(
    (rgb, gray_recipe, 276.6, 753.6),
    (rgb, aimed, 68.3, 780.4),
    (rgb, Recipe { ..aimed, size: 0 }, 495.1, 777.4),
    (rgb.reversed(), aimed, 471.1, 710.6),
  )

  score = measure(Filter.new(layout_of(built_for), sixths, recipe), Layout.rgb_stripes())
  exact = exact_score(recipe, built_for, rgb)
  expect score.is_near(exact.fringe, exact.sharpness) and score.is_near(fringe, sharpness)
}

test "scores on a triangle of lights agree with an exact calculation" {
  (recipe, fringe, sharpness) = each((gray_recipe, 211.4, 738.9), (aimed, 88.2, 810.1))
  layout = oled_triangle()
  score = measure(Filter.new(layout, Scale { x: 20, y: 20 }, recipe), layout)
  exact = exact_score(recipe, triangle_lights, triangle_lights)
  expect score.is_near(exact.fringe, exact.sharpness) and score.is_near(fringe, sharpness)
}

// A fringe is the worst of many points, so its errors don't average out. Weights in 256ths can move
// it by a level, which is 4 thousandths, and then it's rounded up.
test "every candidate's score agrees with an exact calculation" {
  layout = each(layout_of(rgb), layout_of(rgb).rotated(:clockwise), oled_triangle())
  lights = lights_of(layout)
  for candidate in candidates(layout, Scale { x: 24, y: 24 }) {
    exact = exact_score(candidate.recipe, lights, lights)
    expect (F64(candidate.score.fringe) - exact.fringe).abs() < 5.0
    expect (F64(candidate.score.sharpness) - exact.sharpness).abs() < 1.5
  }
}

// Where a sample straddles a window's edge, the filter really does score differently, so this gives
// the calculation the scale. With few samples, rounding can move sharpness by most of a level.
fn expect_exact_score(
  recipe: Recipe,
  built_for: Layout,
  shown_on: Layout,
  scale: Scale,
  fringe_error: F64 = 5.0,
) {
  score = measure(Filter.new(built_for, scale, recipe), shown_on)
  exact = exact_score(recipe, lights_of(built_for), lights_of(shown_on), scale)
  expect (F64(score.fringe) - exact.fringe).abs() < fringe_error
  expect (F64(score.sharpness) - exact.sharpness).abs() < 3.0
}

test "scores agree with an exact calculation at the scales that callers use" {
  (layout, x, y) = each(
    (Layout.rgb_stripes(), 3, 1),
    (Layout.rgb_stripes(), 32, 1),
    (Layout.rgb_stripes().rotated(:clockwise), 1, 3),
    (Layout.bgr_stripes(), 6, 6),
    (oled_triangle(), 4, 4),
  )

  recipe = each(aimed, Recipe { ..aimed, size: 0 }, Recipe { aim: 2, size: 3, blur: 4 })
  expect_exact_score(recipe, layout, layout, Scale { x, y })
}

// At worst, two colors are each rounded by a level in opposite directions.
test "any filter's scores on any screen agree with an exact calculation" (
  recipe: Recipe,
  built_for: Layout,
  shown_on: Layout,
  x: SmallScale,
  y: SmallScale,
) {
  expect_exact_score(recipe, built_for, shown_on, Scale { x, y }, fringe_error: 8.0)
}

// In real numbers this fringe is a third of a thousandth. Its bytes give it 5.02.
test "color that only comes from rounding to bytes counts as fringe" {
  dot = Light { left: 0.0, top: 0.0, right: 0.0003, bottom: 0.0003 }
  red = Light { left: 0.002, top: 0.0044, right: 0.0689, bottom: 0.0664 }
  recipe = Recipe { aim: 1, size: 3, blur: 4 }
  filter = Filter.new(Layout.new(red, dot, dot), Scale { x: 1, y: 1 }, recipe)
  expect measure(filter, Layout.new(dot, dot, dot)).fringe == 6
}

test "a screen of tiny lights gets the sharpest filter that's really within the limit" {
  (lefts, fringe, limit) = each(([0.25, 0.5, 0.74], 88.0, 90), ([0.125, 0.5, 0.865], 75.0, 76))
  dots = lefts.map(left => Light { left, top: 0.5, right: left + 0.01, bottom: 0.51 })
  (layout, scale) = (layout_of(dots), Scale { x: 4, y: 4 })
  expect exact_score(aimed, dots, dots, scale).fringe < fringe
  expect choose(layout, scale, limit).recipe == aimed
  expect_exact_score(aimed, layout, layout, scale)
}

// These are the numbers in README.md.
test "on stripes, a lower limit gives less color until it gives gray" {
  fringes = [0, 40, 60, 80, 150].map(limit => {
    recipe = choose(Layout.rgb_stripes(), sixths, limit).recipe
    exact_score(recipe, rgb, rgb, sixths).fringe.round()
  })

  expect fringes == [277.0, 37.0, 55.0, 68.0, 127.0]
}

// README.md gives these numbers. The stems and the gaps between them are two thirds of a pixel
// wide.
test "shapes other than the test strokes can have more color than the limit" {
  recipe = choose(Layout.rgb_stripes(), sixths).recipe
  stems = [-15.0, -7.0, 1.0].map(left => (left / 6.0, (left + 4.0) / 6.0))
  (count, fringe) = each((1, 82.0), (2, 144.0), (3, 180.0))
  expect exact_fringe_of_stems(stems[..count], recipe, rgb, sixths).round() == fringe
}

// The most color in the bytes of any white stem from half a pixel to a pixel and a half wide.
fn fringe_of_drawn_stems(limit: Size, weight: InkWeight) -> F64 {
  filter = choose(Layout.rgb_stripes(), sixths, limit).filter
  row = Surface { width: 9, height: 1, stride: 36, order: :rgbx }
  var fringe = 0.0
  for width in 3..=9 {
    for left in 0..6 {
      coverage = filter.apply(Shape.new(List.filled(6 * width, u8(255)), width, 6, i32(left)))
      var bytes = List.filled(36, u8(0))
      ink = Ink { red: 255, green: 255, blue: 255, weight }
      _ = row.draw(edit bytes, [Letter { coverage, x: 4, y: 0 }], ink)
      levels = List.filled_by(3, c => List.filled_by(9, x => light_of(F64(bytes[4 * x + c]))))
      fringe = max(fringe, exact_fringe_of_columns(levels, rgb))
    }
  }

  fringe.round()
}

// README.md gives these numbers.
test "a weight nearer 100 takes more color from heavy stems than a lower limit does" {
  expect [130, 120, 110, 100].map(weight => fringe_of_drawn_stems(80, weight))
    == [129.0, 103.0, 89.0, 81.0]
  expect [60, 40].map(limit => fringe_of_drawn_stems(limit, 130)) == [113.0, 111.0]
}

test "lighter stems have less color" {
  expect [100, 85, 75].map(weight => fringe_of_drawn_stems(80, weight)) == [81.0, 70.0, 62.0]
}

test "a filter that isn't turned with its screen has fringes, and is less sharp than gray" {
  filter = Filter.new(Layout.rgb_stripes(), sixths, aimed)
  turned = Layout.rgb_stripes().rotated(each(:clockwise, :upside_down, :counterclockwise))
  score = measure(filter, turned)
  expect score.fringe > 3 * measure(filter, Layout.rgb_stripes()).fringe
  expect score.sharpness < measure(Filter.gray(sixths), turned).sharpness
}

test "gray has no fringe on a screen whose lights coincide" (
  layout: Layout,
  x: SmallScale,
  y: SmallScale,
) {
  light = layout.light(:red)
  expect measure(Filter.gray(Scale { x, y }), Layout.new(light, light, light)).fringe == 0
}

test "a mirrored screen gets the same score" (
  layout: Layout,
  x: SmallScale,
  y: SmallScale,
  recipe: Recipe,
) {
  (scale, mirrored) = (Scale { x, y }, layout.mirrored())
  expect measure(Filter.new(layout, scale, recipe), layout)
    == measure(Filter.new(mirrored, scale, recipe), mirrored)
}

test "filters get exactly the plain version's totals" (
  layout: Layout,
  built_for: Layout,
  x: SmallScale,
  y: SmallScale,
  recipes: [Recipe; 3],
) {
  scale = Scale { x, y }
  filters = recipes.map(recipe => Filter.new(built_for, scale, recipe))
  expect totals_of(layout, scale, filters) == plain_totals(layout, scale, filters)
}

test "a screen's candidates, which fill several batches, get exactly the plain version's totals" {
  layout = Layout.rgb_stripes().rotated(each(:upright, :clockwise))
  scale = each(Scale { x: 3, y: 4 }, sixths)
  filters = candidates(layout, scale).map(candidate => candidate.filter)
  expect totals_of(layout, scale, filters) == plain_totals(layout, scale, filters)
}
