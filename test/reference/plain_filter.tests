import ../../filtering/axis { Recipe, Scale }
import ../../layout { Layout }
import ../../shape { Bounds }
import ../fixtures/screens { aimed }

test "a stem one pixel wide spills red to its right and blue to its left" {
  filter = Filter.new(Layout.rgb_stripes(), Scale { x: 3, y: 1 }, aimed)
  expect apply(filter, Shape.new([255, 255, 255], 3, 1, left: 30, top: -2)) == Coverage {
    bounds: Bounds { left: 9, top: -2, width: 3, height: 1 },
    red: [0, 170, 85],
    green: [0, 255, 0],
    blue: [85, 170, 0],
  }
}

test "gray is the mean of a pixel's own samples" {
  samples: List<u8> = [255, 255, 40, 99, 255, 255, 0, 99]
  coverage = apply(Filter.gray(Scale { x: 2, y: 2 }), Shape.new(samples, 3, 2, stride: 4))
  expect coverage.bounds == Bounds { left: 0, top: 0, width: 2, height: 1 }
  expect coverage.plane(each(Color.all)) == [255, 10]
}

test "an empty shape has empty bounds" (layout: Layout, scale: Scale, recipe: Recipe) {
  expect Filter.new(layout, scale, recipe).bounds(Shape.new([], 0, 0))
    == Bounds { left: 0, top: 0, width: 0, height: 0 }
}
