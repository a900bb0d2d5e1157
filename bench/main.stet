// Times the vector code beside the plain version, on one letter and on a whole 4K screen.

import extra/timing
import ../subpixel { Filter, Layout, Recipe, Scale, Shape }
import ../test/reference/plain_filter

const soft = Recipe { aim: 4, size: 4, blur: 2 }

// The time doesn't depend on what the samples are.
fn pattern(size: Size) -> List<u8> { List.filled_by(size, i => u8.wrap(i * 37)) }

fn time_case(name: Str, layout: Layout, scale: Scale) {
  filter = Filter.new(layout, scale, soft)

  (width, height) = (10 * scale.x, 14 * scale.y)
  letter = pattern(width * height)
  offsets = timing.inputs([i32(0), 1, 2, 3])
  report = timing.run(timing.Options { time_per_case: 200ms }, (edit bench) => {
    bench.time(
      "plain",
      offsets,
      left => plain_filter.apply(filter, Shape.new(letter, width, height, left)),
    )
    bench.time("vector", offsets, left => filter.apply(Shape.new(letter, width, height, left)))
  })

  Console.print("{name}, {scale.x} by {scale.y} samples a pixel. A letter of 10 by 14 pixels:")
  Console.print(report.comparison_text("plain"))

  screen = pattern(3840 * scale.x * 2160 * scale.y)
  start = Clock.monotonic()
  coverage = filter.apply(Shape.new(screen, 3840 * scale.x, 2160 * scale.y))
  Console.print("A screen of {coverage.green.size} pixels: {Clock.monotonic() - start}\n")
}

fn main() {
  stripes = Layout.rgb_stripes()
  time_case("Upright stripes", stripes, Scale { x: 3, y: 1 })
  time_case("Turned stripes", stripes.rotated(:clockwise), Scale { x: 1, y: 3 })
  for n in [3, 4, 6, 7] { time_case("Upright stripes", stripes, Scale { x: n, y: n }) }
  time_case("Turned stripes", stripes.rotated(:clockwise), Scale { x: 4, y: 4 })
}
