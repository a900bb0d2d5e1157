// Says where the red, green and blue lights sit within a screen's pixels.

// Positions are whole numbers of ticks, so that turning or mirroring a layout is exact. Halves,
// thirds, percents and most other simple fractions of a pixel are whole numbers of them.
internal const pixel_ticks = 3600

type Ticks = Int where 0 <= it <= pixel_ticks

pub type Color = red | green | blue

// A light's edges, as fractions of a pixel from its top left corner.
pub data Light { left: F64, top: F64, right: F64, bottom: F64 }

// What a light covers along one axis.
internal data Span { start: Ticks, end: Ticks } where start < end

// The fields hold each color's span, in the order of `Color.all`.
pub type Layout { internal readonly x: [Span; 3], internal readonly y: [Span; 3] }

Layout is Equal

// Which way a screen has been turned, as its viewer sees it.
pub type Rotation = upright | clockwise | upside_down | counterclockwise

pub data BadLight { color: Color }

BadLight is Shown {
  fn text(self) -> Text {
    "the {@color.name} light must lie inside its pixel, and have some area"
  }
}

// Each edge is rounded to the nearest 3,600th of a pixel. The lights may overlap or leave gaps.
pub fn Layout.new(red: Light, green: Light, blue: Light) -> Layout fails BadLight {
  spec lights = [red, green, blue]

  claim succeeds == every light in lights {
    are_edges(light.left, light.right) and are_edges(light.top, light.bottom)
  }

  claim if succeeds {
    every i, light in lights {
      result.x[i].is_between(light.left, light.right)
        and result.y[i].is_between(light.top, light.bottom)
    }
  }

  (red_x, red_y) = red.spans() else fail BadLight { color: :red }
  (green_x, green_y) = green.spans() else fail BadLight { color: :green }
  (blue_x, blue_y) = blue.spans() else fail BadLight { color: :blue }
  Layout { x: [red_x, green_x, blue_x], y: [red_y, green_y, blue_y] }
}

// The usual LCD, with upright stripes of red, green and blue from left to right.
pub fn Layout.rgb_stripes() -> Layout {
  third = pixel_ticks / 3
  Layout {
    x: [
      Span { start: 0, end: third },
      Span { start: third, end: 2 * third },
      Span { start: 2 * third, end: pixel_ticks },
    ],
    y: [Span { start: 0, end: pixel_ticks }; 3],
  }
}

pub fn Layout.bgr_stripes() -> Layout { Layout.rgb_stripes().mirrored() }

// Swaps left and right.
pub fn Layout.mirrored(self) -> Layout { Layout { x: flipped(@x), y: @y } }

// The layout that a viewer sees once the screen has been turned. Turning it clockwise brings the
// light that was on the left to the top.
pub fn Layout.rotated(self, rotation: Rotation) -> Layout {
  match rotation {
    :upright => self
    :clockwise => Layout { x: flipped(@y), y: @x }
    :upside_down => Layout { x: flipped(@x), y: flipped(@y) }
    :counterclockwise => Layout { x: @y, y: flipped(@x) }
  }
}

pub fn Layout.light(self, color: Color) -> Light {
  (x, y) = (@x[Int(color)], @y[Int(color)])
  Light {
    left: fraction(x.start),
    top: fraction(y.start),
    right: fraction(x.end),
    bottom: fraction(y.end),
  }
}

fn flipped(spans: [Span; 3]) -> [Span; 3] {
  [red, green, blue] = spans
  [red.flipped(), green.flipped(), blue.flipped()]
}

fn Span.flipped(self) -> Span {
  Span { start: pixel_ticks - @end, end: pixel_ticks - @start }
}

fn Light.spans(self) -> (Span, Span)? {
  (try span_between(@left, @right), try span_between(@top, @bottom))
}

fn span_between(from: F64, to: F64) -> Span? {
  claim (result is not none) == are_edges(from, to)
  claim if result is some(span) { span.is_between(from, to) }

  (start, end) = (try nearest_tick(from), try nearest_tick(to))
  if start < end { Span { start, end } } else { none }
}

fn nearest_tick(edge: F64) -> Ticks? { (edge * F64(pixel_ticks)).round().to_int(0, pixel_ticks) }

fn fraction(ticks: Ticks) -> F64 { F64(ticks) / F64(pixel_ticks) }

// Once they're rounded, they're within the pixel and have something between them.
spec fn are_edges(from: F64, to: F64) -> Bool {
  opaque

  in_ticks(from) is some(start) and in_ticks(to) is some(end) and 0 <= start < end <= 3600
}

spec fn Span.is_between(self, from: F64, to: F64) -> Bool {
  opaque

  in_ticks(from) == @start and in_ticks(to) == @end
}

spec fn in_ticks(edge: F64) -> Int? { (edge * 3600.0).round().to_int() }
