// The rules that compare several calls.

import ./drawing/blend { blend, blends_are_in_order }
import ./filter { Filter, gray_is_plain }
import ./filtering/axis { Recipe, Scale, axes_mirror }
import ./ink { Ink, InkWeight }
import ./layout { Color, Layout, Rotation }
import ./letter { Letter }
import ./model/drawing { Drawing, color_of, is_in_clip, x_of, y_of }
import ./model/pixel { added_coverage, added_coverages, ink_weights_are_in_order }
import ./shape { Bounds, Shape }
import ./subpixel { candidates, choose }
import ./surface { Surface }

// The fallback really is gray, whatever the scores say.
pub proof fn gray_has_no_color(scale: Scale, shape: Shape) {
  spec gray = Filter.gray(scale)

  claim gray.plan.axes.x.is_gray() and gray.plan.axes.y.is_gray()
  claim if gray.apply(shape) returns coverage {
    coverage.red == coverage.green and coverage.green == coverage.blue
  }

  gray_is_plain(scale)
}

// So long as some candidate meets it, a lower limit never gives the test strokes more color.
pub proof fn a_lower_limit_adds_no_color(layout: Layout, scale: Scale, lower: Size, higher: Size) {
  require lower <= higher
  claim if any candidate in candidates(layout, scale) { candidate.score.fringe <= lower } {
    choose(layout, scale, lower).score.fringe <= choose(layout, scale, higher).score.fringe
  }
}

pub proof fn filters_mirror_with_screens(layout: Layout, scale: Scale, recipe: Recipe) {
  spec upright = Filter.new(layout, scale, recipe).plan.axes
  spec mirrored = Filter.new(layout.mirrored(), scale, recipe).plan.axes

  claim mirrored.x.mirrors(upright.x) and mirrored.y == upright.y

  axes_mirror(layout.mirrored().x, layout.x, scale.x, recipe)
}

// A quarter turn swaps the scale's two numbers.
pub proof fn filters_turn_with_screens(
  layout: Layout,
  scale: Scale,
  recipe: Recipe,
  rotation: Rotation,
) {
  spec turned_scale = if rotation is :upright | :upside_down {
    scale
  } else {
    Scale { x: scale.y, y: scale.x }
  }

  spec upright = Filter.new(layout, scale, recipe).plan.axes
  spec turned = Filter.new(layout.rotated(rotation), turned_scale, recipe).plan.axes

  claim match rotation {
    :upright => turned.x == upright.x and turned.y == upright.y
    :clockwise => turned.x.mirrors(upright.y) and turned.y == upright.x
    :upside_down => turned.x.mirrors(upright.x) and turned.y.mirrors(upright.y)
    :counterclockwise => turned.x == upright.y and turned.y.mirrors(upright.x)
  }

  axes_mirror(layout.rotated(:upside_down).x, layout.x, scale.x, recipe)
  axes_mirror(layout.rotated(:upside_down).y, layout.y, scale.y, recipe)
}

// A blend is exact when it's all ink, when it has none, and when the ink is already there.
pub proof fn blends_end_exactly(under: u8, ink: u8, coverage: u8, opacity: u8) {
  claim blend(under, ink, 255, 255) == ink
  claim blend(under, ink, 0, opacity) == under and blend(under, ink, coverage, 0) == under
  claim blend(ink, ink, coverage, opacity) == ink
}

// More coverage never moves a byte away from the ink, or past it.
pub proof fn more_coverage_nears_the_ink(under: u8, ink: u8, less: u8, more: u8, opacity: u8) {
  spec (first, second) = (blend(under, ink, less, opacity), blend(under, ink, more, opacity))

  require less <= more

  claim under <= first <= second <= ink or under >= first >= second >= ink

  blends_are_in_order(under, ink, 0, opacity, less, opacity)
  blends_are_in_order(under, ink, less, opacity, more, opacity)
  blends_are_in_order(under, ink, more, opacity, 255, 255)
}

// That's still so at any weight, whichever of a pixel's colors have more coverage.
pub proof fn more_coverage_nears_the_ink_at_any_weight(
  surface: Surface,
  letters: [Letter],
  more: [Letter],
  ink: Ink,
  clip: [Bounds]?,
  color: Color,
  x: Int,
  y: Int,
  under: u8,
) {
  spec before = Drawing { surface, letters, ink, clip }.blended_coverage(color, x, y)
  spec after = Drawing { surface, letters: more, ink, clip }.blended_coverage(color, x, y)
  spec level = ink.level(color)
  spec first = blend(under, level, before, ink.opacity)
  spec second = blend(under, level, after, ink.opacity)

  require every other: Color {
    added_coverage(letters, other, x, y) <= added_coverage(more, other, x, y)
  }

  claim under <= first <= second <= level or under >= first >= second >= level

  more_coverage_nears_the_ink(under, level, before, after, ink.opacity)
}

// At a weight of 100, a byte is blended with just the letters' own coverage. `Surface.draw` claims
// to give the bytes that this and the next rule are about.
pub proof fn a_weight_of_100_changes_nothing(
  surface: Surface,
  letters: [Letter],
  ink: Ink,
  clip: [Bounds]?,
  at: Size,
  under: u8,
) {
  spec drawing = Drawing { surface, letters, ink, clip }
  spec (x, y) = (x_of(surface, at), y_of(surface, at))

  require ink.weight == 100

  claim drawing.byte(at, under)
    == if color_of(surface, at) is some(color) and drawing.draws(x, y) {
      blend(under, ink.level(color), added_coverage(letters, color, x, y), ink.opacity)
    } else {
      under
    }
}

// A higher weight never moves a byte away from the ink, or past it.
pub proof fn a_higher_weight_nears_the_ink(
  surface: Surface,
  letters: [Letter],
  ink: Ink,
  higher: InkWeight,
  clip: [Bounds]?,
  at: Size,
  under: u8,
) {
  spec lighter = Drawing { surface, letters, ink, clip }
  spec heavier = Drawing { ..lighter, ink: Ink { ..ink, weight: higher } }
  spec (first, second) = (lighter.byte(at, under), heavier.byte(at, under))

  require ink.weight <= higher

  claim if color_of(surface, at) is some(color) {
    level = ink.level(color)
    under <= first <= second <= level or under >= first >= second >= level
  }

  if color_of(surface, at) is some(color) {
    (x, y) = (x_of(surface, at), y_of(surface, at))
    (less, more) = (lighter.blended_coverage(color, x, y), heavier.blended_coverage(color, x, y))
    ink_weights_are_in_order(added_coverages(letters, x, y), color, ink.weight, higher)
    more_coverage_nears_the_ink(under, ink.level(color), less, more, ink.opacity)
  }
}

// A weight under 100 never widens the gap between two colors' coverages in a pixel.
pub proof fn a_lower_weight_widens_no_gap(
  surface: Surface,
  letters: [Letter],
  ink: Ink,
  clip: [Bounds]?,
  a: Color,
  b: Color,
  x: Int,
  y: Int,
) {
  spec drawing = Drawing { surface, letters, ink, clip }

  require ink.weight < 100

  claim gap(drawing.blended_coverage(a, x, y), drawing.blended_coverage(b, x, y))
    <= gap(added_coverage(letters, a, x, y), added_coverage(letters, b, x, y))
}

// One more level of coverage in a color moves none of the pixel's weighted coverages by more than
// two, whatever the weight. The opacity moves none at all, so a fade has no step in it.
pub proof fn weighting_has_no_jump(
  surface: Surface,
  letters: [Letter],
  others: [Letter],
  ink: Ink,
  opacity: u8,
  clip: [Bounds]?,
  changed: Color,
  x: Int,
  y: Int,
) {
  spec first = Drawing { surface, letters, ink, clip }
  spec second = Drawing { ..first, letters: others }
  spec faded = Drawing { ..first, ink: Ink { ..ink, opacity } }

  require every color: Color {
    gap(added_coverage(letters, color, x, y), added_coverage(others, color, x, y))
      <= Int(color == changed)
  }

  claim every color: Color {
    gap(first.blended_coverage(color, x, y), second.blended_coverage(color, x, y)) <= 2
  }

  claim every color: Color {
    faded.blended_coverage(color, x, y) == first.blended_coverage(color, x, y)
  }
}

spec fn gap(a: Int, b: Int) -> Int { (a - b).abs() }

// A solid area is drawn just the same at every weight, whatever the opacity.
pub proof fn a_solid_area_has_no_weight(
  surface: Surface,
  letters: [Letter],
  ink: Ink,
  weight: InkWeight,
  clip: [Bounds]?,
  at: Size,
  under: u8,
) {
  spec first = Drawing { surface, letters, ink, clip }
  spec second = Drawing { ..first, ink: Ink { ..ink, weight } }

  require every color: Color {
    added_coverage(letters, color, x_of(surface, at), y_of(surface, at)) == 255
  }

  claim first.byte(at, under) == second.byte(at, under)
}

// Within a clip, every byte is what it would be with no clip, and with the letters in any order.
// `Surface.draw` claims to give just these bytes.
pub proof fn a_clip_only_leaves_pixels_out(
  surface: Surface,
  letters: [Letter],
  shuffled: [Letter],
  ink: Ink,
  clip: [Bounds]?,
  at: Size,
  under: u8,
) {
  spec clipped = Drawing { surface, letters, ink, clip }
  spec whole = Drawing { surface, letters: shuffled, ink, clip: none }
  spec (x, y) = (x_of(surface, at), y_of(surface, at))

  require is_permutation(letters, shuffled)

  claim clipped.byte(at, under)
    == if is_in_clip(clip, x, y) { whole.byte(at, under) } else { under }
}

pub proof fn a_clip_has_no_order(clip: [Bounds], shuffled: [Bounds], x: Int, y: Int) {
  require is_permutation(clip, shuffled)
  claim is_in_clip(clip, x, y) == is_in_clip(shuffled, x, y)
}
