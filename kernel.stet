// The weights by which one color of a pixel averages the samples along one axis.

import ./layout { pixel_ticks }
import ./trapezoid { Trapezoid }

// A kernel's weights add up to this, which is why a solid area stays solid. A byte times this
// still fits in a 16-bit lane.
internal const full_weight = 256

// Kernels are laid out in these units, in which a quarter of the way to the middle of any light is
// a whole number.
internal const pixel_units = 8 * pixel_ticks

// With more samples than this, each would get under 4 parts in 256, and rounding would distort the
// kernel.
pub type SamplesPerPixel = Int where 1 <= it <= 64

internal type Weight = u16 where it <= full_weight

// `first` is the sample that gets the first weight, counted from the pixel's own first sample.
internal type Kernel { internal readonly first: i16, internal readonly weights: List<Weight> }
  claim @weights.sum() == full_weight

Kernel is Equal

// Gives each sample the part of the window that lies over it. The window is measured in
// `pixel_units` from the pixel's start, and may reach into the pixel on either side.
internal fn Kernel.new(window: Trapezoid, scale: SamplesPerPixel) -> Kernel {
  require window.width + window.blur <= 2 * pixel_units, 0 <= window.center <= pixel_units
  claim -scale <= result.first and result.end() <= 2 * scale

  // Stretching the window makes each sample `pixel_units` long.
  stretched = Trapezoid {
    center: window.center * scale,
    width: window.width * scale,
    blur: window.blur * scale,
  }

  // It's the running total that's rounded, so that the errors can't add up.
  var first = -scale, weights = List<Weight>(), given = 0
  for end in 1 - scale..2 * scale {
    invariant given == weights.sum() and given < full_weight
    invariant -scale <= first and first + weights.size < end

    total = stretched.parts_before(end * pixel_units, full_weight)
    if total == full_weight { break }
    if total == 0 and weights.is_empty() {
      first = end
    } else {
      weights.push(u16(total - given))
      given = total
    }
  }

  weights.push(u16(full_weight - given))
  Kernel { first: i16(first), weights }
}

// The sample after the one that gets the last weight.
internal fn Kernel.end(self) -> Int { @first + @weights.size }
