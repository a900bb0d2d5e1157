// The weights by which one color of a pixel averages the samples along one axis.
//
// In the code that filters, a weight is always a kernel's. An ink's is another thing, and any name
// for it outside `Ink` says "ink weight".

part proofs/kernel

import ../layout { pixel_ticks }
import ./trapezoid { Trapezoid, ends_are_exact, parts_are_symmetric, parts_only_grow }

// A kernel's weights add up to this, which is why a solid area stays solid. A byte times this
// still fits in a 16-bit lane.
pub const kernel_total = 256

// Kernels are laid out in these units, in which a quarter of the way to the middle of any light is
// a whole number.
internal const pixel_units = 8 * pixel_ticks

// With more samples than this, each would get under 4 parts in 256, and rounding would distort the
// kernel.
pub type SamplesPerPixel = Int where 1 <= it <= 64

pub type KernelWeight = u16 where it <= kernel_total

// `first` is the sample that gets the first weight, counted from the pixel's own first sample.
pub type Kernel { pub readonly first: i16, pub readonly weights: List<KernelWeight> }
  claim @weights.sum() == kernel_total

Kernel is Equal

// It's measured in `pixel_units` from a pixel's start, and may reach into the pixel on either side.
internal type Window = Trapezoid
  where it.width > 0 and it.width + it.blur <= 2 * pixel_units and 0 <= it.center <= pixel_units

// Gives each sample the part of the window that lies over it.
internal fn Kernel.new(window: Window, scale: SamplesPerPixel) -> Kernel {
  claim -scale <= result.first and result.end() <= 2 * scale
  claim result.is_of(window, scale)

  stretched = stretch(window, scale)
  proof window_is_within_reach(window, scale)

  // It's the running total that's rounded, so that the errors can't add up.
  var first = -scale, weights = List<KernelWeight>(), given = 0
  for end in 1 - scale..2 * scale {
    invariant given == weights.sum() and given < kernel_total
    invariant -scale <= first and first + weights.size == end - 1
    invariant given == weight_before(window, scale, end - 1)
      and weight_before(window, scale, first) == 0
    invariant weights.is_empty() or weights[0] > 0
    invariant every i, weight in weights { weight == weight_over(window, scale, first + i) }

    total = stretched.parts_before(end * pixel_units, kernel_total)
    proof weight_only_grows(window, scale, end - 1, end)
    if total == kernel_total { break }
    if total == 0 and weights.is_empty() {
      first = end
    } else {
      weights.push(u16(total - given))
      given = total
    }
  }

  weights.push(u16(kernel_total - given))
  Kernel { first: i16(first), weights }
}

// The sample after the one that gets the last weight.
internal spec fn Kernel.end(self) -> Int { @first + @weights.size }

// Stretching a window makes each sample `pixel_units` long.
fn stretch(window: Window, scale: SamplesPerPixel) -> Trapezoid {
  Trapezoid {
    center: window.center * scale,
    width: window.width * scale,
    blur: window.blur * scale,
  }
}

spec fn weight_before(window: Window, scale: SamplesPerPixel, sample: Int) -> Int {
  stretch(window, scale).exact_parts(sample * pixel_units, kernel_total)
}

spec fn weight_over(window: Window, scale: SamplesPerPixel, sample: Int) -> Int {
  opaque

  weight_before(window, scale, sample + 1) - weight_before(window, scale, sample)
}

// The kernel has the window's weights, from the first that isn't 0 to the last.
internal spec fn Kernel.is_of(self, window: Window, scale: SamplesPerPixel) -> Bool {
  opaque

  @weights.size > 0
    and @weights[0] > 0
    and @weights[@weights.size - 1] > 0
    and weight_before(window, scale, @first) == 0
    and weight_before(window, scale, @first + @weights.size) == kernel_total
    and every i, weight in @weights { weight == weight_over(window, scale, @first + i) }
}

internal spec fn Kernel.mirrors(self, other: Kernel, scale: Int) -> Bool {
  @first == scale - other.first - other.weights.size and @weights == other.weights.reversed()
}

// It weighs just the pixel's own samples, each to within a 256th of an equal share.
internal spec fn Kernel.is_even(self, scale: Int) -> Bool {
  @first == 0
    and @weights.size == scale
    and every weight in @weights { (weight * scale - 256).abs() <= scale }
}
