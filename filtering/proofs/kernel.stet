// Why mirrored windows get mirrored kernels, and a whole pixel gets an even one.

part of kernel

proof fn window_is_within_reach(window: Window, scale: SamplesPerPixel) {
  claim weight_before(window, scale, -scale) == 0
  claim weight_before(window, scale, 2 * scale) == kernel_total

  ends_are_exact(stretch(window, scale), -scale * pixel_units, kernel_total)
}

proof fn weight_only_grows(window: Window, scale: SamplesPerPixel, from: Int, to: Int) {
  claim if from <= to {
    weight_before(window, scale, from) <= weight_before(window, scale, to)
  }

  if from <= to {
    parts_only_grow(stretch(window, scale), from * pixel_units, to * pixel_units, kernel_total)
  }
}

internal spec fn are_mirrored(a: Window, b: Window) -> Bool {
  a.center + b.center == pixel_units and a.width == b.width and a.blur == b.blur
}

proof fn weight_is_symmetric(a: Window, b: Window, scale: SamplesPerPixel, sample: Int) {
  require are_mirrored(a, b)
  claim weight_before(a, scale, sample) + weight_before(b, scale, scale - sample) == kernel_total

  parts_are_symmetric(
    stretch(a, scale),
    stretch(b, scale),
    sample * pixel_units,
    (scale - sample) * pixel_units,
  )
}

proof fn starts_where_mirror_ends(
  a: Kernel,
  b: Kernel,
  of_a: Window,
  of_b: Window,
  scale: SamplesPerPixel,
) {
  require a.is_of(of_a, scale), b.is_of(of_b, scale), are_mirrored(of_a, of_b)
  claim a.first == scale - b.first - b.weights.size

  start = scale - b.first - b.weights.size
  prove weight_over(of_a, scale, a.first) > 0 and weight_over(of_b, scale, scale - start - 1) > 0
  weight_is_symmetric(of_a, of_b, scale, start)
  weight_is_symmetric(of_a, of_b, scale, start + 1)
  weight_only_grows(of_a, scale, start + 1, a.first)
  weight_only_grows(of_a, scale, a.first + 1, start)
}

internal proof fn kernels_mirror(
  a: Kernel,
  b: Kernel,
  of_a: Window,
  of_b: Window,
  scale: SamplesPerPixel,
) {
  require a.is_of(of_a, scale), b.is_of(of_b, scale), are_mirrored(of_a, of_b)
  claim a.mirrors(b, scale)

  starts_where_mirror_ends(a, b, of_a, of_b, scale)
  starts_where_mirror_ends(b, a, of_b, of_a, scale)
  prove every i in 0..a.weights.size { a.weights[i] == b.weights[b.weights.size - 1 - i] } by {
    weight_is_symmetric(of_a, of_b, scale, a.first + i)
  }
}

proof fn share_of_whole_pixel(window: Window, scale: SamplesPerPixel, sample: Int) {
  require window.center == pixel_units / 2, window.width == pixel_units, window.blur == 0
  claim (2 * (weight_before(window, scale, sample) * scale - 256 * sample.clamp(0, scale))).abs()
    <= scale
}

internal proof fn whole_pixel_is_even(kernel: Kernel, window: Window, scale: SamplesPerPixel) {
  require window.center == pixel_units / 2, window.width == pixel_units, window.blur == 0
  require kernel.is_of(window, scale)
  claim kernel.is_even(scale)

  prove weight_over(window, scale, kernel.first) > 0
    and weight_over(window, scale, kernel.end() - 1) > 0

  share_of_whole_pixel(window, scale, kernel.end() - 1)
  share_of_whole_pixel(window, scale, kernel.end())
  prove kernel.first == 0 and kernel.end() == scale
  prove every i in 0..scale { (kernel.weights[i] * scale - 256).abs() <= scale } by {
    share_of_whole_pixel(window, scale, i)
    share_of_whole_pixel(window, scale, i + 1)
  }
}
