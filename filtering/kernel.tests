const third = pixel_units / 3

fn taps(center: Int, width: Int, blur: Int, scale: SamplesPerPixel) -> (Int, List<Int>) {
  kernel = Kernel.new(Trapezoid { center, width, blur }, scale)
  (kernel.first, kernel.weights.map(weight => Int(weight)))
}

test "a box weighs the samples under it evenly" {
  expect taps(pixel_units / 2, pixel_units, 0, 1) == (0, [256])
  expect taps(pixel_units / 2, pixel_units, 0, 4) == (0, [64, 64, 64, 64])
  expect taps(pixel_units / 2, third, 0, 3) == (1, [256])
  expect taps(third / 2, pixel_units, 0, 3) == (-1, [85, 86, 85])
}

test "a box that's off the grid takes part of a sample" {
  expect taps(third / 2, pixel_units, 0, 1) == (-1, [85, 171])
}

test "a blur tapers the ends" {
  // The exact weights are 1, 7, 8, 7 and 1 parts in 24.
  expect taps(pixel_units / 2, pixel_units, third, 3) == (-1, [11, 74, 86, 74, 11])
}

type Length = Int where 0 <= it <= pixel_units
type Width = Length where it > 0

test "a mirrored window gives a mirrored kernel" (
  center: Length,
  width: Width,
  blur: Length,
  scale: SamplesPerPixel,
) {
  (first, weights) = taps(center, width, blur, scale)
  expect weights.sum() == 256 and weights[0] > 0
  expect taps(pixel_units - center, width, blur, scale)
    == (scale - first - weights.size, weights.reversed())
}
