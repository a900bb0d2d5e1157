// Why the area before a position only grows, and is symmetric, even once it's rounded.

part of trapezoid

internal spec fn Trapezoid.exact_parts(self, position: Int, total: Int) -> Int {
  opaque

  (part, whole) = @area_before(position)
  nearest(total * part, whole)
}

// The area before a position, as a fraction.
spec fn Trapezoid.area_before(self, position: Int) -> (Int, Int) {
  claim 0 <= result.0 <= result.1 and result.1 > 0

  (long, short) = (2 * max(@width, @blur), 2 * min(@width, @blur))
  area_within(long, short, 2 * (position - @center) + @width + @blur)
}

spec fn area_within(long: Int, short: Int, distance: Int) -> (Int, Int) {
  require 0 <= short <= long
  claim 0 <= result.0 <= result.1 and result.1 > 0

  remaining = long + short - distance
  if distance <= 0 { return (0, 1) }
  if remaining <= 0 { return (1, 1) }
  if distance < short { return (distance * distance, 2 * long * short) }
  if remaining < short {
    return (2 * long * short - remaining * remaining, 2 * long * short)
  }

  (2 * distance - short, 2 * long)
}

// A tie goes to the even number.
spec fn nearest(numerator: Int, denominator: Int) -> Int {
  opaque

  require denominator > 0
  claim (2 * (result * denominator - numerator)).abs() <= denominator
  claim if (2 * (result * denominator - numerator)).abs() == denominator { result % 2 == 0 }

  (below, rest) = (numerator.floor_div(denominator), numerator.floor_mod(denominator))
  if 2 * rest < denominator or (2 * rest == denominator and below % 2 == 0) {
    below
  } else {
    below + 1
  }
}

internal proof fn ends_are_exact(shape: Trapezoid, position: Int, total: Int) {
  require shape.width > 0
  claim if 2 * (shape.center - position) >= shape.width + shape.blur {
    shape.exact_parts(position, total) == 0
  }

  claim if 2 * (position - shape.center) >= shape.width + shape.blur {
    shape.exact_parts(position, total) == total
  }
}

// What's before a position in one is after its mirror image in the other.
internal proof fn parts_are_symmetric(a: Trapezoid, b: Trapezoid, in_a: Int, in_b: Int) {
  require a.width > 0, a.width == b.width, a.blur == b.blur, in_a - a.center == b.center - in_b
  claim a.exact_parts(in_a, 256) + b.exact_parts(in_b, 256) == 256

  (part, whole) = a.area_before(in_a)
  prove b.area_before(in_b) == (whole - part, whole)
  rounding_is_symmetric(part, whole)
}

proof fn rounding_is_symmetric(part: Int, whole: Int) {
  require whole > 0
  claim nearest(256 * part, whole) + nearest(256 * (whole - part), whole) == 256
}

pub proof fn parts_only_grow(shape: Trapezoid, from: Int, to: Int, total: Size) {
  require from <= to
  claim shape.exact_parts(from, total) <= shape.exact_parts(to, total)

  (long, short) = (2 * max(shape.width, shape.blur), 2 * min(shape.width, shape.blur))
  offset = shape.width + shape.blur - 2 * shape.center
  area_only_grows(long, short, 2 * from + offset, 2 * to + offset)
  (less, more) = (shape.area_before(from), shape.area_before(to))
  rounding_keeps_order(less.0, less.1, more.0, more.1, total)
}

proof fn area_only_grows(long: Int, short: Int, from: Int, to: Int) {
  require 0 <= short <= long, from <= to
  claim area_within(long, short, from).0 * area_within(long, short, to).1
    <= area_within(long, short, to).0 * area_within(long, short, from).1

  if long > 0 {
    (less, more) = (area_within(long, short, from), area_within(long, short, to))
    (low, high) = (scaled_area(long, short, from), scaled_area(long, short, to))
    prove every distance in from..to + 1 { low <= scaled_area(long, short, distance) } by {
      next_is_no_less(long, short, distance - 1)
    }

    common = 2 * long * max(short, 1)
    prove less.0 * common * more.1 == low * less.1 * more.1
    prove more.0 * common * less.1 == high * less.1 * more.1
    prove low * less.1 * more.1 <= high * less.1 * more.1
  }
}

// The same area over one denominator, whatever the distance.
spec fn scaled_area(long: Int, short: Int, distance: Int) -> Int {
  opaque
  spec area = area_within(long, short, distance)

  require 0 <= short <= long

  claim area.0 * 2 * long * max(short, 1) == result * area.1

  remaining = long + short - distance
  if distance <= 0 { return 0 }
  if remaining <= 0 { return 2 * long * max(short, 1) }
  if distance < short { return distance * distance }
  if remaining < short { return 2 * long * short - remaining * remaining }
  (2 * distance - short) * max(short, 1)
}

proof fn next_is_no_less(long: Int, short: Int, distance: Int) {
  require 0 <= short <= long
  claim scaled_area(long, short, distance) <= scaled_area(long, short, distance + 1)
}

proof fn rounding_keeps_order(a: Int, b: Int, c: Int, d: Int, total: Size) {
  require b > 0, d > 0, a * d <= c * b
  claim nearest(total * a, b) <= nearest(total * c, d)

  (low, high) = (nearest(total * a, b), nearest(total * c, d))
  prove (2 * low - 1) * b * d <= 2 * total * a * d
}
