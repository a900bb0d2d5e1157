// A box that has been blurred by a second box. That's the form of every filter here, and also of a
// rectangle that's seen from an angle.

part proofs/trapezoid

// With lengths up to this, an area fits in an Int.
const max_length = 1 << 29

// The lengths may be in any one unit. It's `width + blur` long in all.
pub data Trapezoid { center: Int, width: Int, blur: Int }
  where -max_length <= center <= max_length and 0 <= width <= max_length and 0 <= blur <= max_length

// Returns how many of `total` equal parts of the area lie before a position. The arithmetic is
// exact and ties go to the even number, so with an even total, mirror images get mirrored answers.
pub fn Trapezoid.parts_before(self, position: Int, total: Size) -> Size {
  require -max_length <= position <= max_length
  claim never panics
  claim result <= total and result == @exact_parts(position, total)

  // The lengths are doubled, so that the ends are whole numbers.
  (long, short) = (2 * max(@width, @blur), 2 * min(@width, @blur))
  distance = 2 * (position - @center) + @width + @blur
  if distance <= 0 { return 0 }
  remaining = long + short - distance
  if remaining <= 0 { return total }

  (part, whole) = if distance < short {
    (distance * distance, 2 * long * short)
  } else if remaining < short {
    (2 * long * short - remaining * remaining, 2 * long * short)
  } else {
    (2 * distance - short, 2 * long)
  }

  prove (part, whole) == @area_before(position)
  total.mul_div(part, whole, :half_even) else panic("a part is never more than the whole")
}
