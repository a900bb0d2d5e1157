// Draws in the slow and obvious way, a pixel at a time. Only tests use it.

import ../../drawing/blend { blend }
import ../../ink { Ink }
import ../../layout { Color }
import ../../letter { Letter }
import ../../shape { Bounds }
import ../../surface { Surface }

pub fn draw(
  surface: Surface,
  edit bytes: [u8],
  letters: [Letter],
  ink: Ink,
  clip: [Bounds]?,
) -> Bounds {
  var xs = List<Int>(), ys = List<Int>()
  for y in 0..surface.height {
    in_row = letters.filter(letter => 0 <= row_in(letter, y) < letter.coverage.bounds.height)
    for x in 0..surface.width {
      if clip is some(all) and not all.any(rectangle => rectangle.has(x, y)) { continue }
      here = in_row.filter(letter => 0 <= column_in(letter, x) < letter.coverage.bounds.width)
      if here.is_empty() { continue }

      xs.push(x)
      ys.push(y)
      pixel = y * surface.stride + 4 * x
      sums = Color.all.map(color => min(here.sum(letter => level_at(letter, color, x, y)), 255))
      coverages = with_ink_weight(sums, ink.weight)
      for (color, level) in [
        (Color.red, ink.red),
        (Color.green, ink.green),
        (Color.blue, ink.blue),
      ] {
        at = pixel + (surface.order.name.find(color.name[0]) else panic("it names every color"))
        bytes[at] = blend(bytes[at], level, coverages[Int(color)], ink.opacity)
      }
    }
  }

  (left, top) = (xs.min() else 0, ys.min() else 0)
  (last_x, last_y) = (xs.max() else -1, ys.max() else -1)
  Bounds { left, top, width: last_x + 1 - left, height: last_y + 1 - top }
}

// It takes the three coverages of one pixel.
pub fn with_ink_weight(coverages: [Int], weight: Int) -> List<u8> {
  least = coverages.min() else panic("a pixel has three colors")
  core = if weight < 100 { max(3 * least - 510, 0) } else { 0 }
  coverages.map(coverage => {
    (whole, hundredths) = ((coverage - core) * weight / 100, (coverage - core) * weight % 100)
    u8(min(core + if hundredths >= 50 { whole + 1 } else { whole }, 255))
  })
}

fn column_in(letter: Letter, x: Int) -> i128 { i128(x) - letter.x - letter.coverage.bounds.left }

fn row_in(letter: Letter, y: Int) -> i128 { i128(y) - letter.y - letter.coverage.bounds.top }

fn level_at(letter: Letter, color: Color, x: Int, y: Int) -> Int {
  at = row_in(letter, y) * letter.coverage.bounds.width + column_in(letter, x)
  letter.coverage.plane(color)[Int(at)]
}
