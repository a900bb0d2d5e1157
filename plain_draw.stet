// Draws in the slow and obvious way, a pixel at a time, and makes up scenes to compare the two ways
// on. Only tests use it.

import random
import ./blend { blend }
import ./byte_order { ByteOrder }
import ./ink { Ink }
import ./layout { Color }
import ./letter { Letter }
import ./shape { Bounds, Coverage }
import ./surface { Surface }

internal fn draw(
  surface: Surface,
  edit bytes: [u8],
  letters: [Letter],
  ink: Ink,
  clip: [Bounds]?,
) -> Bounds {
  var xs = List<Int>(), ys = List<Int>()
  for y in 0..surface.height {
    in_row = letters.filter(letter => 0 <= row_in(letter, y) < letter.coverage.bounds.height)
    for x in 0..surface.width {
      if clip is some(all) and not all.any(rectangle => rectangle.has(x, y)) { continue }
      here = in_row.filter(letter => 0 <= column_in(letter, x) < letter.coverage.bounds.width)
      if here.is_empty() { continue }

      xs.push(x)
      ys.push(y)
      pixel = y * surface.stride + 4 * x
      sums = Color.all.map(color => min(here.sum(letter => level_at(letter, color, x, y)), 255))
      coverages = with_ink_weight(sums, ink.weight)
      for (color, level) in [
        (Color.red, ink.red),
        (Color.green, ink.green),
        (Color.blue, ink.blue),
      ] {
        at = pixel + (surface.order.name.find(color.name[0]) else panic("it names every color"))
        bytes[at] = blend(bytes[at], level, coverages[Int(color)], ink.opacity)
      }
    }
  }

  (left, top) = (xs.min() else 0, ys.min() else 0)
  (last_x, last_y) = (xs.max() else -1, ys.max() else -1)
  Bounds { left, top, width: last_x + 1 - left, height: last_y + 1 - top }
}

// It takes the three coverages of one pixel.
internal fn with_ink_weight(coverages: [Int], weight: Int) -> List<u8> {
  least = coverages.min() else panic("a pixel has three colors")
  core = if weight < 100 { max(3 * least - 510, 0) } else { 0 }
  coverages.map(coverage => {
    (whole, hundredths) = ((coverage - core) * weight / 100, (coverage - core) * weight % 100)
    u8(min(core + if hundredths >= 50 { whole + 1 } else { whole }, 255))
  })
}

fn column_in(letter: Letter, x: Int) -> i128 { i128(x) - letter.x - letter.coverage.bounds.left }

fn row_in(letter: Letter, y: Int) -> i128 { i128(y) - letter.y - letter.coverage.bounds.top }

fn level_at(letter: Letter, color: Color, x: Int, y: Int) -> Int {
  at = row_in(letter, y) * letter.coverage.bounds.width + column_in(letter, x)
  letter.coverage.plane(color)[Int(at)]
}

// Draws random letters and rectangles on a surface of this size, and says whether the fast way gave
// the same bytes and the same rectangle, in both this order and another.
internal fn agrees_on_a_scene(edit rng: random.Rng, width: Size, height: Size) -> Bool {
  stride = 4 * width + rng.below(2) * rng.below(9)
  surface = Surface { width, height, stride, order: ByteOrder.all[rng.below(4)] }
  before = noise(edit rng, max((height - 1) * stride + 4 * width, 0) + rng.below(2) * rng.below(9))
  levels = noise(edit rng, 4)
  weight = [100, 75 + rng.below(25), 101 + rng.below(100)][rng.below(3)]
  ink = Ink { red: levels[0], green: levels[1], blue: levels[2], opacity: levels[3], weight }

  coverages = List.filled_by(3, _ => any_coverage(edit rng, width, height))
  var letters = List<Letter>()
  for _ in 0..rng.below(12) {
    (x, y) = (rng.below(width + 9) - 4, rng.below(height + 9) - 4)
    letters.push(Letter { coverage: coverages[rng.below(3)], x, y })
  }

  has_clip = rng.below(3) > 0
  var rectangles = List.filled_by(rng.below(6), _ => any_rectangle(edit rng, width, height))
  var expected = copy before
  repaint = draw(surface, edit expected, letters, ink, if has_clip { rectangles[..] } else { none })
  for _ in 0..2 {
    var bytes = copy before
    result = surface.draw(edit bytes, letters, ink, if has_clip { rectangles[..] } else { none })
    if result != repaint or bytes != expected { return false }
    rng.shuffle(edit letters)
    rng.shuffle(edit rectangles)
  }

  true
}

// A quarter of the bytes are 0, and a quarter are 255.
internal fn noise(edit rng: random.Rng, size: Size) -> List<u8> {
  List.filled_by(size, _ => u8((rng.below(512) - 128).clamp(0, 255)))
}

// It's anywhere on the surface or just off it, and anything from empty to larger than the surface.
internal fn any_rectangle(edit rng: random.Rng, width: Size, height: Size) -> Bounds {
  Bounds {
    left: rng.below(width + 9) - 6,
    top: rng.below(height + 9) - 6,
    width: rng.below([4, 20, width + 9][rng.below(3)]),
    height: rng.below([4, 20, height + 9][rng.below(3)]),
  }
}

// Its bounds are around (0, 0).
internal fn any_coverage(edit rng: random.Rng, width: Size, height: Size) -> Coverage {
  size = any_rectangle(edit rng, width, height)
  bounds = Bounds { ..size, left: -rng.below(size.width + 1), top: -rng.below(size.height + 1) }
  pixels = bounds.width * bounds.height
  (red, green, blue) = (noise(edit rng, pixels), noise(edit rng, pixels), noise(edit rng, pixels))
  Coverage { bounds, red, green, blue }
}
