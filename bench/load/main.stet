// Times a compositor's text on five screens. The times go to the log, and a digest of the answers
// to the output. An argument sets how many different letters there are.

import random
import subpixel { Coverage, Layout, Scale, Shape }
import ../../test/fixtures/font { Glyph }
import ../../test/fixtures/screens { oled_triangle }

const choices = 20
const letter_calls = 1_000_000
const line_calls = 1000

fn time_screen(name: Str, layout: Layout, scale: Scale, letter_count: Size) {
  var rng = random.new(1), digest = 0
  glyphs = List.filled_by(letter_count, _ => Glyph.random(edit rng, scale))

  var start = Clock.monotonic()
  for i in 1..choices {
    digest += subpixel.choose(layout, scale, 10 * i).score.sharpness
  }

  filter = subpixel.choose(layout, scale).filter
  choosing = Clock.monotonic() - start

  start = Clock.monotonic()
  for _ in 0..letter_calls {
    digest += spot_check(filter.apply(glyphs[rng.below(glyphs.size)].shape()))
  }

  on_letters = Clock.monotonic() - start

  (width, height) = (1500 * scale.x, 24 * scale.y)
  var line = List.filled(width * height, u8(0)), on_lines = 0s
  for i in 0..line_calls {
    font.draw_line(edit rng, glyphs, edit line, width)
    start = Clock.monotonic()
    digest += spot_check(filter.apply(Shape.new(line, width, height, left: i32(i % scale.x))))
    on_lines += Clock.monotonic() - start
  }

  Console.print("{name}: {digest}")
  times = "choosing {choosing.micros()} us, letters {on_letters.ms()} ms, lines {on_lines.ms()} ms"
  Log.line("{scale.x} by {scale.y}: {times}")
}

fn spot_check(coverage: Coverage) -> Int {
  size = coverage.red.size
  size + coverage.red[size / 3] + coverage.green[size / 2] + coverage.blue[size - 1]
}

fn main() {
  letter_count = Env.args().first()?.to_int() else 5000
  stripes = Layout.rgb_stripes()
  time_screen("RGB stripes", stripes, Scale { x: 3, y: 1 }, letter_count)
  time_screen("Turned stripes", stripes.rotated(:clockwise), Scale { x: 1, y: 3 }, letter_count)
  time_screen("BGR stripes", Layout.bgr_stripes(), Scale { x: 6, y: 6 }, letter_count)
  time_screen("OLED triangle", oled_triangle(), Scale { x: 4, y: 4 }, letter_count)
  time_screen("Fine RGB stripes", stripes, Scale { x: 12, y: 4 }, letter_count)
}
