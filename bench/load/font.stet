// Stands in for a font rasterizer, by drawing random letters out of stems, bars and curves.

import random
import subpixel { Scale, Shape }

// A letter that hasn't been filtered yet, which owns its samples. Its size and position count them.
pub data Glyph { samples: List<u8>, width: Size, height: Size, left: i32, top: i32 }

pub fn Glyph.shape(self) -> Shape { Shape.new(@samples, @width, @height, @left, @top) }

// A glyph is 8 to 40 pixels high, but usually under 20, and from 3 pixels wide to square.
pub fn Glyph.random(edit rng: random.Rng, scale: Scale) -> Glyph {
  tall = if rng.below(5) == 0 { 20 + rng.below(21) } else { 8 + rng.below(12) }
  wide = 3 + rng.below(tall - 2)
  outline = Outline {
    width: F64(wide),
    height: F64(tall),
    stem: rng.float() * F64(wide),
    bar: rng.float() * F64(tall),
    radius: (0.2 + 0.3 * rng.float()) * F64(wide),
  }

  (width, height) = (wide * scale.x + rng.below(scale.x), tall * scale.y)
  samples = List.filled_by(width * height, i => {
    outline.level_at(F64(i % width) / F64(scale.x), F64(i / width) / F64(scale.y))
  })

  Glyph { samples, width, height, left: i32(rng.below(scale.x)), top: i32(rng.below(scale.y)) }
}

// One stem, one bar and a ring, measured in pixels.
type Outline { width: F64, height: F64, stem: F64, bar: F64, radius: F64 }

fn Outline.level_at(self, x: F64, y: F64) -> u8 {
  from_middle = ((x - @width / 2.0).powi(2) + (y - @height / 2.0).powi(2)).sqrt()
  distance = min((from_middle - @radius).abs(), min((x - @stem).abs(), (y - @bar).abs()))
  u8((1024.0 * (@height / 20.0 - distance) + 128.0).to_int_clamped(0, 255))
}

// Fills a picture with a row of random glyphs, cutting off any that are too tall.
pub fn draw_line(edit rng: random.Rng, glyphs: [Glyph], edit samples: [u8], width: Size) {
  samples.fill(0)
  var x = 0
  loop {
    glyph = glyphs[rng.below(glyphs.size)]
    if x + glyph.width > width { return }
    for y in 0..min(glyph.height, samples.size / width) {
      samples[y * width + x..][..glyph.width].copy_from(glyph.samples.chunk(y, glyph.width))
    }

    x += glyph.width
  }
}
