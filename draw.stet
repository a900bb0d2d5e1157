// Draws letters on a surface, a tile at a time.

import ./area { Area, join_all, no_area }
import ./letter { BadCoverage, Ink, Letter }
import ./shape { Bounds }
import ./surface { Surface }
import ./tile { Tile, tile_size }

internal fn draw(
  surface: Surface,
  edit bytes: [u8],
  letters: [Letter],
  ink: Ink,
  clip: [Bounds]?,
) -> Bounds {
  surface.check(bytes)
  if letters.find_where(letter => not letter.is_valid()) is some(letter) {
    fail BadCoverage { letter }
  }

  if surface.width == 0 or surface.height == 0 { return no_area.bounds() }
  whole = Area { left: 0, top: 0, right: surface.width, bottom: surface.height }
  inked = letters.map(letter => whole.crop(letter.coverage.bounds, letter.x, letter.y))
  allowed: List<Area> = if clip is some(rectangles) {
    rectangles.map(rectangle => whole.crop(rectangle, 0, 0))
  } else {
    [whole]
  }

  span = join_all(inked).overlap(join_all(allowed))
  var repaint = no_area
  for top in span.top..span.bottom by tile_size {
    for left in span.left..span.right by tile_size {
      area = span.overlap(Area { left, top, right: left + tile_size, bottom: top + tile_size })
      var tile = Tile.new(area)
      for rectangle in allowed {
        part = rectangle.overlap(area)
        if not part.is_empty() { tile.allow(part) }
      }

      for i, letter in letters {
        part = inked[i].overlap(area)
        if part.is_empty() { continue }
        tile.add(letter, part)
        for rectangle in allowed { repaint = repaint.join(rectangle.overlap(part)) }
      }

      tile.paint(surface, edit bytes, ink)
    }
  }

  repaint.bounds()
}
