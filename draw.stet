// Draws letters on a surface, a tile at a time.
//
// The letters and the clip's rectangles are sorted into bands, and each band's into tiles. So a
// tile only looks at its own, and one that lacks either is skipped.

import ./area { Area, join_all, no_area, sort_into_strips }
import ./letter { BadCoverage, Ink, Letter }
import ./shape { Bounds }
import ./surface { Surface }
import ./tile { Tile, tile_size }

internal fn draw(
  surface: Surface,
  edit bytes: [u8],
  letters: [Letter],
  ink: Ink,
  clip: [Bounds]?,
) -> Bounds {
  surface.check(bytes)
  if letters.find_where(letter => not letter.is_valid()) is some(letter) {
    fail BadCoverage { letter }
  }

  if surface.width == 0 or surface.height == 0 { return no_area.bounds() }
  whole = Area { left: 0, top: 0, right: surface.width, bottom: surface.height }
  inked = letters.map(letter => whole.crop(letter.coverage.bounds, letter.x, letter.y))
  allowed: List<Area> = if clip is some(rectangles) {
    rectangles.map(rectangle => whole.crop(rectangle, 0, 0))
  } else {
    [whole]
  }

  draw_bands(Scene { surface, letters, ink, inked, allowed }, edit bytes).bounds()
}

// One call. `inked` has each letter's bounds and `allowed` has the clip, cropped to the surface.
data Scene { surface: Surface, letters: [Letter], ink: Ink, inked: [Area], allowed: [Area] }

// This and the next two return what to repaint.
fn draw_bands(scene: Scene, edit bytes: [u8]) -> Area {
  span = join_all(scene.inked).overlap(join_all(scene.allowed))
  if span.is_empty() { return no_area }

  letters = sort_into_strips(scene.inked, positions(scene.inked), span, :down, tile_size)
  clip = sort_into_strips(scene.allowed, positions(scene.allowed), span, :down, tile_size)
  var repaint = no_area
  for i in 0..letters.size {
    if letters[i].is_empty() or clip[i].is_empty() { continue }
    top = span.top + i * tile_size
    band = Area { ..span, top, bottom: min(top + tile_size, span.bottom) }
    repaint = repaint.join(draw_band(scene, edit bytes, band, letters[i], clip[i]))
  }

  repaint
}

fn positions(areas: [Area]) -> List<Size> { List.filled_by(areas.size, i => i) }

fn draw_band(
  scene: Scene,
  edit bytes: [u8],
  band: Area,
  in_band: [Size],
  clip_in_band: [Size],
) -> Area {
  letters = sort_into_strips(scene.inked, in_band, band, :across, tile_size)
  clip = sort_into_strips(scene.allowed, clip_in_band, band, :across, tile_size)
  var repaint = no_area
  for i in 0..letters.size {
    if letters[i].is_empty() or clip[i].is_empty() { continue }
    left = band.left + i * tile_size
    area = Area { ..band, left, right: min(left + tile_size, band.right) }
    repaint = repaint.join(draw_tile(scene, edit bytes, area, letters[i], clip[i]))
  }

  repaint
}

fn draw_tile(scene: Scene, edit bytes: [u8], area: Area, letters: [Size], clip: [Size]) -> Area {
  var tile = Tile.new(area), repaint = no_area
  for j in clip { tile.allow(scene.allowed[j].overlap(area)) }
  for i in letters {
    part = scene.inked[i].overlap(area)
    tile.add(scene.letters[i], part)
    for j in clip { repaint = repaint.join(scene.allowed[j].overlap(part)) }
  }

  tile.paint(scene.surface, edit bytes, scene.ink)
  repaint
}
