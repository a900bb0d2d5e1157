// Draws letters on a surface, a tile at a time.
//
// The letters and the clip's rectangles are sorted into bands, and each band's into tiles. So a
// tile only looks at its own, and one that lacks either is skipped.

part proofs/draw

import ./area { Area, among, join_all, meets, no_area, sort_into_strips }
import ./draw_model {
  Drawing, color_of, coverage_at, fits, is_in_clip, is_in_letter, is_on, letter_level, x_of, y_of,
}
import ./layout { Color }
import ./letter { Ink, Letter, normal_ink_weight }
import ./shape { Bounds }
import ./surface { Surface }
import ./tile { Tile, is_part_of, is_tile, tile_size }

internal fn draw(
  surface: Surface,
  edit bytes: [u8],
  letters: [Letter],
  ink: Ink,
  clip: [Bounds]?,
) -> Bounds {
  spec drawing = Drawing { surface, letters, ink, clip }

  proved require fits(surface, bytes.size),
    every letter in letters { letter.coverage.spec_is_whole() }
  claim every at in 0..bytes.size { bytes[at] == drawing.byte(at, (old bytes)[at]) }
  claim drawing.is_within(result)
  claim result == Bounds { left: 0, top: 0, width: 0, height: 0 }
    or drawing.reaches_edges_of(result)

  if surface.width == 0 or surface.height == 0 { return no_area.bounds() }
  whole = Area { left: 0, top: 0, right: surface.width, bottom: surface.height }
  inked = letters.map(letter => whole.crop(letter.coverage.bounds, letter.x, letter.y))
  allowed: List<Area> = if clip is some(rectangles) {
    rectangles.map(rectangle => whole.crop(rectangle, 0, 0))
  } else {
    [whole]
  }

  scene = Scene { surface, letters, ink, clip, inked, allowed }
  draw_bands(scene, edit bytes).bounds()
}

// One call. `inked` has each letter's bounds and `allowed` has the clip, cropped to the surface.
data Scene {
  surface: Surface,
  letters: [Letter],
  ink: Ink,
  clip: [Bounds]?,
  inked: [Area],
  allowed: [Area],
}

// This and the next two return what to repaint.
fn draw_bands(scene: Scene, edit bytes: [u8]) -> Area {
  spec drawing = scene.drawing()

  proved require scene.is_sound(bytes.size)
  claim every at in 0..bytes.size { bytes[at] == drawing.byte(at, (old bytes)[at]) }
  claim every pixel: (Int, Int) {
    if drawing.draws(pixel.0, pixel.1) { result.has(pixel.0, pixel.1) }
  }

  claim scene.is_tight(result)

  span = join_all(scene.inked).overlap(join_all(scene.allowed))
  proof span_has_everything(scene, bytes.size, span)
  if span.is_empty() { return no_area }

  letters = sort_into_strips(scene.inked, positions(scene.inked), span, :down)
  clip = sort_into_strips(scene.allowed, positions(scene.allowed), span, :down)
  var repaint = no_area
  for i in 0..letters.size {
    invariant scene.has_drawn(
      bytes,
      old bytes,
      Area { ..span, bottom: min(span.top + i * tile_size, span.bottom) },
      repaint,
    )

    band = span.strip(:down, i)
    proof nothing_is_drawn_without_both(scene, bytes.size, band)
    if letters[i].is_empty() or clip[i].is_empty() { continue }
    repaint = repaint.join(draw_band(scene, edit bytes, band, letters[i], clip[i]))
  }

  repaint
}

fn positions(areas: [Area]) -> List<Size> {
  claim result == all_positions(areas.size)

  List.filled_by(areas.size, i => i)
}

fn draw_band(
  scene: Scene,
  edit bytes: [u8],
  band: Area,
  in_band: [Size],
  clip_in_band: [Size],
) -> Area {
  proved require scene.is_ready(bytes.size, band, in_band, clip_in_band),
    band.bottom - band.top <= tile_size
  claim scene.has_drawn(bytes, old bytes, band, result)

  letters = sort_into_strips(scene.inked, in_band, band, :across)
  clip = sort_into_strips(scene.allowed, clip_in_band, band, :across)
  var repaint = no_area
  for i in 0..letters.size {
    invariant scene.has_drawn(
      bytes,
      old bytes,
      Area { ..band, right: min(band.left + i * tile_size, band.right) },
      repaint,
    )

    area = band.strip(:across, i)
    proof narrowing_twice(scene.inked, all_positions(scene.inked.size), band, area)
    proof narrowing_twice(scene.allowed, all_positions(scene.allowed.size), band, area)
    proof nothing_is_drawn_without_both(scene, bytes.size, area)
    if letters[i].is_empty() or clip[i].is_empty() { continue }
    repaint = repaint.join(draw_tile(scene, edit bytes, area, letters[i], clip[i]))
  }

  repaint
}

fn draw_tile(scene: Scene, edit bytes: [u8], area: Area, letters: [Size], clip: [Size]) -> Area {
  proved require scene.is_ready(bytes.size, area, letters, clip), is_tile(area)
  claim scene.has_drawn(bytes, old bytes, area, result)

  var tile = Tile.new(area)
  for done, j in clip {
    invariant tile.area == area
      and scene.has_summed(tile, letters[..0])
      and scene.has_allowed(tile, clip[..done])

    tile.allow(scene.allowed[j].overlap(area))
  }

  for done, i in letters {
    invariant tile.area == area
      and scene.has_summed(tile, letters[..done])
      and scene.has_allowed(tile, clip)

    proof part_is_in_letter(scene, bytes.size, area, i)
    tile.add(scene.letters[i], scene.inked[i].overlap(area))
  }

  spec summed = tile
  if scene.ink.weight != normal_ink_weight { tile.apply_ink_weight(scene.ink) }
  proof tile_has_the_drawing(scene, bytes.size, tile, summed, letters, clip)
  tile.paint(scene.surface, edit bytes, scene.ink)
  repaint_in(scene, area, letters, clip)
}

fn repaint_in(scene: Scene, area: Area, letters: [Size], clip: [Size]) -> Area {
  proved require scene.has_areas(),
    letters == reaching(scene.inked, area),
    clip == reaching(scene.allowed, area)
  claim scene.is_repaint(result, area)

  var repaint = no_area
  for done, i in letters {
    invariant scene.is_tight(repaint) and scene.holds_pairs(repaint, area, letters[..done], clip)

    part = scene.inked[i].overlap(area)
    for seen, j in clip {
      invariant scene.is_tight(repaint) and scene.holds_pairs(repaint, area, letters[..done], clip)
      invariant every k in clip[..seen] { scene.holds_pair(repaint, area, i, k) }

      proof pair_is_drawn(scene, area, i, j)
      repaint = repaint.join(scene.allowed[j].overlap(part))
    }
  }

  proof pairs_have_everything(scene, repaint, area)
  repaint
}
