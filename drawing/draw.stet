// The work behind `Surface.draw`, which goes a tile at a time.
//
// The letters and the clip's rectangles are sorted into bands, and each band's into tiles. So a
// tile only looks at its own, and one that lacks either is skipped.

part of surface

fn draw_letters(
  surface: Surface,
  edit bytes: [u8],
  letters: [Letter],
  ink: Ink,
  clip: [Bounds]?,
) -> Bounds {
  spec drawing = Drawing { surface, letters, ink, clip }

  proved require fits(surface, bytes.size),
    every letter in letters { letter.coverage.spec_is_whole() }
  claim every at in 0..bytes.size { bytes[at] == drawing.byte(at, (old bytes)[at]) }
  claim drawing.is_within(result)
  claim result == Bounds { left: 0, top: 0, width: 0, height: 0 }
    or drawing.reaches_edges_of(result)

  if surface.width == 0 or surface.height == 0 { return no_area.bounds() }
  whole = Area { left: 0, top: 0, right: surface.width, bottom: surface.height }
  inked = letters.map(letter => whole.crop(letter.coverage.bounds, letter.x, letter.y))
  allowed: List<Area> = if clip is some(rectangles) {
    rectangles.map(rectangle => whole.crop(rectangle, 0, 0))
  } else {
    [whole]
  }

  job = Job { surface, letters, ink, clip, inked, allowed }
  draw_bands(job, edit bytes).bounds()
}

// One call. `inked` has each letter's bounds and `allowed` has the clip, cropped to the surface.
data Job {
  surface: Surface,
  letters: [Letter],
  ink: Ink,
  clip: [Bounds]?,
  inked: [Area],
  allowed: [Area],
}

// This and the next two return what to repaint.
fn draw_bands(job: Job, edit bytes: [u8]) -> Area {
  spec drawing = job.drawing()

  proved require job.is_sound(bytes.size)
  claim every at in 0..bytes.size { bytes[at] == drawing.byte(at, (old bytes)[at]) }
  claim every pixel: (Int, Int) {
    if drawing.draws(pixel.0, pixel.1) { result.has(pixel.0, pixel.1) }
  }

  claim job.is_tight(result)

  span = join_all(job.inked).overlap(join_all(job.allowed))
  proof span_has_everything(job, bytes.size, span)
  if span.is_empty() { return no_area }

  letters = sort_into_strips(job.inked, positions(job.inked), span, :down)
  clip = sort_into_strips(job.allowed, positions(job.allowed), span, :down)
  var repaint = no_area
  for i in 0..letters.size {
    invariant job.has_drawn(
      bytes,
      old bytes,
      Area { ..span, bottom: min(span.top + i * tile_size, span.bottom) },
      repaint,
    )

    band = span.strip(:down, i)
    proof nothing_is_drawn_without_both(job, bytes.size, band)
    if letters[i].is_empty() or clip[i].is_empty() { continue }
    repaint = repaint.join(draw_band(job, edit bytes, band, letters[i], clip[i]))
  }

  repaint
}

fn positions(areas: [Area]) -> List<Size> {
  claim result == all_positions(areas.size)

  List.filled_by(areas.size, i => i)
}

fn draw_band(
  job: Job,
  edit bytes: [u8],
  band: Area,
  in_band: [Size],
  clip_in_band: [Size],
) -> Area {
  proved require job.is_ready(bytes.size, band, in_band, clip_in_band),
    band.bottom - band.top <= tile_size
  claim job.has_drawn(bytes, old bytes, band, result)

  letters = sort_into_strips(job.inked, in_band, band, :across)
  clip = sort_into_strips(job.allowed, clip_in_band, band, :across)
  var repaint = no_area
  for i in 0..letters.size {
    invariant job.has_drawn(
      bytes,
      old bytes,
      Area { ..band, right: min(band.left + i * tile_size, band.right) },
      repaint,
    )

    area = band.strip(:across, i)
    proof narrowing_twice(job.inked, all_positions(job.inked.size), band, area)
    proof narrowing_twice(job.allowed, all_positions(job.allowed.size), band, area)
    proof nothing_is_drawn_without_both(job, bytes.size, area)
    if letters[i].is_empty() or clip[i].is_empty() { continue }
    repaint = repaint.join(draw_tile(job, edit bytes, area, letters[i], clip[i]))
  }

  repaint
}

fn draw_tile(job: Job, edit bytes: [u8], area: Area, letters: [Size], clip: [Size]) -> Area {
  proved require job.is_ready(bytes.size, area, letters, clip), is_tile(area)
  claim job.has_drawn(bytes, old bytes, area, result)

  var tile = Tile.new(area)
  for done, j in clip {
    invariant tile.area == area
      and job.has_summed(tile, letters[..0])
      and job.has_allowed(tile, clip[..done])

    tile.allow(job.allowed[j].overlap(area))
  }

  for done, i in letters {
    invariant tile.area == area
      and job.has_summed(tile, letters[..done])
      and job.has_allowed(tile, clip)

    proof part_is_in_letter(job, bytes.size, area, i)
    tile.add(job.letters[i], job.inked[i].overlap(area))
  }

  spec summed = tile
  if job.ink.weight != normal_ink_weight { tile.apply_ink_weight(job.ink) }
  proof tile_has_the_drawing(job, bytes.size, tile, summed, letters, clip)
  paint(job.surface, edit bytes, tile, job.ink)
  repaint_in(job, area, letters, clip)
}

simd fn paint(surface: Surface, edit bytes: [u8], tile: Tile, ink: Ink) {
  proved require can_paint(surface, bytes.size, tile)
  claim every at in 0..bytes.size {
    bytes[at] == painted(surface, tile, ink, at, (old bytes)[at])
  }

  size = (tile.area.right - tile.area.left) * pixel_bytes
  for y in tile.area.top..tile.area.bottom {
    invariant every at in 0..bytes.size {
      bytes[at]
        == if y_of(surface, at) < y {
          painted(surface, tile, ink, at, (old bytes)[at])
        } else {
          (old bytes)[at]
        }
    }

    proof row_is_in_bytes(tile, surface, bytes.size, y)
    start = y * surface.stride + tile.area.left * pixel_bytes

    // The processor doesn't see that the next tile will need the bytes just after these.
    for ahead in 0..tile_size * pixel_bytes by 64 { bytes.prefetch(start + size + ahead) }
    tile.paint_row(y, edit bytes[start..][..size], surface.order, ink)
  }
}

fn repaint_in(job: Job, area: Area, letters: [Size], clip: [Size]) -> Area {
  proved require job.has_areas(),
    letters == reaching(job.inked, area),
    clip == reaching(job.allowed, area)
  claim job.is_repaint(result, area)

  var repaint = no_area
  for done, i in letters {
    invariant job.is_tight(repaint) and job.holds_pairs(repaint, area, letters[..done], clip)

    part = job.inked[i].overlap(area)
    for seen, j in clip {
      invariant job.is_tight(repaint) and job.holds_pairs(repaint, area, letters[..done], clip)
      invariant every k in clip[..seen] { job.holds_pair(repaint, area, i, k) }

      proof pair_is_drawn(job, area, i, j)
      repaint = repaint.join(job.allowed[j].overlap(part))
    }
  }

  proof pairs_have_everything(job, repaint, area)
  repaint
}
