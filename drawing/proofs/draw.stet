// Why drawing a tile at a time gives the model's bytes, and the model's rectangle.

part of surface

spec fn Job.drawing(self) -> Drawing {
  Drawing { surface: @surface, letters: @letters, ink: @ink, clip: @clip }
}

spec fn Job.is_sound(self, size: Int) -> Bool {
  fits(@surface, size)
    and @has_areas()
    and every letter in @letters { letter.coverage.spec_is_whole() }
}

// The areas stand for the letters and the clip.
spec fn Job.has_areas(self) -> Bool {
  opaque

  @inked.size == @letters.size
    and (every area in @inked { area.spec_is_empty() or @is_on_surface(area) })
    and (every i, area in @inked {
      every pixel: (Int, Int) {
        (x, y) = pixel
        area.has(x, y) == (is_on(@surface, x, y) and is_in_letter(@letters[i], x, y))
      }
    })
    and every pixel: (Int, Int) {
      (x, y) = pixel
      is_in_any(@allowed, x, y) == (is_on(@surface, x, y) and is_in_clip(@clip, x, y))
    }
}

spec fn Job.is_on_surface(self, area: Area) -> Bool {
  area.right <= @surface.width and area.bottom <= @surface.height
}

spec fn is_in_any(areas: [Area], x: Int, y: Int) -> Bool {
  any area in areas { area.has(x, y) }
}

spec fn all_positions(count: Int) -> [Size] {
  require 0 <= count <= 1 << 56
  claim result.size == count and every i in 0..count { result[i] == i }

  if count == 0 { [] } else { all_positions(count - 1) + [count - 1] }
}

spec fn reaching(areas: [Area], part: Area) -> [Size] {
  require areas.size <= 1 << 56

  among(areas, all_positions(areas.size), part)
}

// An area can be drawn with just these letters and rectangles.
spec fn Job.is_ready(self, size: Int, area: Area, letters: [Size], clip: [Size]) -> Bool {
  @is_sound(size)
    and not area.spec_is_empty()
    and @is_on_surface(area)
    and letters == reaching(@inked, area)
    and clip == reaching(@allowed, area)
}

// An area has been drawn, and nothing else has.
spec fn Job.has_drawn(self, bytes: [u8], before: [u8], area: Area, repaint: Area) -> Bool {
  bytes.size == before.size and @is_repaint(repaint, area) and every at in 0..bytes.size {
    is_done = area.has(x_of(@surface, at), y_of(@surface, at))
    bytes[at] == if is_done { @drawing().byte(at, before[at]) } else { before[at] }
  }
}

spec fn Job.is_repaint(self, repaint: Area, area: Area) -> Bool {
  @is_tight(repaint) and every pixel: (Int, Int) {
    (x, y) = pixel
    if area.has(x, y) and @drawing().draws(x, y) { repaint.has(x, y) }
  }
}

spec fn Job.is_tight(self, area: Area) -> Bool {
  drawing = @drawing()
  area.spec_is_empty()
    or (drawing.draws_in_column(area.left)
      and drawing.draws_in_column(area.right - 1)
      and drawing.draws_in_row(area.top)
      and drawing.draws_in_row(area.bottom - 1))
}

proof fn drawn_is_in_both(job: Job, x: Int, y: Int) {
  require job.has_areas()
  claim job.drawing().draws(x, y) == (is_in_any(job.inked, x, y) and is_in_any(job.allowed, x, y))
}

proof fn span_has_everything(job: Job, size: Size, span: Area) {
  require job.is_sound(size), span == join_all(job.inked).overlap(join_all(job.allowed))
  claim span.spec_is_empty() or job.is_on_surface(span)
  claim every pixel: (Int, Int) {
    if job.drawing().draws(pixel.0, pixel.1) { span.has(pixel.0, pixel.1) }
  }
}

proof fn narrowing_twice(areas: [Area], chosen: [Size], whole: Area, part: Area) {
  require whole.holds(part)
  claim among(areas, among(areas, chosen, whole), part) == among(areas, chosen, part)
}

proof fn reaching_has_all(areas: [Area], part: Area, x: Int, y: Int) {
  require part.has(x, y)
  claim is_in_any(areas, x, y) == any i in reaching(areas, part) { areas[i].has(x, y) }
}

proof fn nothing_is_drawn_without_both(job: Job, size: Size, area: Area) {
  require job.is_sound(size)
  claim every pixel: (Int, Int) {
    if area.has(pixel.0, pixel.1) and job.drawing().draws(pixel.0, pixel.1) {
      reaching(job.inked, area).size > 0 and reaching(job.allowed, area).size > 0
    }
  } by {
    // The same reason holds for the letters and for the clip.
    reaching_has_all(job.inked, area, pixel.0, pixel.1)
    reaching_has_all(job.allowed, area, pixel.0, pixel.1)
  }
}

spec fn Job.level(self, i: Int, color: Color, x: Int, y: Int) -> Int {
  if 0 <= i < @letters.size { letter_level(@letters[i], color, x, y) } else { 0 }
}

spec fn Job.total(self, letters: [Size], color: Color, x: Int, y: Int) -> Int {
  claim result >= 0

  letters.sum(i => @level(i, color, x, y))
}

spec fn Job.has_summed(self, tile: Tile, letters: [Size]) -> Bool {
  every light: (Color, Int, Int) {
    (color, x, y) = light
    if tile.area.has(x, y) {
      tile.sum(color, x, y) == min(@total(letters, color, x, y), 255)
    }
  }
}

spec fn Job.has_allowed(self, tile: Tile, clip: [Size]) -> Bool {
  every pixel: (Int, Int) {
    (x, y) = pixel
    tile.allows(x, y)
      == (tile.area.has(x, y) and any j in clip { j < @allowed.size and @allowed[j].has(x, y) })
  }
}

proof fn part_is_in_letter(job: Job, size: Size, area: Area, i: Size) {
  require job.is_sound(size), meets(job.inked, i, area)
  claim i < job.letters.size and is_part_of(job.letters[i], job.inked[i].overlap(area))
}

// The letters that miss an area add nothing to its pixels.
proof fn others_add_nothing(job: Job, area: Area, count: Size, color: Color, x: Int, y: Int) {
  require job.has_areas(), count <= job.letters.size, area.has(x, y), job.is_on_surface(area)
  claim job.total(among(job.inked, all_positions(count), area), color, x, y)
    == job.letters[..count].sum(letter => Int(letter_level(letter, color, x, y)))

  if count > 0 {
    others_add_nothing(job, area, count - 1, color, x, y)
    prove meets(job.inked, count - 1, area) or job.level(count - 1, color, x, y) == 0
  }
}

// What painting a tile makes of the byte at `at`, if it was `under`.
spec fn painted(surface: Surface, tile: Tile, ink: Ink, at: Int, under: u8) -> u8 {
  opaque

  tile.painted(ink, color_of(surface, at), x_of(surface, at), y_of(surface, at), under)
}

spec fn can_paint(surface: Surface, size: Int, tile: Tile) -> Bool {
  fits(surface, size)
    and tile.area.right <= surface.width
    and tile.area.bottom <= surface.height
    and tile.allows_only_its_own()
}

proof fn row_is_in_bytes(tile: Tile, surface: Surface, size: Size, y: Int) {
  require can_paint(surface, size, tile), tile.area.top <= y < tile.area.bottom
  claim 0 <= y * surface.stride and y * surface.stride + 4 * tile.area.right <= size
}

proof fn tile_has_the_drawing(
  job: Job,
  size: Size,
  tile: Tile,
  summed: Tile,
  letters: [Size],
  clip: [Size],
) {
  spec surface = job.surface

  require job.is_ready(size, tile.area, letters, clip)
  require job.has_summed(summed, letters), job.has_allowed(tile, clip)
  require tile.has_ink_weight(summed, job.ink)

  claim every byte: (Size, u8) {
    (at, under) = byte
    is_in_tile = tile.area.has(x_of(surface, at), y_of(surface, at))
    painted(surface, tile, job.ink, at, under)
      == if is_in_tile { job.drawing().byte(at, under) } else { under }
  } by {
    (x, y) = (x_of(surface, byte.0), y_of(surface, byte.0))
    if tile.area.has(x, y) and color_of(surface, byte.0) is some(color) {
      reaching_has_all(job.allowed, tile.area, x, y)
      prove tile.allows(x, y) == is_in_clip(job.clip, x, y)
      prove every other: Color {
        summed.sum(other, x, y) == added_coverage(job.letters, other, x, y)
      } by {
        others_add_nothing(job, tile.area, job.letters.size, other, x, y)
      }

      prove tile.sum(color, x, y) == job.drawing().blended_coverage(color, x, y)

      // A pixel that's in no letter may still be blended, but with no coverage.
      no_letter_has_no_coverage(job.letters, color, x, y)
    }
  }
}

spec fn Job.holds_pair(self, repaint: Area, area: Area, i: Size, j: Size) -> Bool {
  if i >= @inked.size or j >= @allowed.size { return false }
  part = @allowed[j].overlap(@inked[i].overlap(area))
  part.spec_is_empty() or repaint.holds(part)
}

spec fn Job.holds_pairs(self, repaint: Area, area: Area, letters: [Size], clip: [Size]) -> Bool {
  every i in letters {
    every j in clip { @holds_pair(repaint, area, i, j) }
  }
}

proof fn pair_is_drawn(job: Job, area: Area, i: Size, j: Size) {
  require job.has_areas(), i < job.inked.size, j < job.allowed.size
  claim job.is_tight(job.allowed[j].overlap(job.inked[i].overlap(area)))

  part = job.allowed[j].overlap(job.inked[i].overlap(area))

  // The top left corner is drawn, which puts a pixel on two of the edges.
  drawn_is_in_both(job, part.left, part.top)

  // The opposite corner puts one on the other two.
  drawn_is_in_both(job, part.right - 1, part.bottom - 1)
}

proof fn pairs_have_everything(job: Job, repaint: Area, area: Area) {
  require job.has_areas()
  require job.holds_pairs(repaint, area, reaching(job.inked, area), reaching(job.allowed, area))
  claim every pixel: (Int, Int) {
    if area.has(pixel.0, pixel.1) and job.drawing().draws(pixel.0, pixel.1) {
      repaint.has(pixel.0, pixel.1)
    }
  } by {
    reaching_has_all(job.inked, area, pixel.0, pixel.1)
    reaching_has_all(job.allowed, area, pixel.0, pixel.1)
  }
}
