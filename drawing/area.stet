// Rectangles of a surface's pixels, and how they're cut up for drawing.

import ../shape { Bounds }

// Drawing cuts an area into square tiles of this size. A tile's row then has a bit for each pixel
// in a u64, and the whole tile stays in the fastest cache.
pub const tile_size = 64

// A caller's Bounds can be anywhere, but these edges have been cropped, so their sums can't
// overflow. `right` and `bottom` are just outside it.
pub data Area { left: Size, top: Size, right: Size, bottom: Size }

pub const no_area = Area { left: 0, top: 0, right: 0, bottom: 0 }

pub fn Area.is_empty(self) -> Bool {
  claim result == @spec_is_empty()

  @right <= @left or @bottom <= @top
}

// Proofs use this twin. A `proved require` that called `is_empty` would break `must not panic`.
pub spec fn Area.spec_is_empty(self) -> Bool { @right <= @left or @bottom <= @top }

pub spec fn Area.has(self, x: Int, y: Int) -> Bool { @left <= x < @right and @top <= y < @bottom }

pub spec fn Area.holds(self, other: Area) -> Bool {
  @left <= other.left and other.right <= @right and @top <= other.top and other.bottom <= @bottom
}

// The part of this area that's in the bounds, once they're moved by `x` and `y`.
pub fn Area.crop(self, bounds: Bounds, x: Int, y: Int) -> Area {
  claim result.spec_is_empty() or @holds(result)
  claim every pixel: (Int, Int) {
    result.has(pixel.0, pixel.1)
      == (@has(pixel.0, pixel.1) and bounds.spec_has(pixel.0 - x, pixel.1 - y))
  }

  left = max(i128(bounds.left) + x, @left)
  top = max(i128(bounds.top) + y, @top)
  right = min(i128(bounds.left) + x + bounds.width, @right)
  bottom = min(i128(bounds.top) + y + bounds.height, @bottom)
  if right <= left or bottom <= top { return no_area }
  Area { left: Int(left), top: Int(top), right: Int(right), bottom: Int(bottom) }
}

pub fn Area.overlap(self, other: Area) -> Area {
  Area {
    left: max(@left, other.left),
    top: max(@top, other.top),
    right: min(@right, other.right),
    bottom: min(@bottom, other.bottom),
  }
}

// The smallest area that holds the pixels of both.
pub fn Area.join(self, other: Area) -> Area {
  if other.is_empty() { return self }
  if @is_empty() { return other }
  Area {
    left: min(@left, other.left),
    top: min(@top, other.top),
    right: max(@right, other.right),
    bottom: max(@bottom, other.bottom),
  }
}

pub fn join_all(areas: [Area]) -> Area {
  claim every area in areas { area.spec_is_empty() or result.holds(area) }
  claim result == no_area
    or ((any area in areas { not area.spec_is_empty() and area.right == result.right })
      and (any area in areas { not area.spec_is_empty() and area.bottom == result.bottom }))

  var all = no_area
  for area in areas { all = all.join(area) }
  all
}

pub fn Area.bounds(self) -> Bounds {
  if @is_empty() { return Bounds { left: 0, top: 0, width: 0, height: 0 } }
  Bounds { left: @left, top: @top, width: @right - @left, height: @bottom - @top }
}

pub type Direction = across | down

// Where an area starts and ends in one direction.
internal fn Area.edges(self, direction: Direction) -> (Size, Size) {
  match direction {
    :across => (@left, @right)
    :down => (@top, @bottom)
  }
}

// An area is cut into strips as wide as a tile, one after another in a direction.
internal spec fn Area.strip_count(self, direction: Direction) -> Int {
  match direction {
    :across => (@right - @left).ceil_div(tile_size)
    :down => (@bottom - @top).ceil_div(tile_size)
  }
}

pub fn Area.strip(self, direction: Direction, n: Int) -> Area {
  proved require 0 <= n < @strip_count(direction)

  (start, end) = @edges(direction)
  (from, to) = (start + n * tile_size, min(start + (n + 1) * tile_size, end))
  match direction {
    :across => Area { ..self, left: from, right: to }
    :down => Area { ..self, top: from, bottom: to }
  }
}

// The chosen areas that have a pixel in `part`.
pub spec fn among(areas: [Area], chosen: [Size], part: Area) -> [Size] {
  chosen.filter(i => meets(areas, i, part))
}

pub spec fn meets(areas: [Area], i: Int, part: Area) -> Bool {
  0 <= i < areas.size
    and max(areas[i].left, part.left) < min(areas[i].right, part.right)
    and max(areas[i].top, part.top) < min(areas[i].bottom, part.bottom)
}

// Lists the areas that reach into each strip of `whole`. It only looks at the chosen ones. Both
// they and the results are positions in `areas`.
pub inline fn sort_into_strips(
  areas: [Area],
  chosen: [Size],
  whole: Area,
  direction: Direction,
) -> List<List<Size>> {
  proved require not whole.spec_is_empty(), every i in chosen { i < areas.size }
  claim result.size == whole.strip_count(direction)
  claim every n, strip in result { strip == among(areas, chosen, whole.strip(direction, n)) }

  (start, stop) = whole.edges(direction)
  var strips = List.filled((stop - start).ceil_div(tile_size), List<Size>())
  for done, i in chosen {
    // Each strip lists an area just once, so no letter is added twice.
    invariant every n, strip in strips {
      strip == among(areas, chosen[..done], whole.strip(direction, n))
    }

    part = areas[i].overlap(whole)
    if part.is_empty() { continue }
    (from, to) = part.edges(direction)
    (first, end) = ((from - start) / tile_size, (to - start).ceil_div(tile_size))
    for n in first..end { strips[n].push(i) }
  }

  strips
}
