// Rectangles of a surface's pixels.

import ./shape { Bounds }

// A caller's Bounds can be anywhere, but these edges have been cropped, so their sums can't
// overflow. `right` and `bottom` are just outside it.
internal data Area { left: Size, top: Size, right: Size, bottom: Size }

internal const no_area = Area { left: 0, top: 0, right: 0, bottom: 0 }

internal fn Area.is_empty(self) -> Bool { @right <= @left or @bottom <= @top }

// The part of this area that's in the bounds, once they're moved by `x` and `y`.
internal fn Area.crop(self, bounds: Bounds, x: Int, y: Int) -> Area {
  left = max(i128(bounds.left) + x, @left)
  top = max(i128(bounds.top) + y, @top)
  right = min(i128(bounds.left) + x + bounds.width, @right)
  bottom = min(i128(bounds.top) + y + bounds.height, @bottom)
  if right <= left or bottom <= top { return no_area }
  Area { left: Int(left), top: Int(top), right: Int(right), bottom: Int(bottom) }
}

internal fn Area.overlap(self, other: Area) -> Area {
  Area {
    left: max(@left, other.left),
    top: max(@top, other.top),
    right: min(@right, other.right),
    bottom: min(@bottom, other.bottom),
  }
}

// The smallest area that holds the pixels of both.
internal fn Area.join(self, other: Area) -> Area {
  if other.is_empty() { return self }
  if @is_empty() { return other }
  Area {
    left: min(@left, other.left),
    top: min(@top, other.top),
    right: max(@right, other.right),
    bottom: max(@bottom, other.bottom),
  }
}

internal fn join_all(areas: [Area]) -> Area {
  var all = no_area
  for area in areas { all = all.join(area) }
  all
}

internal fn Area.bounds(self) -> Bounds {
  if @is_empty() { return Bounds { left: 0, top: 0, width: 0, height: 0 } }
  Bounds { left: @left, top: @top, width: @right - @left, height: @bottom - @top }
}

internal type Direction = across | down

// Where an area starts and ends in one direction.
internal fn Area.edges(self, direction: Direction) -> (Size, Size) {
  match direction {
    :across => (@left, @right)
    :down => (@top, @bottom)
  }
}

// Cuts `whole` into strips of `size` pixels, one after another in a direction, and lists the areas
// that reach into each. It only looks at the chosen ones. Both they and the results are positions
// in `areas`.
internal inline fn sort_into_strips(
  areas: [Area],
  chosen: [Size],
  whole: Area,
  direction: Direction,
  size: Size,
) -> List<List<Size>> {
  (start, end) = whole.edges(direction)
  var strips = List.filled((end - start).ceil_div(size), List<Size>())
  for i in chosen {
    part = areas[i].overlap(whole)
    if part.is_empty() { continue }
    (from, to) = part.edges(direction)
    for strip in (from - start) / size..(to - start).ceil_div(size) { strips[strip].push(i) }
  }

  strips
}
