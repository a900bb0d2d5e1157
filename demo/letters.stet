// Stands in for a font rasterizer, by drawing one word out of straight lines.

import subpixel { Scale }

// The word's size, and the width of its strokes, in pixels.
pub const width = 30
pub const height = 11
const pen = 1.1

// Each line is two points, in pixels.
const lines = [
  // W
  [1.0, 1.5, 3.0, 9.5],
  [3.0, 9.5, 5.2, 3.0],
  [5.2, 3.0, 7.4, 9.5],
  [7.4, 9.5, 9.4, 1.5],
  // A
  [10.0, 9.5, 13.0, 1.5],
  [13.0, 1.5, 16.0, 9.5],
  [11.1, 6.8, 14.9, 6.8],
  // V
  [16.6, 1.5, 19.5, 9.5],
  [19.5, 9.5, 22.4, 1.5],
  // E
  [24.8, 1.5, 24.8, 9.5],
  [24.8, 1.5, 29.0, 1.5],
  [24.8, 5.2, 28.4, 5.2],
  [24.8, 9.5, 29.0, 9.5],
]

// Returns the word's samples, row by row.
pub fn draw(scale: Scale) -> List<u8> {
  row_size = width * scale.x
  List.filled_by(row_size * height * scale.y, i => {
    x = (F64(i % row_size) + 0.5) / F64(scale.x)
    y = (F64(i / row_size) + 0.5) / F64(scale.y)
    if lines.any(line => distance(line, x, y) <= pen / 2.0) { u8(255) } else { 0 }
  })
}

fn distance(line: [F64; 4], x: F64, y: F64) -> F64 {
  [from_x, from_y, to_x, to_y] = line
  (dx, dy) = (to_x - from_x, to_y - from_y)
  along = (((x - from_x) * dx + (y - from_y) * dy) / (dx * dx + dy * dy)).clamp(0.0, 1.0)
  ((from_x + along * dx - x).powi(2) + (from_y + along * dy - y).powi(2)).sqrt()
}
