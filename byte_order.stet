// Says where each color is among a pixel's bytes.

import ./layout { Color }

internal const pixel_bytes = 4

type Place = Int where 0 <= it < pixel_bytes

// The order of a pixel's bytes in memory. X is ignored, and never changed.
pub table ByteOrder | red: Place | green: Place | blue: Place {
  rgbx              | 0          | 1            | 2
  bgrx              | 2          | 1            | 0
  xrgb              | 1          | 2            | 3
  xbgr              | 3          | 2            | 1
}

internal fn ByteOrder.place(self, color: Color) -> Place {
  match color {
    :red => @red
    :green => @green
    :blue => @blue
  }
}
