// What's drawn on a surface.

import ./layout { Color }
import ./shape { Coverage }

// A coverage, moved right and down by whole pixels. It's borrowed, so placing it copies nothing.
pub data Letter { coverage: read Coverage, x: Int, y: Int }

// Whether each plane has just one byte for every pixel in the bounds.
internal fn Letter.is_valid(self) -> Bool {
  pixels = i128(@coverage.bounds.width) * @coverage.bounds.height
  @coverage.red.size == pixels and @coverage.green.size == pixels and @coverage.blue.size == pixels
}

// `letter` is a position in the call's list of letters.
pub data BadCoverage { letter: Size }

BadCoverage is Shown {
  fn text(self) -> Text {
    "the planes of letter {@letter} aren't the size of its bounds"
  }
}

// An sRGB color.
pub data Ink { red: u8, green: u8, blue: u8, opacity: u8 = 255 }

internal fn Ink.level(self, color: Color) -> u8 {
  match color {
    :red => @red
    :green => @green
    :blue => @blue
  }
}
