// A filtered letter, placed on a surface.

import ./shape { Coverage }

// A coverage, moved right and down by whole pixels. It's borrowed, so placing it copies nothing.
pub data Letter { coverage: read Coverage, x: Int, y: Int }

// `letter` is a position in the call's list of letters.
pub data BadCoverage { letter: Size }

BadCoverage is Shown {
  fn text(self) -> Text {
    "the planes of letter {@letter} aren't the size of its bounds"
  }
}
