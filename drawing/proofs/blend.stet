// Why a blend ends exactly, and moves steadily from one end to the other.

part of blend

pub proof fn levels_come_back(level: u8) {
  claim srgb.levels[(Int(srgb.lights[level]) * whole_share) >> dropped_bits] == level
}

// A larger share of the ink moves the byte toward it.
pub proof fn blends_are_in_order(
  under: u8,
  ink: u8,
  coverage: u8,
  opacity: u8,
  more_coverage: u8,
  more_opacity: u8,
) {
  spec first = blend(under, ink, coverage, opacity)
  spec second = blend(under, ink, more_coverage, more_opacity)

  require coverage <= more_coverage, opacity <= more_opacity

  claim if under <= ink { first <= second } else { first >= second }

  (from, to) = (Int(srgb.lights[under]), Int(srgb.lights[ink]))
  (less, more) = (Int(coverage) * opacity, Int(more_coverage) * more_opacity)
  prove 0 <= less <= more <= whole_share
  prove if under <= ink { from <= to } else { from >= to }
  levels_are_in_order(mix(from, to, less), mix(from, to, more))
  levels_are_in_order(mix(from, to, more), mix(from, to, less))
}

spec fn mix(from: Int, to: Int, share: Int) -> Int { from * (whole_share - share) + to * share }

proof fn levels_are_in_order(a: Int, b: Int) {
  require 0 <= a < 1 << 32, 0 <= b < 1 << 32
  claim if a <= b {
    srgb.levels[a >> dropped_bits] <= srgb.levels[b >> dropped_bits]
  }
}
