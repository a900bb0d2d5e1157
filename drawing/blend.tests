import ../test/reference/exact_blend { exact_blend }

fn error(under: u8, ink: u8, coverage: u8, opacity: u8) -> F64 {
  (F64(blend(under, ink, coverage, opacity)) - exact_blend(under, ink, coverage, opacity)).abs()
}

test "the exact blend gives the levels of some worked examples" {
  expect exact_blend(0, 255, 85, 255).to_fixed(1) == "156.2"
  expect exact_blend(255, 0, 85, 255).to_fixed(1) == "213.2"
  expect exact_blend(0, 255, 128, 255).to_fixed(1) == "187.8"
  expect exact_blend(10, 200, 255, 128).to_fixed(1) == "146.9"
  expect exact_blend(250, 30, 80, 128).to_fixed(1) == "232.1"
}

test "a blend is within three quarters of a level" (under: u8, ink: u8, opacity: u8) {
  for coverage in 0..=255 { expect error(under, ink, u8(coverage), opacity) < 0.75 }
}

test "a faint blend near black, where the curve is steepest, is within three quarters of a level" {
  for under in 0..16 {
    for coverage in 0..=255 { expect error(u8(under), 255, u8(coverage), 1) < 0.75 }
  }
}

test "a blend is exact when it's all ink, when it has none, and when the two are alike" (
  other: u8,
) {
  for n in 0..=255 {
    level = u8(n)
    expect blend(other, level, 255, 255) == level
    expect blend(level, other, 0, 255) == level and blend(level, other, 255, 0) == level
    expect blend(level, level, other, 200) == level
  }
}

test "more coverage never moves a byte away from the ink" (under: u8, ink: u8, opacity: u8) {
  gaps =
    List.filled_by(256, coverage => (Int(blend(under, ink, u8(coverage), opacity)) - ink).abs())
  expect gaps.reversed().is_sorted()
}
