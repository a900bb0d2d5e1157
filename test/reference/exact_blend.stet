// The true answer of a blend, in real numbers. Only tests use it, and it shares nothing with
// blend.stet.

// The result is a level, from 0 to 255.
pub fn exact_blend(under: u8, ink: u8, coverage: u8, opacity: u8) -> F64 {
  share = F64(coverage) / 255.0 * F64(opacity) / 255.0
  level_of(share * light_of(F64(ink)) + (1.0 - share) * light_of(F64(under)))
}

pub fn light_of(level: F64) -> F64 {
  value = level / 255.0
  if value > 0.04045 { ((value + 0.055) / 1.055).pow(2.4) } else { value / 12.92 }
}

fn level_of(light: F64) -> F64 {
  255.0 * if light > 0.0031308 { 1.055 * light.pow(1.0 / 2.4) - 0.055 } else { 12.92 * light }
}
