// Blends one color of a pixel with an ink, in linear light.

part proofs/blend

// The ink's share is its coverage times its opacity, out of this.
const whole_share = 255 * 255

// Light is counted in 65,535ths, so a mix of two lights by their shares fits in a u32.
const full_light = 65_535

// A mix is looked up without this many of its low bits. Near black, where the curve is steepest,
// that costs a fifth of a level. Rounding the answer costs another half.
const dropped_bits = 19
const steps = 1 << (32 - dropped_bits)

// A proof can't work out a power, so the build checks what the proofs need of these tables.
type Curve { lights: [u16; 256], levels: [u8; steps] }
  where lights.is_sorted() and levels.is_sorted() and every level in 0..256 {
    levels[(Int(lights[level]) * whole_share) >> dropped_bits] == level
  }

const srgb = Curve { lights: list_lights(), levels: list_levels() }

pub inline fn blend(under: u8, ink: u8, coverage: u8, opacity: u8) -> u8 {
  claim if coverage == 0 { result == under }

  share = u32(coverage) * u32(opacity)
  mix = u32(srgb.lights[under]) * (whole_share - share) + u32(srgb.lights[ink]) * share
  srgb.levels[mix >> dropped_bits]
}

fn list_lights() -> [u16; 256] {
  var lights = [u16(0); 256]
  for level in 0..256 {
    light = decode(F64(level) / 255.0) * F64(full_light)
    lights[level] = u16(light.round().to_int_clamped(0, full_light))
  }

  lights
}

// Each step has the level that's nearest to its middle. The last few are past full light.
fn list_levels() -> [u8; steps] {
  var levels = [u8(0); steps]
  for step in 0..steps {
    light = (F64(step) + 0.5) * F64(1 << dropped_bits) / F64(whole_share * full_light)
    levels[step] = u8((255.0 * encode(light)).round().to_int_clamped(0, 255))
  }

  levels
}

// These two are the standard sRGB curve, from 0 to 1.
fn decode(value: F64) -> F64 {
  if value <= 0.04045 { value / 12.92 } else { ((value + 0.055) / 1.055).pow(2.4) }
}

fn encode(light: F64) -> F64 {
  if light <= 0.0031308 { 12.92 * light } else { 1.055 * light.pow(1.0 / 2.4) - 0.055 }
}
