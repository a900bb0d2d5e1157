// Lets a model read at any position, so that it needs no bounds of its own.

pub spec fn byte_at(bytes: [u8], at: Int) -> u8 { bytes.get(at) else 0 }

// Some bytes in a row, where any that are out of range count as 0.
pub spec fn bytes_at(bytes: [u8], at: Int, count: Int) -> [u8] {
  opaque

  require count >= 0
  claim result.size == count
  claim every i in 0..count { result[i] == byte_at(bytes, at + i) }

  range_list(0, count).map(i => byte_at(bytes, at + i))
}
