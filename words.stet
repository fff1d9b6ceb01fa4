// Reads and writes the region's 32-bit words. Proofs see the region as these words, so that a
// write is known to change one of them and no other.

import ./spans { Span }

pub spec fn word(region: [u8], at: Int) -> Span {
  opaque

  if 0 <= at and at + 4 <= region.size { region.load_le32(at) } else { 0 }
}

pub inline fn load(region: [u8], at: Int) -> Span {
  proved require 0 <= at and at + 4 <= region.size
  claim result == word(region, at)

  region.load_le32(at)
}

pub inline fn store(edit region: [u8], at: Int, value: Span) {
  proved require 0 <= at and at + 4 <= region.size and at % 4 == 0
  claim word(region, at) == value
  claim every other: Int {
    if other % 4 == 0 and other != at { word(region, other) == word(old region, other) }
  }

  region.store_le32(at, u32(value))
}
