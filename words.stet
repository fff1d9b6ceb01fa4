// Reads and writes the region's 32-bit words. Proofs see the region as these words, so that a
// write is known to change one of them and no other.

import ./spans { Span }

pub spec fn word(region: [u8], at: Int) -> Span {
  opaque

  if 0 <= at and at + 4 <= region.size { region.load_le32(at) } else { 0 }
}

pub fn load(region: [u8], at: Int) -> Span {
  proved require 0 <= at and at + 4 <= region.size
  claim result == word(region, at)

  region.load_le32(at)
}

pub fn store(edit region: [u8], at: Int, value: Span) {
  proved require 0 <= at and at + 4 <= region.size and at % 4 == 0
  claim word(region, at) == value
  claim every other: Int {
    if other % 4 == 0 and other != at { word(region, other) == word(old region, other) }
  }

  region.store_le32(at, u32(value))
}

pub spec fn double_word(region: [u8], at: Int) -> Int {
  word(region, at) + word(region, at + 4) * (1 << 32)
}

pub fn load_double(region: [u8], at: Int) -> u64 {
  proved require 0 <= at and at + 8 <= region.size
  claim result == double_word(region, at)

  region.load_le64(at)
}

pub fn store_double(edit region: [u8], at: Int, value: u64) {
  proved require 0 <= at and at + 8 <= region.size and at % 4 == 0
  claim double_word(region, at) == value
  claim every other: Int {
    if other % 4 == 0 and other != at and other != at + 4 {
      word(region, other) == word(old region, other)
    }
  }

  region.store_le64(at, value)
}

// Copies `count` bytes, to a place that may overlap them.
pub fn copy_within(edit region: [u8], from: Int, to: Int, count: Span) {
  proved require 0 <= from <= region.size - count and 0 <= to <= region.size - count
  claim were_copied(old region, region, from, to, count)
  claim every at: Int {
    if at + 4 <= to or to + count <= at { word(region, at) == word(old region, at) }
  }

  region.copy_items(from, to, count)
}

pub spec fn were_copied(before: [u8], after: [u8], from: Int, to: Int, count: Int) -> Bool {
  every at: Int {
    if at % 4 == 0 and to <= at <= to + count - 4 {
      word(after, at) == word(before, at - to + from)
    }
  }
}

// Only the bytes from `start` up to `end` differ.
pub spec fn differ_within(before: [u8], after: [u8], start: Int, end: Int) -> Bool {
  after.size == before.size
    and every at in 0..before.size { start <= at < end or after[at] == before[at] }
}

pub proof fn other_words_stay(before: [u8], after: [u8], start: Int, end: Int) {
  require differ_within(before, after, start, end)
  claim every at: Int {
    if at + 4 <= start or end <= at { word(after, at) == word(before, at) }
  }
}

pub proof fn bytes_stay(before: [u8], after: [u8], start: Int, end: Int) {
  require after.size == before.size,
    before.size % 4 == 0,
    0 <= start <= end <= before.size <= 1 << 32
  require every at: Int {
    if at % 4 == 0 and start - 4 < at < end { word(after, at) == word(before, at) }
  }

  claim after[start..end] == before[start..end]
}

// `start` and `end` are counted from the first byte that was copied.
pub proof fn bytes_were_copied(
  before: [u8],
  after: [u8],
  from: Span,
  to: Span,
  count: Span,
  start: Span,
  end: Span,
) {
  require from % 4 == 0, to % 4 == 0, count % 4 == 0, start <= end <= count
  require from + count <= before.size <= 1 << 32, to + count <= after.size <= 1 << 32
  require were_copied(before, after, from, to, count)

  claim after[to + start..to + end] == before[from + start..from + end]

  prove every index in 0..count { after[to + index] == before[from + index] }
}
