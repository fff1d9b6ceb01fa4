// How a block is laid out in the region:
//
//   | header | the caller's bytes | label | padding |

import ./spans { Offset, Span, grain, nowhere }

pub const header_size = 48

// The header's 32-bit fields. A link is another block's offset, or `nowhere`. The first four bytes
// are the tag that gaps.stet keeps.
pub table Field | position: Int {
  parent        | 4
  total         | 8
  size          | 12
  newest_child  | 24
  older_sibling | 28
  newer_sibling | 32
  label_size    | 36
}

// The header's 64-bit fields.
const limit_position = 16
const serial_position = 40

// It's larger than any Size.
const no_limit = u64.max_value()

pub inline fn get(region: [u8], at: Offset, field: Field) -> Span {
  region.load_le32(at + field.position)
}

pub inline fn set(edit region: [u8], at: Offset, field: Field, value: Span) {
  region.store_le32(at + field.position, u32(value))
}

// Returns the span of such a block, or none if no region could hold it.
pub fn span_for(size: Size, label_size: Size) -> Span? {
  claim if result is some(span) {
    span % grain == 0 and span >= header_size + size + label_size
  }

  Span.of((header_size + size + label_size).round_up(grain))
}

// Makes a chunk into a block that has no family yet. Its bytes are zeroed, since they may have
// been someone else's.
pub fn create(edit region: [u8], at: Offset, serial: u64, size: Span, label: Str) {
  set(edit region, at, :parent, nowhere)
  set(edit region, at, :total, size)
  set(edit region, at, :size, size)
  set(edit region, at, :newest_child, nowhere)
  set(edit region, at, :older_sibling, nowhere)
  set(edit region, at, :newer_sibling, nowhere)
  set(edit region, at, :label_size, label.size)
  set_limit(edit region, at, none)
  region.store_le64(at + serial_position, serial)

  label_start = at + header_size + size
  region[at + header_size..label_start].fill(0)
  region[label_start..label_start + label.size].copy_from(label)
}

pub fn serial_of(region: [u8], at: Offset) -> u64 {
  require at + header_size <= region.size

  region.load_le64(at + serial_position)
}

pub fn bytes_of(region: [u8], at: Offset) -> edit [u8] {
  start = at + header_size
  region[start..start + get(region, at, :size)]
}

pub fn label_of(region: [u8], at: Offset) -> Str {
  start = at + header_size + get(region, at, :size)
  region[start..start + get(region, at, :label_size)].utf8() else panic("a label comes from a Str")
}

pub fn limit_of(region: [u8], at: Offset) -> Size? {
  Size.of(region.load_le64(at + limit_position))
}

pub fn set_limit(edit region: [u8], at: Offset, limit: Size?) {
  claim limit_of(region, at) == limit

  region.store_le64(at + limit_position, if limit is some(bytes) { u64(bytes) } else { no_limit })
}
