// How a block is laid out in the region:
//
//   | header | the caller's bytes | label | padding |

import ./spans { Offset, Span, grain, nowhere }
import ./tree { Tree }
import ./words { double_word, load, load_double, store, store_double, word }

pub const header_size = 48

// The header's 32-bit fields. A link is another block's offset, or `nowhere`. The first four bytes
// are the tag that gaps.stet keeps.
pub table Field | position: Int {
  parent        | 4
  total         | 8
  size          | 12
  newest_child  | 24
  older_sibling | 28
  newer_sibling | 32
  label_size    | 36
}

// The header's 64-bit fields.
pub const limit_position = 16
const serial_position = 40

// It's larger than any Size.
const no_limit = u64.max_value()

// A change to a block that may alter its span. Making one is called reshaping the block.
pub type Change = resize(Size) | rename(Str)

pub fn get(region: [u8], at: Offset, field: Field) -> Span {
  proved require has_header(region, at)
  claim result == field_at(region, at, field)

  load(region, at + field.position)
}

pub fn set(edit region: [u8], at: Offset, field: Field, value: Span) {
  proved require has_header(region, at)
  claim field_at(region, at, field) == value
  claim every other: Int {
    if other % 4 == 0 and other != at + field.position {
      word(region, other) == word(old region, other)
    }
  }

  store(edit region, at + field.position, value)
}

// Returns all that such a block would take, which may be more than any region has.
pub fn span_for(size: Size, label_size: Size) -> Int {
  claim result % grain == 0 and result >= header_size + size + label_size
  claim result == exact_span(size, label_size)

  (header_size + size + label_size).round_up(grain)
}

// Returns all that a block would take after a change.
pub fn span_after(region: [u8], at: Offset, change: Change) -> Int {
  proved require has_body(region, at)
  claim result == body_at(region, at).reshaped(change).span()

  match change {
    :resize(size) => span_for(size, get(region, at, :label_size))
    :rename(label) => span_for(get(region, at, :size), label.size)
  }
}

// Makes a chunk into a block that has no family yet. Its bytes are zeroed, since they may have
// been someone else's.
pub fn create(edit region: [u8], at: Offset, serial: u64, size: Span, label: Str) {
  spec end = at + header_size + size + label.size

  proved require has_header(region, at) and end <= region.size
  claim field_at(region, at, :parent) == nowhere and field_at(region, at, :newest_child) == nowhere
  claim field_at(region, at, :total) == exact_span(size, label.size)
    and limit_at(region, at) is none
  claim field_at(region, at, :size) == size and field_at(region, at, :label_size) == label.size
  claim body_at(region, at) == Body { serial, bytes: repeated_byte(0, size), label: label.bytes }
  claim every other: Int {
    if other % 4 == 0 and not at < other < end { word(region, other) == word(old region, other) }
  }

  set(edit region, at, :parent, nowhere)
  set(edit region, at, :total, span_for(size, label.size))
  set(edit region, at, :size, size)
  set(edit region, at, :newest_child, nowhere)
  set(edit region, at, :older_sibling, nowhere)
  set(edit region, at, :newer_sibling, nowhere)
  set(edit region, at, :label_size, label.size)
  set_limit(edit region, at, none)
  store_double(edit region, at + serial_position, serial)

  spec before = region
  label_start = at + header_size + size
  region[at + header_size..label_start].fill(0)
  region[label_start..label_start + label.size].copy_from(label)
  proof words.other_words_stay(before, region, at + header_size, label_start + label.size)
}

// Changes a block, in a chunk that has room for it both before and after.
pub inline fn reshape(edit region: [u8], at: Offset, change: Change) {
  spec body = body_at(old region, at).reshaped(change)
  spec end = at + header_size + body.bytes.size + body.label.size

  proved require has_body(region, at) and end <= region.size
  claim has_body(region, at) and body_at(region, at) == body and end_of(region, at) == end
  claim is_same_header(old region, at, region, at)
  claim every other: Int {
    if other % 4 == 0 and not at < other < end { word(region, other) == word(old region, other) }
  }

  match change {
    :resize(size) => resize(edit region, at, size)
    :rename(label) => rename(edit region, at, label)
  }
}

// New bytes are zeroed, since they may have been someone else's.
fn resize(edit region: [u8], at: Offset, size: Span) {
  spec body = body_at(old region, at)
  spec end = at + header_size + size + body.label.size

  proved require has_body(region, at) and end <= region.size
  claim body_at(region, at) == Body { ..body, bytes: resized(body.bytes, size) }
  claim end_of(region, at) == end
  claim every other: Int {
    if other % 4 == 0
        and other != at + Field.size.position
        and not at + header_size <= other < end {
      word(region, other) == word(old region, other)
    }
  }

  label_start = at + header_size + get(region, at, :size)
  new_label_start = at + header_size + size
  label_size = get(region, at, :label_size)
  set(edit region, at, :size, size)

  spec before = region
  region.copy_items(label_start, new_label_start, label_size)
  if new_label_start > label_start { region[label_start..new_label_start].fill(0) }
  proof words.other_words_stay(before, region, at + header_size, end)
}

fn rename(edit region: [u8], at: Offset, label: Str) {
  spec body = body_at(old region, at)
  spec end = at + header_size + body.bytes.size + label.size

  proved require has_body(region, at) and end <= region.size
  claim body_at(region, at) == Body { ..body, label: label.bytes }
  claim end_of(region, at) == end
  claim every other: Int {
    if other % 4 == 0
        and other != at + Field.label_size.position
        and not at + header_size <= other < end {
      word(region, other) == word(old region, other)
    }
  }

  label_start = at + header_size + get(region, at, :size)
  set(edit region, at, :label_size, label.size)

  spec before = region
  region[label_start..label_start + label.size].copy_from(label)
  proof words.other_words_stay(before, region, at + header_size, end)
}

pub fn serial_of(region: [u8], at: Offset) -> u64 {
  require at + header_size <= region.size
  proved require has_header(region, at)
  claim result == body_at(region, at).serial

  load_double(region, at + serial_position)
}

pub fn set_serial(edit region: [u8], at: Offset, serial: u64) {
  proved require has_body(region, at)
  claim body_at(region, at) == Body { ..body_at(old region, at), serial }
  claim every other: Int {
    if other % 4 == 0 and other != at + serial_position and other != at + serial_position + 4 {
      word(region, other) == word(old region, other)
    }
  }

  store_double(edit region, at + serial_position, serial)
}

pub fn span_of(region: [u8], at: Offset) -> Span {
  spec body = body_at(region, at)

  proved require has_body(region, at)
  claim result == exact_span(body.bytes.size, body.label.size)

  span_for(get(region, at, :size), get(region, at, :label_size))
}

pub fn bytes_of(region: [u8], at: Offset) -> [u8] {
  proved require has_body(region, at)
  claim result == body_at(region, at).bytes

  start = at + header_size
  region[start..start + get(region, at, :size)]
}

pub fn label_of(region: [u8], at: Offset) -> Str {
  proved require has_body(region, at)
  claim result.bytes == body_at(region, at).label
  claim never panics

  start = at + header_size + get(region, at, :size)
  region[start..start + get(region, at, :label_size)].utf8() else panic("a label comes from a Str")
}

pub fn limit_of(region: [u8], at: Offset) -> Size? {
  proved require has_header(region, at)
  claim result == limit_at(region, at)

  Size.of(load_double(region, at + limit_position))
}

pub fn set_limit(edit region: [u8], at: Offset, limit: Size?) {
  proved require has_header(region, at)
  claim limit_at(region, at) == limit
  claim every other: Int {
    if other % 4 == 0 and other != at + limit_position and other != at + limit_position + 4 {
      word(region, other) == word(old region, other)
    }
  }

  store_double(
    edit region,
    at + limit_position,
    if limit is some(bytes) { u64(bytes) } else { no_limit },
  )
}

// The claims above are written in terms of these definitions.

pub spec fn has_header(region: [u8], at: Int) -> Bool {
  at % grain == 0 and at + header_size <= region.size <= spans.max_span
}

pub spec fn field_at(region: [u8], at: Int, field: Field) -> Span {
  word(region, at + field.position)
}

pub spec fn limit_at(region: [u8], at: Int) -> Size? {
  limit = double_word(region, at + limit_position)
  if limit <= 1 << 56 { limit } else { none }
}

pub spec fn exact_span(size: Int, label_size: Int) -> Int {
  (header_size + size + label_size + grain - 1) / grain * grain
}

// Where the block's label ends.
pub spec fn end_of(region: [u8], at: Int) -> Int {
  at + header_size + field_at(region, at, :size) + field_at(region, at, :label_size)
}

// The parts of a block that the heap only changes by reshaping it.
pub spec data Body { serial: u64, bytes: [u8], label: [u8] }

pub spec fn Body.span(self) -> Int { exact_span(@bytes.size, @label.size) }

pub spec fn Body.reshaped(self, change: Change) -> Body {
  match change {
    :resize(size) => Body { ..self, bytes: resized(@bytes, size) }
    :rename(label) => Body { ..self, label: label.bytes }
  }
}

pub spec fn body_at(region: [u8], at: Offset) -> Body {
  opaque

  serial = u64(double_word(region, at + serial_position))
  label_start = at + header_size + field_at(region, at, :size)
  end = end_of(region, at)
  if end > region.size { return Body { serial, bytes: [], label: [] } }
  Body { serial, bytes: region[at + header_size..label_start], label: region[label_start..end] }
}

pub spec fn has_body(region: [u8], at: Offset) -> Bool {
  has_header(region, at)
    and end_of(region, at) <= region.size
    and is_utf8(body_at(region, at).label)
}

pub spec fn resized(bytes: [u8], size: Size) -> [u8] {
  if size <= bytes.size { bytes[..size] } else { bytes + repeated_byte(0, size - bytes.size) }
}

pub proof fn body_stays(before: [u8], after: [u8], at: Offset) {
  require has_body(before, at), after.size == before.size, before.size % 4 == 0
  require field_at(after, at, :size) == field_at(before, at, :size)
  require every other: Int {
    if other % 4 == 0 and at + Field.label_size.position <= other < end_of(before, at) {
      word(after, other) == word(before, other)
    }
  }

  claim body_at(after, at) == body_at(before, at) and end_of(after, at) == end_of(before, at)

  label_start = at + header_size + field_at(before, at, :size)
  words.bytes_stay(before, after, label_start, end_of(before, at))
}

pub proof fn body_moves(before: [u8], after: [u8], from: Offset, to: Offset, span: Span) {
  require has_body(before, from), end_of(before, from) <= from + span <= before.size
  require after.size == before.size, to % grain == 0, span % grain == 0, to + span <= after.size
  require words.were_copied(before, after, from + 4, to + 4, span - 4)

  claim body_at(after, to) == body_at(before, from)
    and end_of(after, to) - to == end_of(before, from) - from
  claim is_same_header(before, from, after, to)

  size = field_at(before, from, :size)
  words.bytes_were_copied(
    before,
    after,
    from + 4,
    to + 4,
    span - 4,
    header_size - 4,
    header_size - 4 + size,
  )
  words.bytes_were_copied(
    before,
    after,
    from + 4,
    to + 4,
    span - 4,
    header_size - 4 + size,
    end_of(before, from) - from - 4,
  )
}

// The two headers have the same links, total and limit.
pub spec fn is_same_header(before: [u8], from: Offset, after: [u8], to: Offset) -> Bool {
  field_at(after, to, :parent) == field_at(before, from, :parent)
    and field_at(after, to, :newest_child) == field_at(before, from, :newest_child)
    and field_at(after, to, :older_sibling) == field_at(before, from, :older_sibling)
    and field_at(after, to, :newer_sibling) == field_at(before, from, :newer_sibling)
    and field_at(after, to, :total) == field_at(before, from, :total)
    and limit_at(after, to) == limit_at(before, from)
}

// Each of the tree's blocks has a header, and no two headers overlap.
pub spec fn are_apart(tree: Tree, size: Int) -> Bool {
  size <= spans.max_span
    and (every at: Offset {
      if tree.has(at) { at % grain == 0 and at + header_size <= size }
    })
    and every first: Offset {
      every second: Offset {
        if tree.has(first) and tree.has(second) and first < second { first + header_size <= second }
      }
    }
}

// Each header names the parent that the tree does.
pub spec fn shows_parents(region: [u8], tree: Tree) -> Bool {
  tree.is_valid() and are_apart(tree, region.size) and every at: Offset {
    if tree.has(at) { field_at(region, at, :parent) == tree.parent(at) }
  }
}

pub proof fn only_bytes_change(before: [u8], after: [u8], at: Offset) {
  spec start = at + header_size
  spec end = start + field_at(before, at, :size)

  require has_body(before, at), words.differ_within(before, after, start, end)

  claim body_at(after, at) == Body { ..body_at(before, at), bytes: after[start..end] }
  claim end_of(after, at) == end_of(before, at)
}
