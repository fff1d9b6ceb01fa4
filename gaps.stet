// The region's free space, kept in one list for each size class, much as in TLSF. Two gaps are
// never neighbors, since they're merged as soon as they touch.
//
// Every chunk starts with a 32-bit tag, which is its span with two flags in the low bits. A gap
// also has the links of its list, and ends with its span, so that the next chunk can find it:
//
//   | tag | next gap | previous gap | ... | span |

import ./spans { Class, Offset, Span, class_count, class_of, first_sure_class, grain, nowhere }

const is_gap: u32 = 1
const follows_gap: u32 = 2

const next_field = 4
const previous_field = 8
const footer_size = 4

pub type Gaps {
  heads: [u32; class_count],
  filled_classes: [u32; class_count / 32],  // A bit for each class that has a gap.
  filled_words: u32,                        // A bit for each word of filled_classes that isn't 0.
  pub readonly free_bytes: Span,
}

// Makes the whole region one gap.
pub fn Gaps.new(edit region: [u8]) -> Gaps {
  require region.size <= spans.max_span, region.size >= grain, region.size % grain == 0

  var gaps = Gaps {
    heads: [u32(nowhere); class_count],
    filled_classes: [0; class_count / 32],
    filled_words: 0,
    free_bytes: region.size,
  }

  gaps.add(edit region, 0, region.size)
  gaps
}

// Returns the offset of a new chunk, all of which but its tag is the caller's to write. Returns
// none if no gap is large enough.
pub fn Gaps.reserve(edit self, edit region: [u8], span: Span) -> Offset? {
  require span >= grain, span % grain == 0
  claim if result is none { identical(self, old self) and region == old region }

  gap = try @find(region, span)
  gap_span = span_at(region, gap)
  rest = gap_span - span

  // The chunk is cut from the gap's end, so that a large gap can usually stay in its list.
  if rest == 0 {
    @remove(edit region, gap, gap_span)
  } else {
    @resize(edit region, gap, gap_span, rest)
  }

  at = gap + rest
  region.store_le32(at, u32(span) | if rest == 0 { 0 } else { follows_gap })

  end = at + span
  if end < region.size { region.store_le32(end, region.load_le32(end) & ~follows_gap) }
  @free_bytes -= span
  at
}

// Turns a chunk that `reserve` returned into free space.
pub fn Gaps.release(edit self, edit region: [u8], at: Offset) {
  span = span_at(region, at)
  @free_bytes += span

  var end = at + span
  if end < region.size {
    if has_flag(region, end, is_gap) {
      span_after = span_at(region, end)
      @remove(edit region, end, span_after)
      end += span_after
    } else {
      region.store_le32(end, region.load_le32(end) | follows_gap)
    }
  }

  if has_flag(region, at, follows_gap) {
    span_before = Int(region.load_le32(at - footer_size))
    start = at - span_before
    @resize(edit region, start, span_before, end - start)
  } else {
    @add(edit region, at, end - at)
  }
}

fn span_at(region: [u8], at: Offset) -> Span { region.load_le32(at) & ~(is_gap | follows_gap) }
fn has_flag(region: [u8], at: Offset, flag: u32) -> Bool { (region.load_le32(at) & flag) != 0 }

fn Gaps.find(self, region: [u8], span: Span) -> Offset? {
  require span >= grain

  if @first_filled_from(first_sure_class(span)) is some(class) { return Int(@heads[class]) }

  // Only the span's own class is left. It's searched, so that nothing that fits is refused.
  var gap: Offset = @heads[class_of(span)]
  while gap != nowhere {
    if span_at(region, gap) >= span { return gap }
    gap = region.load_le32(gap + next_field)
  }

  none
}

fn Gaps.first_filled_from(self, class: Int) -> Class? {
  word = class / 32
  classes = (try @filled_classes.get(word)) >> (class % 32)
  if classes != 0 { return class + classes.trailing_zeros() }

  later_words = @filled_words >> (word + 1)
  if later_words == 0 { return none }
  later_word = word + 1 + later_words.trailing_zeros()
  later_word * 32 + @filled_classes[later_word].trailing_zeros()
}

fn Gaps.resize(edit self, edit region: [u8], gap: Offset, span: Span, new_span: Span) {
  if class_of(new_span) == class_of(span) {
    mark_gap(edit region, gap, new_span)
  } else {
    @remove(edit region, gap, span)
    @add(edit region, gap, new_span)
  }
}

fn mark_gap(edit region: [u8], gap: Offset, span: Span) {
  region.store_le32(gap, u32(span) | is_gap)
  region.store_le32(gap + span - footer_size, u32(span))
}

fn Gaps.add(edit self, edit region: [u8], gap: Offset, span: Span) {
  class = class_of(span)
  next: Offset = @heads[class]
  mark_gap(edit region, gap, span)
  region.store_le32(gap + next_field, u32(next))
  region.store_le32(gap + previous_field, u32(nowhere))
  if next != nowhere { region.store_le32(next + previous_field, u32(gap)) }

  @heads[class] = u32(gap)
  @filled_classes[class / 32] |= u32(1) << (class % 32)
  @filled_words |= u32(1) << (class / 32)
}

fn Gaps.remove(edit self, edit region: [u8], gap: Offset, span: Span) {
  next: Offset = region.load_le32(gap + next_field)
  previous: Offset = region.load_le32(gap + previous_field)
  if next != nowhere { region.store_le32(next + previous_field, u32(previous)) }
  if previous != nowhere {
    region.store_le32(previous + next_field, u32(next))
    return
  }

  class = class_of(span)
  @heads[class] = u32(next)
  if next == nowhere {
    @filled_classes[class / 32] &= ~(u32(1) << (class % 32))
    if @filled_classes[class / 32] == 0 { @filled_words &= ~(u32(1) << (class / 32)) }
  }
}
