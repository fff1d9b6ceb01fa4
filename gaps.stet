// The region's free space, kept in one list for each size class, much as in TLSF. Two gaps are
// never neighbors, since they're merged as soon as they touch.
//
// Every chunk starts with a 32-bit tag, which is its span with two flags in the low bits. A gap
// also has the links of its list, and ends with its span, so that the next chunk can find it:
//
//   | tag | next gap | previous gap | ... | span |

import ./chains { Chains }
import ./spans { Class, Offset, Span, class_count, class_of, first_sure_class, grain, nowhere }
import ./words { load, store, word }

part proofs/gaps

const is_gap: u32 = 1
const follows_gap: u32 = 2

const tag_size = 4
const next_field = 4
const previous_field = 8
const footer_size = 4

// The span of each chunk of one kind, by its offset.
pub type Chunks = SpecMap<Offset, Span>

pub type Gaps {
  heads: [u32; class_count],
  filled_classes: [u32; class_count / 32],  // A bit for each class that has a gap.
  filled_words: u32,                        // A bit for each word of filled_classes that isn't 0.
  pub readonly free_bytes: Span,

  pub readonly used: ProofOnly<Chunks>,
  pub readonly free: ProofOnly<Chunks>,
  lists: ProofOnly<Chains>,  // The gaps of each class.
}

// Makes the whole region one gap.
pub fn Gaps.new(edit region: [u8]) -> Gaps {
  require region.size <= spans.max_span, region.size >= grain, region.size % grain == 0
  claim result.is_valid(region)
  claim every at: Offset { not result.used.has(at) }
  claim result.free.get(0) == region.size and result.free.size() == 1

  var gaps = Gaps {
    heads: [u32(nowhere); class_count],
    filled_classes: [0; class_count / 32],
    filled_words: 0,
    free_bytes: region.size,
    used: proof_only(Chunks()),
    free: proof_only(Chunks()),
    lists: proof_only(Chains.new()),
  }

  gaps.add(edit region, 0, region.size)
  gaps
}

// Returns the offset of a new chunk, all of which but its tag is the caller's to write. Returns
// none if no gap is large enough.
pub fn Gaps.reserve(edit self, edit region: [u8], span: Span) -> Offset? {
  require span >= grain, span % grain == 0
  proved require @is_valid(region)
  claim @is_valid(region)
  claim if result is none { identical(self, old self) and region == old region }
  claim if result is none { (old self).has_no_gap_of(span) }
  claim if result is some(at) {
    not (old @used).has(at) and identical(@used, (old @used).with_entry(at, span))
  }

  claim if result is some(at) { @count_besides(at) == (old @free).size() - 1 }
  claim keeps_contents(old @used, old region, region)

  gap = try @find(region, span)
  @cut(edit region, gap, span)
  gap
}

// Reserves the first `span` bytes of a gap. The rest follows the chunk, so if that's then trimmed,
// the free space is in no more pieces than it was.
inline fn Gaps.cut(edit self, edit region: [u8], at: Offset, span: Span) {
  proved require @is_valid(region) and @free.has(at)
  proved require grain <= span <= @free[at] and span % grain == 0
  claim @is_valid(region) and @count_besides(at) == (old @free).size() - 1
  claim not (old @used).has(at) and identical(@used, (old @used).with_entry(at, span))
  claim keeps_contents(old @used, old region, region)

  proof chunk_facts(self, region, at)
  proof covered_without(@free, at)
  spec was = self
  spec before = region
  gap_span = span_at(region, at)
  @remove(edit region, at, gap_span)

  end = at + span
  if span < gap_span {
    proof covered_with(@free, end, gap_span - span)
    @add(edit region, end, gap_span - span)
  }

  spec cut = region
  if span == gap_span and end < region.size {
    prove word(region, end) == word(before, end)
    store(edit region, end, with_follows_gap(load(region, end), false))
  }

  store(edit region, at, span)
  proof links_stay(self, cut, region)
  @free_bytes -= span
  prove not @used.has(at)
  @used = proof_only(@used.with_entry(at, span))
  proof cutting_is_valid(was, before, self, region, at, span)
  prove @lists_agree(region)
}

// Turns a chunk that `reserve` returned into free space.
pub fn Gaps.release(edit self, edit region: [u8], at: Offset) {
  proved require @is_valid(region) and @used.has(at)
  claim @is_valid(region)
  claim identical(@used, (old @used).without(at))
  claim @free.size()
    == (old self).count_besides(at) + if word(old region, at) % 4 >= 2 { 0 } else { 1 }
  claim keeps_contents(@used, old region, region)

  spec was = self
  spec before = region
  proof chunk_facts(self, region, at)
  proof covered_without(@used, at)

  span = span_at(region, at)
  @free_bytes += span
  @used = proof_only(@used.without(at))

  var end = at + span
  if end < region.size {
    proof chunk_facts(was, before, end)
    if has_flag(region, end, is_gap) {
      span_after = span_at(region, end)
      proof covered_without(@free, end)
      @remove(edit region, end, span_after)
      end += span_after
    } else {
      store(edit region, end, with_follows_gap(load(region, end), true))
    }
  }

  prove @lists_agree(region)
  prove if was.used.get(end) is some(next_span) {
    word(region, end) == next_span + follows_gap and end % grain == 0
  }

  prove word(region, at) == word(before, at)
    and word(region, at - footer_size) == word(before, at - footer_size)
  if has_flag(region, at, follows_gap) {
    span_before = load(region, at - footer_size)
    start = at - span_before
    proof chunk_facts(was, before, start)
    @resize(edit region, start, span_before, end - start)
    proof merging_is_valid(was, before, self, region, at, start, end)
  } else {
    proof covered_with(@free, at, end - at)
    @add(edit region, at, end - at)
    proof merging_is_valid(was, before, self, region, at, at, end)
  }
}

// Returns where a chunk could have `span` bytes, which is where it is or else the start of a gap.
// Returns none if no stretch between the other chunks is large enough.
// The region is a List because a thorough test takes a slice for outside input, and damages it.
pub fn Gaps.find_room(self, region: List<u8>, at: Offset, span: Span) -> Offset? {
  proved require @is_valid(region) and @used.has(at) and span >= grain and span % grain == 0
  claim if result is some(to) {
    @has_room(region, at, to, span) and (to == at or @can_move(at, to))
  }

  claim if span <= @used[at] { result == at }
  claim if result is none {
    every start: Offset { not @has_room(region, at, start, span) }
  }

  proof room_is_clear(self, region, at)
  room = @room_at(region, at)
  if room >= span { return at }
  if has_flag(region, at, follows_gap) {
    span_before = load(region, at - footer_size)
    if span_before + room >= span { return at - span_before }
  }

  prove every start: Offset {
    if @has_room(region, at, start, span) { not @has_no_gap_of(span) }
  } by {
    other_room_is_a_gap(self, region, at, start, span)
  }

  @find_roomy(region, span)
}

// Moves a chunk and its contents to the start of a gap, which leaves it room to grow. The gap has
// to be large enough, unless it's the one just before the chunk.
pub fn Gaps.move(edit self, edit region: [u8], at: Offset, gap: Offset) {
  spec others = (old @used).without(at)

  proved require @is_valid(region) and @used.has(at) and @can_move(at, gap)
  claim @is_valid(region) and not (old @used).has(gap)
  claim is_with_chunk(@used, others, gap, (old @used)[at])
  claim keeps_contents(others, old region, region)
  claim words.were_copied(
    old region,
    region,
    at + tag_size,
    gap + tag_size,
    (old @used)[at] - tag_size,
  )

  proof chunk_facts(self, region, at)
  proof chunk_facts(self, region, gap)
  span = span_at(region, at)
  gap_span = span_at(region, gap)
  is_neighbor = gap + gap_span == at
  @cut(edit region, gap, gap_span)
  if is_neighbor { @join(edit region, gap, at) }
  spec taken = region

  // Nothing is released before the copy, since a gap's links and span would overwrite its contents.
  words.copy_within(edit region, at + tag_size, gap + tag_size, span - tag_size)
  proof chunk_was_written(self, taken, region, gap)
  if not is_neighbor { @release(edit region, at) }
  @trim(edit region, gap, span)
}

// Adds to a chunk the whole of the gap that follows it.
pub fn Gaps.extend(edit self, edit region: [u8], at: Offset) {
  proved require @is_valid(region) and @used.has(at) and @free.has(at + @used[at])
  claim @is_valid(region) and is_with_chunk(@used, old @used, at, (old self).end_of_room(at) - at)
  claim keeps_contents(old @used, old region, region)

  gap = at + span_at(region, at)
  proof chunk_facts(self, region, gap)
  @cut(edit region, gap, span_at(region, gap))
  @join(edit region, at, gap)
}

// Keeps the first `span` bytes of a chunk, and turns the rest into free space.
pub fn Gaps.trim(edit self, edit region: [u8], at: Offset, span: Span) {
  proved require @is_valid(region) and @used.has(at)
  proved require grain <= span <= @used[at] and span % grain == 0
  claim @is_valid(region) and is_with_chunk(@used, old @used, at, span)
  claim @count_besides(at) == (old self).count_besides(at)
  claim keeps_contents(@used, old region, region)

  proof chunk_facts(self, region, at)
  if span == span_at(region, at) { return }
  @split(edit region, at, span)
  @release(edit region, at + span)
}

// Makes one reserved chunk of two that are neighbors.
fn Gaps.join(edit self, edit region: [u8], first: Offset, second: Offset) {
  proved require @is_valid(region) and @used.get(first) == second - first and @used.has(second)
  claim @is_valid(region)
  claim is_with_chunk(
    @used,
    (old @used).without(second),
    first,
    second - first + (old @used)[second],
  )
  claim keeps_contents(old @used, old region, region)

  spec was = self
  spec before = region
  proof chunk_facts(self, region, first)
  proof chunk_facts(self, region, second)
  proof covered_without(@used, second)
  store(edit region, first, load(region, first) + span_at(region, second))
  @used = proof_only(@used.without(second).with_entry(first, @used[first] + @used[second]))
  proof joining_is_valid(was, before, self, region, first, second)
  prove @lists_agree(region)
}

// Makes two reserved chunks of one. The first has `span` bytes.
fn Gaps.split(edit self, edit region: [u8], at: Offset, span: Span) {
  proved require @is_valid(region) and @used.has(at)
  proved require grain <= span < @used[at] and span % grain == 0
  claim @is_valid(region) and not (old @used).has(at + span) and at + span < region.size
  claim is_with_chunk(@used, (old @used).with_entry(at, span), at + span, (old @used)[at] - span)
  claim word(region, at + span) % 4 == 0
  claim keeps_contents(@used, old region, region)

  spec was = self
  spec before = region
  proof chunk_facts(self, region, at)
  rest = span_at(region, at) - span
  proof covered_with(@used, at, span)
  store(edit region, at, load(region, at) - rest)
  store(edit region, at + span, rest)
  proof links_stay(self, before, region)
  @used = proof_only(@used.with_entry(at, span).with_entry(at + span, rest))
  proof splitting_is_valid(was, before, self, region, at, span)
  prove @lists_agree(region)
}

// How large a chunk could be without moving: its span, and that of any gap after it.
fn Gaps.room_at(self, region: [u8], at: Offset) -> Span {
  proved require @is_valid(region) and @used.has(at)
  claim result == @end_of_room(at) - at

  proof chunk_facts(self, region, at)
  span = span_at(region, at)
  end = at + span
  if end < region.size and has_flag(region, end, is_gap) {
    span + span_at(region, end)
  } else {
    span
  }
}

fn span_at(region: [u8], at: Offset) -> Span {
  proved require at + 4 <= region.size
  claim result == word(region, at) - word(region, at) % 4

  u32(load(region, at)) & ~(is_gap | follows_gap)
}

fn has_flag(region: [u8], at: Offset, flag: u32) -> Bool {
  proved require at + 4 <= region.size
  claim if flag == is_gap { result == (word(region, at) % 2 == 1) }
  claim if flag == follows_gap { result == (word(region, at) % 4 >= 2) }

  (u32(load(region, at)) & flag) != 0
}

fn with_follows_gap(tag: Span, is_set: Bool) -> Span {
  claim result == tag - tag % 4 + tag % 2 + if is_set { follows_gap } else { 0 }

  if is_set { u32(tag) | follows_gap } else { u32(tag) & ~follows_gap }
}

fn Gaps.find(self, region: [u8], span: Span) -> Offset? {
  require span >= grain
  proved require @is_valid(region) and span % grain == 0
  claim terminates
  claim if result is some(gap) {
    @free.has(gap) and @free[gap] >= span
  } else {
    @has_no_gap_of(span)
  }

  prove every room: Span {
    if room % grain == 0 {
      (if class_of(room) >= first_sure_class(span) { room >= span })
        and (if room >= span { class_of(room) >= class_of(span) })
    }
  } by {
    spans.classes_are_in_order(span, room)
  }

  prove first_sure_class(span) <= class_of(span) + 1

  if @first_filled_from(first_sure_class(span)) is some(class) { return Int(@heads[class]) }

  prove every other: Offset {
    if @free.get(other) is some(room) and room >= span {
      @lists.link(other).chain == class_of(span)
    }
  }

  // Only the span's own class is left. It's searched, so that nothing that fits is refused.
  var gap: Offset = @heads[class_of(span)]
  while gap != nowhere {
    invariant gap == nowhere or @lists.link(gap).chain == class_of(span)
    invariant every other: Offset {
      if @free.get(other) is some(room) and room >= span {
        gap != nowhere and @lists.link(other).age <= @lists.link(gap).age
      }
    }

    decreases if gap == nowhere { 0 } else { @lists.link(gap).age + 1 }

    prove @lists.links_well(gap) and word(region, gap + next_field) == @lists.link(gap).older
    if span_at(region, gap) >= span { return gap }
    gap = load(region, gap + next_field)
  }

  none
}

// Like `find`, but prefers a gap of twice the span, or else one of the largest. In the tightest
// gap, a chunk that grows in small steps might have to move at every one.
fn Gaps.find_roomy(self, region: [u8], span: Span) -> Offset? {
  proved require @is_valid(region) and span >= grain and span % grain == 0
  claim if result is some(gap) {
    @free.has(gap) and @free[gap] >= span
  } else {
    @has_no_gap_of(span)
  }

  doubled = min(2 * span, spans.max_span)
  for wanted in reverse first_sure_class(span)..=first_sure_class(doubled) {
    if @first_filled_from(wanted) is some(class) {
      proof head_is_large_enough(self, region, class, span)
      return Int(@heads[class])
    }
  }

  @find(region, span)
}

fn Gaps.first_filled_from(self, class: Int) -> Class? {
  proved require 0 <= class <= class_count and @marks_filled_classes()
  claim if result is some(found) { found >= class and @heads[found] != nowhere }
  claim if result is none {
    every later in class..class_count { @heads[later] == nowhere }
  }

  index = class / 32
  classes = (try @filled_classes.get(index)) >> (class % 32)
  if classes != 0 { return class + classes.trailing_zeros() }

  later_words = @filled_words >> (index + 1)
  if later_words == 0 { return none }
  later_word = index + 1 + later_words.trailing_zeros()
  later_word * 32 + @filled_classes[later_word].trailing_zeros()
}

fn Gaps.resize(edit self, edit region: [u8], gap: Offset, span: Span, new_span: Span) {
  proved require @lists_agree(region) and @free.get(gap) == span and fits(region, gap, new_span)
  claim @lists_agree(region) and is_marked(region, gap, new_span)
  claim every at: Offset {
    @free.get(at) == if at == gap { some(new_span) } else { (old @free).get(at) }
  }

  claim covered(@free) == covered(old @free) - span + new_span
  claim @free.size() == (old @free).size()
  claim every at: Int {
    if at != gap and at != gap + new_span - footer_size {
      is_kept_or_link(@free, old region, region, at)
    }
  }

  if class_of(new_span) == class_of(span) {
    mark_gap(edit region, gap, new_span)
    @free = proof_only(@free.with_entry(gap, new_span))
  } else {
    proof covered_without(@free, gap)
    @remove(edit region, gap, span)
    proof covered_with(@free, gap, new_span)
    @add(edit region, gap, new_span)
  }
}

fn mark_gap(edit region: [u8], gap: Offset, span: Span) {
  proved require fits(region, gap, span)
  claim is_marked(region, gap, span)
  claim every at: Int {
    if at % 4 == 0 and at != gap and at != gap + span - footer_size {
      word(region, at) == word(old region, at)
    }
  }

  store(edit region, gap, u32(span) | is_gap)
  store(edit region, gap + span - footer_size, span)
}

fn Gaps.add(edit self, edit region: [u8], gap: Offset, span: Span) {
  proved require @lists_agree(region) and not @free.has(gap) and fits(region, gap, span)
  claim @lists_agree(region) and is_marked(region, gap, span)
  claim identical(@free, (old @free).with_entry(gap, span))
  claim every at: Int {
    if at != gap and at != gap + span - footer_size {
      is_kept_or_link(@free, old region, region, at)
    }
  }

  class = class_of(span)
  next: Offset = @heads[class]
  mark_gap(edit region, gap, span)
  store(edit region, gap + next_field, next)
  store(edit region, gap + previous_field, nowhere)
  if next != nowhere { store(edit region, next + previous_field, gap) }

  @set_head(class, gap)
  proof chains.joining_is_valid(@lists, gap, class)
  @free = proof_only(@free.with_entry(gap, span))
  @lists = proof_only(@lists.with_newest(gap, class))
}

fn Gaps.remove(edit self, edit region: [u8], gap: Offset, span: Span) {
  proved require @lists_agree(region) and @free.get(gap) == span
  claim @lists_agree(region)
  claim identical(@free, (old @free).without(gap))
  claim every at: Int { is_kept_or_link(@free, old region, region, at) }

  next = load(region, gap + next_field)
  previous = load(region, gap + previous_field)
  if next != nowhere { store(edit region, next + previous_field, previous) }
  if previous != nowhere {
    store(edit region, previous + next_field, next)
  } else {
    @set_head(class_of(span), next)
  }

  proof chains.leaving_is_valid(@lists, gap)
  @free = proof_only(@free.without(gap))
  @lists = proof_only(@lists.without(gap))
}

fn Gaps.set_head(edit self, class: Class, gap: Offset) {
  proved require @marks_filled_classes()
  claim @marks_filled_classes()
  claim every other in 0..class_count {
    @heads[other] == if other == class { gap } else { Int((old @heads)[other]) }
  }

  @heads[class] = u32(gap)
  if gap != nowhere {
    @filled_classes[class / 32] |= u32(1) << (class % 32)
    @filled_words |= u32(1) << (class / 32)
  } else {
    @filled_classes[class / 32] &= ~(u32(1) << (class % 32))
    if @filled_classes[class / 32] == 0 { @filled_words &= ~(u32(1) << (class / 32)) }
  }
}
