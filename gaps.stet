// The region's free space. This file cuts chunks from gaps and merges them back, and gap_lists.stet
// keeps the gaps where a search can find them. Two gaps are never neighbors, since they're merged
// as soon as they touch.
//
// Every chunk starts with a 32-bit tag, which is its span with two flags in the low bits. A gap
// also has the links of its list, and ends with its span, so that the next chunk can find it:
//
//   | tag | next gap | previous gap | ... | span |
//
// A gap may be *headroom*, which the chunk before it is expected to grow into. That's as free as
// any other gap, but is taken last. placement.stet decides which gaps are headroom.

import ./chains { Chains }
import ./spans { Class, Offset, Span, class_count, class_of, first_sure_class, grain, nowhere }
import ./words { load, store, word }

part gap_lists, proofs/gaps

const is_gap: u32 = 1
const follows_gap: u32 = 2
const is_headroom: u32 = 2  // No gap follows another, so a gap can use the same bit for this.

const tag_size = 4
const next_field = 4
const previous_field = 8
const footer_size = 4

// The span of each chunk of one kind, by its offset.
pub type Chunks = SpecMap<Offset, Span>

// A gap's kind only decides how soon it's taken.
pub type GapKind = ordinary | headroom

// Where a chunk is to move: to `at`, in the gap that was picked for it.
pub data Destination { fit: Fit, at: Offset, kind_after: GapKind }

pub type Gaps {
  heads: [u32; list_count],
  filled_lists: [u32; list_count / 32],  // A bit for each list that has a gap.
  filled_words: u64,                     // A bit for each word of filled_lists that isn't 0.
  pub readonly free_bytes: Span,

  pub readonly used: ProofOnly<Chunks>,
  pub readonly free: ProofOnly<Chunks>,
  lists: ProofOnly<Chains>,  // The gaps of each list.
}

// Makes the whole region one gap.
pub fn Gaps.new(edit region: [u8]) -> Gaps {
  require region.size <= spans.max_span, region.size >= grain, region.size % grain == 0
  claim result.is_valid(region)
  claim every at: Offset { not result.used.has(at) }
  claim result.free.get(0) == region.size and result.free.size() == 1

  var gaps = Gaps {
    heads: [u32(nowhere); list_count],
    filled_lists: [0; list_count / 32],
    filled_words: 0,
    free_bytes: region.size,
    used: proof_only(Chunks()),
    free: proof_only(Chunks()),
    lists: proof_only(Chains.new()),
  }

  gaps.add(edit region, 0, region.size, :ordinary)
  gaps
}

// Returns the offset of a new chunk, all of which but its tag is the caller's to write. Returns
// none if no gap is large enough.
pub fn Gaps.reserve(edit self, edit region: [u8], span: Span) -> Offset? {
  require span >= grain, span % grain == 0
  proved require @is_valid(region)
  claim @is_valid(region)
  claim if result is none { identical(self, old self) and region == old region }
  claim if result is none { (old self).has_no_gap_of(span) }
  claim if result is some(at) {
    not (old @used).has(at) and identical(@used, (old @used).with_entry(at, span))
  }

  claim if result is some(at) { @count_besides(at) == (old @free).size() - 1 }
  claim keeps_contents(old @used, old region, region)

  fit = try @find_tight_gap(region, span)
  if fit.passed > 0 { @bring_forward(edit region, fit) }
  @cut(edit region, fit.gap, span)
  fit.gap
}

// Reserves the first `span` bytes of a gap. The rest follows the chunk, so if that's then trimmed,
// the free space is in no more pieces than it was.
inline fn Gaps.cut(
  edit self,
  edit region: [u8],
  at: Offset,
  span: Span,
  kind_after: GapKind = :ordinary,
) {
  proved require @is_valid(region) and @free.has(at)
  proved require grain <= span <= @free[at] and span % grain == 0
  claim @is_valid(region) and @count_besides(at) == (old @free).size() - 1
  claim not (old @used).has(at) and identical(@used, (old @used).with_entry(at, span))
  claim if span < (old @free)[at] { @free.get(at + span) == (old @free)[at] - span }
  claim keeps_contents(old @used, old region, region)

  proof chunk_facts(self, region, at)
  proof covered_without(@free, at)
  proof covered_with(@free.without(at), at + span, @free[at] - span)
  spec was = self
  spec before = region
  gap_span = span_at(region, at)
  end = at + span
  if span < gap_span {
    @shift(edit region, at, gap_span, end, gap_span - span, kind_after)
  } else {
    @remove(edit region, at, gap_span)
  }

  spec cut = region
  prove every place: Int {
    at <= place <= at + gap_span or is_kept_or_link(was.free, before, region, place)
  }

  prove word(region, at + gap_span) == word(before, at + gap_span)
  prove if was.used.get(at + gap_span) is some(next_span) {
    word(region, at + gap_span) == next_span + follows_gap and next_span % grain == 0
  }

  if span == gap_span and end < region.size {
    store(edit region, end, with_follows_gap(load(region, end), false))
  }

  store(edit region, at, span)
  proof links_stay(self, cut, region)
  @free_bytes -= span
  @used = proof_only(@used.with_entry(at, span))
  proof cutting_is_valid(was, before, self, region, at, span)
}

// Turns a chunk that `reserve` returned into a gap of this kind. But if there's a gap before it,
// that grows, and stays the kind that it was.
pub fn Gaps.release(edit self, edit region: [u8], at: Offset, kind: GapKind = :ordinary) {
  proved require @is_valid(region) and @used.has(at)
  claim @is_valid(region)
  claim identical(@used, (old @used).without(at))
  claim @free.size()
    == (old self).count_besides(at) + if has_gap_before(old region, at) { 0 } else { 1 }
  claim keeps_contents(@used, old region, region)

  spec was = self
  spec before = region
  proof chunk_facts(self, region, at)
  proof covered_without(@used, at)

  span = span_at(region, at)
  @free_bytes += span
  @used = proof_only(@used.without(at))

  var end = at + span
  if end < region.size {
    proof chunk_facts(was, before, end)
    if has_flag(region, end, is_gap) {
      span_after = span_at(region, end)
      proof covered_without(@free, end)
      if not has_flag(region, at, follows_gap) {
        proof covered_with(@free.without(end), at, span + span_after)
        @shift(edit region, end, span_after, at, span + span_after, kind)
        proof merging_is_valid(was, before, self, region, at, at, end + span_after)
        return
      }

      @remove(edit region, end, span_after)
      end += span_after
    } else {
      store(edit region, end, with_follows_gap(load(region, end), true))
    }
  }

  prove @lists_agree(region)
  prove if was.used.get(end) is some(next_span) {
    word(region, end) == next_span + follows_gap and end % grain == 0
  }

  prove word(region, at) == word(before, at)
    and word(region, at - footer_size) == word(before, at - footer_size)
  if has_flag(region, at, follows_gap) {
    span_before = load(region, at - footer_size)
    start = at - span_before
    proof chunk_facts(was, before, start)
    @lengthen(edit region, start, span_before, end - start)

    // Without these steps, the proof needs a much longer search.
    prove if was.used.get(end) is some(next_span) { word(region, end) == next_span + follows_gap }
    prove every place: Int {
      start <= place <= end or is_kept_or_link(was.free, before, region, place)
    }

    proof merging_is_valid(was, before, self, region, at, start, end)
  } else {
    proof covered_with(@free, at, end - at)
    @add(edit region, at, end - at, kind)
    proof merging_is_valid(was, before, self, region, at, at, end)
  }
}

// Moves a chunk and its contents. What the destination leaves before it keeps its kind.
pub fn Gaps.move(edit self, edit region: [u8], at: Offset, to: Destination) {
  spec others = (old @used).without(at)

  proved require @is_valid(region) and @used.has(at) and @can_move(at, to.fit.gap, to.at)
  claim @is_valid(region) and not (old @used).has(to.at)
  claim is_with_chunk(@used, others, to.at, (old @used)[at])
  claim keeps_contents(others, old region, region)
  claim words.were_copied(
    old region,
    region,
    at + tag_size,
    to.at + tag_size,
    (old @used)[at] - tag_size,
  )

  gap = to.fit.gap
  if to.fit.passed > 0 { @bring_forward(edit region, to.fit) }
  kind_before = kind_of(region, gap)

  // The part of the gap that's before the destination is reserved meanwhile.
  if to.at > gap { @cut(edit region, gap, to.at - gap) }
  proof chunk_facts(self, region, at)
  @move_to_gap(edit region, at, to.at, to.kind_after)
  if to.at > gap { @release(edit region, gap, kind_before) }
}

// Moves a chunk to the start of a gap. That has to be large enough, unless it's the one just
// before the chunk.
fn Gaps.move_to_gap(edit self, edit region: [u8], at: Offset, gap: Offset, kind_after: GapKind) {
  spec others = (old @used).without(at)

  proved require @is_valid(region) and @used.has(at) and @can_move(at, gap, gap)
  claim @is_valid(region) and not (old @used).has(gap)
  claim is_with_chunk(@used, others, gap, (old @used)[at])
  claim keeps_contents(others, old region, region)
  claim words.were_copied(
    old region,
    region,
    at + tag_size,
    gap + tag_size,
    (old @used)[at] - tag_size,
  )

  proof chunk_facts(self, region, at)
  proof chunk_facts(self, region, gap)
  span = span_at(region, at)
  gap_span = span_at(region, gap)
  is_neighbor = gap + gap_span == at
  @cut(edit region, gap, gap_span)
  if is_neighbor { @join(edit region, gap, at) }
  spec taken = region

  // Nothing is released before the copy, since a gap's links and span would overwrite its contents.
  words.copy_within(edit region, at + tag_size, gap + tag_size, span - tag_size)
  proof chunk_was_written(self, taken, region, gap)
  if not is_neighbor { @release(edit region, at) }
  @trim(edit region, gap, span, kind_after)
}

// Grows a chunk to `span` bytes, from the gap that follows it.
pub inline fn Gaps.extend(
  edit self,
  edit region: [u8],
  at: Offset,
  span: Span,
  kind_after: GapKind,
) {
  proved require @is_valid(region) and @used.has(at)
  proved require @used[at] < span <= @end_of_room(at) - at and span % grain == 0
  claim @is_valid(region) and is_with_chunk(@used, old @used, at, span)
  claim keeps_contents(old @used, old region, region)

  proof chunk_facts(self, region, at)
  gap = at + span_at(region, at)
  @cut(edit region, gap, at + span - gap, kind_after)
  @join(edit region, at, gap)
}

// Keeps the first `span` bytes of a chunk, and turns the rest into free space.
pub inline fn Gaps.trim(
  edit self,
  edit region: [u8],
  at: Offset,
  span: Span,
  kind_after: GapKind = :ordinary,
) {
  proved require @is_valid(region) and @used.has(at)
  proved require grain <= span <= @used[at] and span % grain == 0
  claim @is_valid(region) and is_with_chunk(@used, old @used, at, span)
  claim @count_besides(at) == (old self).count_besides(at)
  claim keeps_contents(@used, old region, region)

  proof chunk_facts(self, region, at)
  if span == span_at(region, at) { return }
  @split(edit region, at, span)
  @release(edit region, at + span, kind_after)
}

// Makes one reserved chunk of two that are neighbors.
fn Gaps.join(edit self, edit region: [u8], first: Offset, second: Offset) {
  proved require @is_valid(region) and @used.get(first) == second - first and @used.has(second)
  claim @is_valid(region)
  claim is_with_chunk(
    @used,
    (old @used).without(second),
    first,
    second - first + (old @used)[second],
  )
  claim keeps_contents(old @used, old region, region)

  spec was = self
  spec before = region
  proof chunk_facts(self, region, first)
  proof chunk_facts(self, region, second)
  proof covered_without(@used, second)
  store(edit region, first, load(region, first) + span_at(region, second))
  @used = proof_only(@used.without(second).with_entry(first, @used[first] + @used[second]))
  proof joining_is_valid(was, before, self, region, first, second)
  prove @lists_agree(region)
}

// Makes two reserved chunks of one. The first has `span` bytes.
inline fn Gaps.split(edit self, edit region: [u8], at: Offset, span: Span) {
  proved require @is_valid(region) and @used.has(at)
  proved require grain <= span < @used[at] and span % grain == 0
  claim @is_valid(region) and not (old @used).has(at + span) and at + span < region.size
  claim is_with_chunk(@used, (old @used).with_entry(at, span), at + span, (old @used)[at] - span)
  claim word(region, at + span) % 4 == 0
  claim keeps_contents(@used, old region, region)

  spec was = self
  spec before = region
  proof chunk_facts(self, region, at)
  rest = span_at(region, at) - span
  proof covered_with(@used, at, span)
  store(edit region, at, load(region, at) - rest)
  store(edit region, at + span, rest)
  proof links_stay(self, before, region)
  @used = proof_only(@used.with_entry(at, span).with_entry(at + span, rest))
  proof splitting_is_valid(was, before, self, region, at, span)
  prove @lists_agree(region)
}

// Whether there's a gap after a chunk, and it's headroom.
pub fn Gaps.has_headroom(self, region: [u8], at: Offset) -> Bool {
  proved require @is_valid(region) and @used.has(at)

  proof chunk_facts(self, region, at)
  end = at + span_at(region, at)
  end < region.size and has_flag(region, end, is_gap) and kind_of(region, end) == :headroom
}

// How large a chunk could be without moving: its span, and that of any gap after it.
pub fn Gaps.room_at(self, region: [u8], at: Offset) -> Span {
  proved require @is_valid(region) and @used.has(at)
  claim result == @end_of_room(at) - at

  proof chunk_facts(self, region, at)
  span = span_at(region, at)
  end = at + span
  if end < region.size and has_flag(region, end, is_gap) {
    span + span_at(region, end)
  } else {
    span
  }
}

// Returns the gap that leads up to a chunk, if there is one.
pub fn Gaps.gap_before(self, region: [u8], at: Offset) -> Offset? {
  proved require @is_valid(region) and @used.has(at)
  claim (result else at) == start_of_room(region, at)
  claim if result is some(gap) { @free.get(gap) == at - gap }

  if has_flag(region, at, follows_gap) { at - load(region, at - footer_size) } else { none }
}

pub fn span_at(region: [u8], at: Offset) -> Span {
  proved require at + 4 <= region.size
  claim result == word(region, at) - word(region, at) % 4

  u32(load(region, at)) & ~(is_gap | follows_gap)
}

pub fn kind_of(region: [u8], gap: Offset) -> GapKind {
  proved require gap + 4 <= region.size

  if has_flag(region, gap, is_headroom) { :headroom } else { :ordinary }
}

fn has_flag(region: [u8], at: Offset, flag: u32) -> Bool {
  proved require at + 4 <= region.size
  claim if flag == is_gap { result == (word(region, at) % 2 == 1) }
  claim if flag == follows_gap { result == has_gap_before(region, at) }

  (u32(load(region, at)) & flag) != 0
}

fn with_follows_gap(tag: Span, is_set: Bool) -> Span {
  claim result == tag - tag % 4 + tag % 2 + if is_set { follows_gap } else { 0 }

  if is_set { u32(tag) | follows_gap } else { u32(tag) & ~follows_gap }
}

fn mark_gap(edit region: [u8], gap: Offset, span: Span, kind: GapKind) {
  proved require fits(region, gap, span)
  claim is_marked(region, gap, span)
  claim every at: Int {
    if at % 4 == 0 and at != gap and at != gap + span - footer_size {
      word(region, at) == word(old region, at)
    }
  }

  store(edit region, gap, span + is_gap + if kind == :headroom { is_headroom } else { 0 })
  store(edit region, gap + span - footer_size, span)
}
