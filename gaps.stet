// The region's free space, kept in lists by size class, much as in TLSF. Two gaps are never
// neighbors, since they're merged as soon as they touch.
//
// Every chunk starts with a 32-bit tag, which is its span with two flags in the low bits. A gap
// also has the links of its list, and ends with its span, so that the next chunk can find it:
//
//   | tag | next gap | previous gap | ... | span |
//
// A chunk that moves in order to grow is given *headroom*: a gap after it, to grow into. That's as
// free as any other gap, but has lists of its own, so that it's taken last.

import ./chains { Chains }
import ./spans { Class, Offset, Span, class_count, class_of, first_sure_class, grain, nowhere }
import ./words { load, store, word }

part proofs/gaps

const is_gap: u32 = 1
const follows_gap: u32 = 2
const is_headroom: u32 = 2  // No gap follows another, so a gap can use the same bit for this.

const tag_size = 4
const next_field = 4
const previous_field = 8
const footer_size = 4

// The span of each chunk of one kind, by its offset.
pub type Chunks = SpecMap<Offset, Span>

// The ordinary gaps' lists go from the smallest class up, and then headroom's from the largest
// down. So one search finds the tightest ordinary gap, or else the most headroom, which a chunk is
// least likely to need all of.
const list_count = 2 * class_count

type ListId = Int where 0 <= it < list_count

fn headroom_list(class: Class) -> ListId { list_count - 1 - class }
fn class_of_list(list: ListId) -> Class { min(list, list_count - 1 - list) }

fn list_for(span: Span, as_headroom: Bool) -> ListId {
  if as_headroom { headroom_list(class_of(span)) } else { class_of(span) }
}

// Where a chunk can have `span` bytes.
pub data Place {
  gap: Offset,  // The start of the gap that `at` is in, or `nowhere` if the chunk stays put.
  at: Offset,
  span: Span,
  passed: Int = 0,  // How many gaps the search for this one passed over, as too small.
  has_headroom: Bool = false,
}

pub type Gaps {
  heads: [u32; list_count],
  filled_lists: [u32; list_count / 32],  // A bit for each list that has a gap.
  filled_words: u64,                     // A bit for each word of filled_lists that isn't 0.
  pub readonly free_bytes: Span,

  pub readonly used: ProofOnly<Chunks>,
  pub readonly free: ProofOnly<Chunks>,
  lists: ProofOnly<Chains>,  // The gaps of each list.
}

// Makes the whole region one gap.
pub fn Gaps.new(edit region: [u8]) -> Gaps {
  require region.size <= spans.max_span, region.size >= grain, region.size % grain == 0
  claim result.is_valid(region)
  claim every at: Offset { not result.used.has(at) }
  claim result.free.get(0) == region.size and result.free.size() == 1

  var gaps = Gaps {
    heads: [u32(nowhere); list_count],
    filled_lists: [0; list_count / 32],
    filled_words: 0,
    free_bytes: region.size,
    used: proof_only(Chunks()),
    free: proof_only(Chunks()),
    lists: proof_only(Chains.new()),
  }

  gaps.add(edit region, 0, region.size, as_headroom: false)
  gaps
}

// Returns the offset of a new chunk, all of which but its tag is the caller's to write. Returns
// none if no gap is large enough.
pub fn Gaps.reserve(edit self, edit region: [u8], span: Span) -> Offset? {
  require span >= grain, span % grain == 0
  proved require @is_valid(region)
  claim @is_valid(region)
  claim if result is none { identical(self, old self) and region == old region }
  claim if result is none { (old self).has_no_gap_of(span) }
  claim if result is some(at) {
    not (old @used).has(at) and identical(@used, (old @used).with_entry(at, span))
  }

  claim if result is some(at) { @count_besides(at) == (old @free).size() - 1 }
  claim keeps_contents(old @used, old region, region)

  place = try @find(region, span)
  if place.passed > 0 { @bring_forward(edit region, place) }
  @cut(edit region, place.gap, span)
  place.gap
}

// Reserves the first `span` bytes of a gap. The rest follows the chunk, so if that's then trimmed,
// the free space is in no more pieces than it was.
inline fn Gaps.cut(
  edit self,
  edit region: [u8],
  at: Offset,
  span: Span,
  rest_is_headroom: Bool = false,
) {
  proved require @is_valid(region) and @free.has(at)
  proved require grain <= span <= @free[at] and span % grain == 0
  claim @is_valid(region) and @count_besides(at) == (old @free).size() - 1
  claim not (old @used).has(at) and identical(@used, (old @used).with_entry(at, span))
  claim if span < (old @free)[at] { @free.get(at + span) == (old @free)[at] - span }
  claim keeps_contents(old @used, old region, region)

  proof chunk_facts(self, region, at)
  proof covered_without(@free, at)
  proof covered_with(@free.without(at), at + span, @free[at] - span)
  spec was = self
  spec before = region
  gap_span = span_at(region, at)
  end = at + span
  if span < gap_span {
    @shift(edit region, at, gap_span, end, gap_span - span, rest_is_headroom)
  } else {
    @remove(edit region, at, gap_span)
  }

  spec cut = region
  prove every place: Int {
    at <= place <= at + gap_span or is_kept_or_link(was.free, before, region, place)
  }

  prove word(region, at + gap_span) == word(before, at + gap_span)
  prove if was.used.get(at + gap_span) is some(next_span) {
    word(region, at + gap_span) == next_span + follows_gap and next_span % grain == 0
  }

  if span == gap_span and end < region.size {
    store(edit region, end, with_follows_gap(load(region, end), false))
  }

  store(edit region, at, span)
  proof links_stay(self, cut, region)
  @free_bytes -= span
  @used = proof_only(@used.with_entry(at, span))
  proof cutting_is_valid(was, before, self, region, at, span)
}

// Turns a chunk that `reserve` returned into free space. If there's a gap before it, that grows,
// and stays the kind that it was.
pub fn Gaps.release(edit self, edit region: [u8], at: Offset, as_headroom: Bool = false) {
  proved require @is_valid(region) and @used.has(at)
  claim @is_valid(region)
  claim identical(@used, (old @used).without(at))
  claim @free.size()
    == (old self).count_besides(at) + if word(old region, at) % 4 >= 2 { 0 } else { 1 }
  claim keeps_contents(@used, old region, region)

  spec was = self
  spec before = region
  proof chunk_facts(self, region, at)
  proof covered_without(@used, at)

  span = span_at(region, at)
  @free_bytes += span
  @used = proof_only(@used.without(at))

  var end = at + span
  if end < region.size {
    proof chunk_facts(was, before, end)
    if has_flag(region, end, is_gap) {
      span_after = span_at(region, end)
      proof covered_without(@free, end)
      if not has_flag(region, at, follows_gap) {
        proof covered_with(@free.without(end), at, span + span_after)
        @shift(edit region, end, span_after, at, span + span_after, as_headroom)
        proof merging_is_valid(was, before, self, region, at, at, end + span_after)
        return
      }

      @remove(edit region, end, span_after)
      end += span_after
    } else {
      store(edit region, end, with_follows_gap(load(region, end), true))
    }
  }

  prove @lists_agree(region)
  prove if was.used.get(end) is some(next_span) {
    word(region, end) == next_span + follows_gap and end % grain == 0
  }

  prove word(region, at) == word(before, at)
    and word(region, at - footer_size) == word(before, at - footer_size)
  if has_flag(region, at, follows_gap) {
    span_before = load(region, at - footer_size)
    start = at - span_before
    proof chunk_facts(was, before, start)
    @resize(edit region, start, span_before, end - start)

    // Without these steps, the proof needs a much longer search.
    prove if was.used.get(end) is some(next_span) { word(region, end) == next_span + follows_gap }
    prove every place: Int {
      start <= place <= end or is_kept_or_link(was.free, before, region, place)
    }

    proof merging_is_valid(was, before, self, region, at, start, end)
  } else {
    proof covered_with(@free, at, end - at)
    @add(edit region, at, end - at, as_headroom)
    proof merging_is_valid(was, before, self, region, at, at, end)
  }
}

// Returns where a chunk could have `span` bytes, which is where it is or else in a gap. Returns
// none if no stretch between the other chunks is large enough.
// The region is a List because a thorough test takes a slice for outside input, and damages it.
pub inline fn Gaps.find_room(
  self,
  region: List<u8>,
  at: Offset,
  span: Span,
  may_grow_again: Bool = true,
) -> Place? {
  proved require @is_valid(region) and @used.has(at) and span >= grain and span % grain == 0
  claim if result is some(to) {
    @has_room(region, at, to.at, span) and (to.at == at or @can_move(at, to.gap, to.at))
  }

  claim if span <= @used[at] { result?.at == at }
  claim if result is none {
    every start: Offset { not @has_room(region, at, start, span) }
  }

  proof room_is_clear(self, region, at)
  room = @room_at(region, at)
  if room >= span { return Place { gap: nowhere, at, span } }

  has_headroom = may_grow_again and is_small_step(span_at(region, at), span)
  roomy = @find_roomy(region, span)
  if has_flag(region, at, follows_gap) {
    before = at - load(region, at - footer_size)
    stretch = at + room - before
    if stretch >= if roomy is some(gap) { span_at(region, gap) } else { span } {
      proof if roomy is some(gap) { chunk_facts(self, region, gap) }
      proof chunk_facts(self, region, before)
      prove span <= stretch and @has_room(region, at, before, stretch)
      to = offset_in(region, before, stretch, span, has_headroom)
      return Place { gap: before, at: to, span, has_headroom }
    }
  }

  prove every start: Offset {
    if roomy is none and @has_room(region, at, start, span) { not @has_no_gap_of(span) }
  } by {
    other_room_is_a_gap(self, region, at, start, span)
  }

  found = if roomy is some(gap) { Place { gap, at: gap, span } } else { try @find(region, span) }
  proof chunk_facts(self, region, found.gap)
  prove @has_room(region, at, found.gap, @free[found.gap])
  to = offset_in(region, found.gap, span_at(region, found.gap), span, has_headroom)
  Place { ..found, at: to, has_headroom }
}

// Places a growing chunk in the `stretch` bytes from a gap's start. One that's to have headroom
// goes toward their end, so that new chunks can have their start without getting in its way. If the
// gap is another chunk's headroom, the two share what's left over.
fn offset_in(region: [u8], gap: Offset, stretch: Span, span: Span, has_headroom: Bool) -> Offset {
  proved require gap + 4 <= region.size and span <= stretch and gap + stretch <= spans.max_span
  proved require span % grain == 0 and stretch % grain == 0
  claim gap <= result <= gap + stretch - span and (result - gap) % grain == 0

  is_shared = has_flag(region, gap, is_headroom)
  if not has_headroom and not is_shared { return gap }

  // It gets more than `find_roomy` asks for, so that if it shrinks, the next one can use the gap.
  left_over = stretch - span
  headroom = min(2 * span, if is_shared { left_over / (2 * grain) * grain } else { left_over })
  gap + left_over - headroom
}

// Only a chunk that changes by such steps has headroom. A larger step costs as much as a move.
pub fn is_small_step(span: Span, new_span: Span) -> Bool {
  new_span < 2 * span and span < 2 * new_span
}

// Moves a chunk and its contents to a place that `find_room` returned.
pub fn Gaps.move(edit self, edit region: [u8], at: Offset, to: Place) {
  spec others = (old @used).without(at)

  proved require @is_valid(region) and @used.has(at) and @can_move(at, to.gap, to.at)
  claim @is_valid(region) and not (old @used).has(to.at)
  claim is_with_chunk(@used, others, to.at, (old @used)[at])
  claim keeps_contents(others, old region, region)
  claim words.were_copied(
    old region,
    region,
    at + tag_size,
    to.at + tag_size,
    (old @used)[at] - tag_size,
  )

  if to.passed > 0 { @bring_forward(edit region, to) }
  was_headroom = has_flag(region, to.gap, is_headroom)

  // The part of the gap that's before the place is reserved meanwhile.
  if to.at > to.gap { @cut(edit region, to.gap, to.at - to.gap) }
  proof chunk_facts(self, region, at)
  @move_to_gap(edit region, at, to.at, to.has_headroom)
  if to.at > to.gap { @release(edit region, to.gap, was_headroom) }
}

// Moves a chunk to the start of a gap. That has to be large enough, unless it's the one just
// before the chunk.
fn Gaps.move_to_gap(edit self, edit region: [u8], at: Offset, gap: Offset, has_headroom: Bool) {
  spec others = (old @used).without(at)

  proved require @is_valid(region) and @used.has(at) and @can_move(at, gap, gap)
  claim @is_valid(region) and not (old @used).has(gap)
  claim is_with_chunk(@used, others, gap, (old @used)[at])
  claim keeps_contents(others, old region, region)
  claim words.were_copied(
    old region,
    region,
    at + tag_size,
    gap + tag_size,
    (old @used)[at] - tag_size,
  )

  proof chunk_facts(self, region, at)
  proof chunk_facts(self, region, gap)
  span = span_at(region, at)
  gap_span = span_at(region, gap)
  is_neighbor = gap + gap_span == at
  @cut(edit region, gap, gap_span)
  if is_neighbor { @join(edit region, gap, at) }
  spec taken = region

  // Nothing is released before the copy, since a gap's links and span would overwrite its contents.
  words.copy_within(edit region, at + tag_size, gap + tag_size, span - tag_size)
  proof chunk_was_written(self, taken, region, gap)
  if not is_neighbor { @release(edit region, at) }
  @trim(edit region, gap, span, as_headroom: has_headroom)
}

// Grows a chunk to `span` bytes, from the gap that follows it.
pub fn Gaps.extend(edit self, edit region: [u8], at: Offset, span: Span, keeps_headroom: Bool) {
  proved require @is_valid(region) and @used.has(at)
  proved require @used[at] < span <= @end_of_room(at) - at and span % grain == 0
  claim @is_valid(region) and is_with_chunk(@used, old @used, at, span)
  claim keeps_contents(old @used, old region, region)

  proof chunk_facts(self, region, at)
  gap = at + span_at(region, at)
  @cut(edit region, gap, at + span - gap, keeps_headroom)
  @join(edit region, at, gap)
}

// Keeps the first `span` bytes of a chunk, and turns the rest into free space.
pub inline fn Gaps.trim(
  edit self,
  edit region: [u8],
  at: Offset,
  span: Span,
  as_headroom: Bool = false,
) {
  proved require @is_valid(region) and @used.has(at)
  proved require grain <= span <= @used[at] and span % grain == 0
  claim @is_valid(region) and is_with_chunk(@used, old @used, at, span)
  claim @count_besides(at) == (old self).count_besides(at)
  claim keeps_contents(@used, old region, region)

  proof chunk_facts(self, region, at)
  if span == span_at(region, at) { return }
  @split(edit region, at, span)
  @release(edit region, at + span, as_headroom)
}

// Makes one reserved chunk of two that are neighbors.
fn Gaps.join(edit self, edit region: [u8], first: Offset, second: Offset) {
  proved require @is_valid(region) and @used.get(first) == second - first and @used.has(second)
  claim @is_valid(region)
  claim is_with_chunk(
    @used,
    (old @used).without(second),
    first,
    second - first + (old @used)[second],
  )
  claim keeps_contents(old @used, old region, region)

  spec was = self
  spec before = region
  proof chunk_facts(self, region, first)
  proof chunk_facts(self, region, second)
  proof covered_without(@used, second)
  store(edit region, first, load(region, first) + span_at(region, second))
  @used = proof_only(@used.without(second).with_entry(first, @used[first] + @used[second]))
  proof joining_is_valid(was, before, self, region, first, second)
  prove @lists_agree(region)
}

// Makes two reserved chunks of one. The first has `span` bytes.
inline fn Gaps.split(edit self, edit region: [u8], at: Offset, span: Span) {
  proved require @is_valid(region) and @used.has(at)
  proved require grain <= span < @used[at] and span % grain == 0
  claim @is_valid(region) and not (old @used).has(at + span) and at + span < region.size
  claim is_with_chunk(@used, (old @used).with_entry(at, span), at + span, (old @used)[at] - span)
  claim word(region, at + span) % 4 == 0
  claim keeps_contents(@used, old region, region)

  spec was = self
  spec before = region
  proof chunk_facts(self, region, at)
  rest = span_at(region, at) - span
  proof covered_with(@used, at, span)
  store(edit region, at, load(region, at) - rest)
  store(edit region, at + span, rest)
  proof links_stay(self, before, region)
  @used = proof_only(@used.with_entry(at, span).with_entry(at + span, rest))
  proof splitting_is_valid(was, before, self, region, at, span)
  prove @lists_agree(region)
}

// Whether the gap after a chunk, if there is one, is kept for it.
pub fn Gaps.has_headroom(self, region: [u8], at: Offset) -> Bool {
  proved require @is_valid(region) and @used.has(at)

  proof chunk_facts(self, region, at)
  end = at + span_at(region, at)
  end < region.size and has_flag(region, end, is_gap) and has_flag(region, end, is_headroom)
}

// How large a chunk could be without moving: its span, and that of any gap after it.
fn Gaps.room_at(self, region: [u8], at: Offset) -> Span {
  proved require @is_valid(region) and @used.has(at)
  claim result == @end_of_room(at) - at

  proof chunk_facts(self, region, at)
  span = span_at(region, at)
  end = at + span
  if end < region.size and has_flag(region, end, is_gap) {
    span + span_at(region, end)
  } else {
    span
  }
}

fn span_at(region: [u8], at: Offset) -> Span {
  proved require at + 4 <= region.size
  claim result == word(region, at) - word(region, at) % 4

  u32(load(region, at)) & ~(is_gap | follows_gap)
}

fn has_flag(region: [u8], at: Offset, flag: u32) -> Bool {
  proved require at + 4 <= region.size
  claim if flag == is_gap { result == (word(region, at) % 2 == 1) }
  claim if flag == follows_gap { result == (word(region, at) % 4 >= 2) }

  (u32(load(region, at)) & flag) != 0
}

fn with_follows_gap(tag: Span, is_set: Bool) -> Span {
  claim result == tag - tag % 4 + tag % 2 + if is_set { follows_gap } else { 0 }

  if is_set { u32(tag) | follows_gap } else { u32(tag) & ~follows_gap }
}

inline fn Gaps.find(self, region: [u8], span: Span) -> Place? {
  proved require @is_valid(region) and span >= grain and span % grain == 0
  claim terminates
  claim if result is some(place) {
    @free.has(place.gap) and @free[place.gap] >= span
  } else {
    @has_no_gap_of(span)
  }

  prove every room: Span {
    if room % grain == 0 {
      (if class_of(room) >= first_sure_class(span) { room >= span })
        and (if room >= span { class_of(room) >= class_of(span) })
    }
  } by {
    spans.classes_are_in_order(span, room)
  }

  prove first_sure_class(span) <= class_of(span) + 1

  if @first_filled_from(first_sure_class(span)) is some(list) {
    return Place { gap: @heads[list], at: @heads[list], span }
  }

  // Only the span's own class is left. It's searched, so that nothing that fits is refused.
  @search(region, span)
}

// Searches a span's class. Its two lists take turns, or one that had nothing to offer would be
// searched to its end for each gap that's found in the other.
fn Gaps.search(self, region: [u8], span: Span) -> Place? {
  spec class = class_of(span)

  proved require @is_valid(region)
  claim terminates
  claim if result is some(place) {
    @free.has(place.gap) and @free[place.gap] >= span
  } else {
    @is_searched_to(class, nowhere, span) and @is_searched_to(headroom_list(class), nowhere, span)
  }

  var ordinary: Offset = @heads[class_of(span)]
  var headroom: Offset = @heads[headroom_list(class_of(span))]
  spec var unseen = SpecSet<Offset>.of(range_list(0, 1 << 32))
  for passed in 0..1 << 32 {
    invariant @is_searched_to(class, ordinary, span)
    invariant @is_searched_to(headroom_list(class), headroom, span)

    // Each pass comes to a gap that hasn't been seen, so the lists end before the count does.
    invariant @has_rest_in(unseen, class, ordinary)
    invariant @has_rest_in(unseen, headroom_list(class), headroom)
    invariant passed + unseen.size() <= 1 << 32

    if ordinary == nowhere and headroom == nowhere { break }
    spec unseen = unseen.without(if ordinary != nowhere { ordinary } else { headroom })
    proof search_goes_on(self, region, class, ordinary, span)
    if ordinary != nowhere {
      if span_at(region, ordinary) >= span {
        return Place { gap: ordinary, at: ordinary, span, passed }
      }

      ordinary = load(region, ordinary + next_field)
    }

    proof search_goes_on(self, region, headroom_list(class), headroom, span)
    if headroom != nowhere {
      if span_at(region, headroom) >= span {
        return Place { gap: headroom, at: headroom, span, passed }
      }

      headroom = load(region, headroom + next_field)
    }
  }

  none
}

// Looks as far beyond a place's gap as its search had come, and moves each gap that would also do
// to the front of the list. If there are many, as many searches end at once. If there are few, the
// next long search goes half as far again. Either way, a run of them costs little for each gap.
fn Gaps.bring_forward(edit self, edit region: [u8], place: Place) {
  proved require @is_valid(region) and @free.has(place.gap)
  claim @is_valid(region) and @has_gaps_of(old self)
  claim keeps_contents(@used, old region, region)

  var next: Offset = @next_in_list(region, place.gap)
  for _ in 0..place.passed {
    if next == nowhere { return }
    gap = next
    next = @next_in_list(region, gap)
    if span_at(region, gap) >= place.span { @put_first(edit region, gap) }
  }
}

fn Gaps.next_in_list(self, region: [u8], gap: Offset) -> Offset {
  proved require @is_valid(region) and @free.has(gap)
  claim result == nowhere or @free.has(result)

  prove @lists.links_well(gap)
  load(region, gap + next_field)
}

// Moves a gap to the front of its list.
fn Gaps.put_first(edit self, edit region: [u8], gap: Offset) {
  proved require @is_valid(region) and @free.has(gap)
  claim @is_valid(region) and @has_gaps_of(old self)
  claim keeps_contents(@used, old region, region)

  spec was = self
  spec before = region
  proof chunk_facts(self, region, gap)
  span = span_at(region, gap)
  as_headroom = has_flag(region, gap, is_headroom)
  proof covered_without(@free, gap)
  @remove(edit region, gap, span)
  proof covered_with(@free, gap, span)
  @add(edit region, gap, span, as_headroom)
  proof relisting_is_valid(was, before, self, region, gap)
}

// Returns a gap of twice the span, or else one of the largest that are sure to fit it. In the
// tightest gap, a chunk that grows in small steps might have to move at every one.
fn Gaps.find_roomy(self, region: [u8], span: Span) -> Offset? {
  proved require @is_valid(region) and span >= grain and span % grain == 0
  claim if result is some(gap) { @free.has(gap) and @free[gap] >= span }

  doubled = min(2 * span, spans.max_span)
  for wanted in reverse first_sure_class(span)..=first_sure_class(doubled) {
    if @first_filled_from(wanted) is some(list) {
      proof head_is_large_enough(self, region, list, span)
      return Int(@heads[list])
    }
  }

  none
}

// Returns the first list that has a gap, of those for this class or a larger one.
inline fn Gaps.first_filled_from(self, class: Int) -> ListId? {
  proved require 0 <= class <= class_count and @marks_filled_lists()
  claim if result is some(found) { class_of_list(found) >= class and @heads[found] != nowhere }
  claim if result is none {
    every list in class..list_count - class { @heads[list] == nowhere }
  }

  index = class / 32
  lists = @filled_lists[index] >> (class % 32)
  list = if lists != 0 {
    class + lists.trailing_zeros()
  } else {
    later_words = @filled_words >> (index + 1)
    if later_words == 0 { return none }
    later_word = index + 1 + later_words.trailing_zeros()
    later_word * 32 + @filled_lists[later_word].trailing_zeros()
  }

  if list < list_count - class { list } else { none }
}

// Leaves the gap first in its list, since it may now fit what searches have passed it over for.
fn Gaps.resize(edit self, edit region: [u8], gap: Offset, span: Span, new_span: Span) {
  proved require @lists_agree(region) and @free.get(gap) == span and fits(region, gap, new_span)
  claim @lists_agree(region) and is_marked(region, gap, new_span)
  claim every at: Offset {
    @free.get(at) == if at == gap { some(new_span) } else { (old @free).get(at) }
  }

  claim covered(@free) == covered(old @free) - span + new_span
  claim @free.size() == (old @free).size()
  claim every at: Int {
    if at != gap and at != gap + new_span - footer_size {
      is_kept_or_link(@free, old region, region, at)
    }
  }

  as_headroom = has_flag(region, gap, is_headroom)
  if class_of(new_span) == class_of(span) and load(region, gap + previous_field) == nowhere {
    mark_gap(edit region, gap, new_span, as_headroom)
    @free = proof_only(@free.with_entry(gap, new_span))
  } else {
    proof covered_without(@free, gap)
    @remove(edit region, gap, span)
    proof covered_with(@free, gap, new_span)
    @add(edit region, gap, new_span, as_headroom)
  }
}

// Replaces a gap with one that starts elsewhere. A large gap usually stays first in the same list,
// and then no bit has to change.
inline fn Gaps.shift(
  edit self,
  edit region: [u8],
  gap: Offset,
  span: Span,
  new_gap: Offset,
  new_span: Span,
  as_headroom: Bool,
) {
  proved require @lists_agree(region) and @free.get(gap) == span
  proved require not @free.has(new_gap) and fits(region, new_gap, new_span)
  claim @lists_agree(region) and is_marked(region, new_gap, new_span)
  claim identical(@free, (old @free).without(gap).with_entry(new_gap, new_span))
  claim every at: Int {
    if at != new_gap and at != new_gap + new_span - footer_size {
      is_kept_or_link(@free, old region, region, at)
    }
  }

  list = list_for(new_span, as_headroom)
  if @heads[list] != gap {
    @remove(edit region, gap, span)
    @add(edit region, new_gap, new_span, as_headroom)
    return
  }

  spec was = self
  spec before = region
  prove @lists.starts_well(list) and @lists.links_well(gap) and @lists.link(gap).newer == nowhere
  next = load(region, gap + next_field)
  prove next == @lists.link(gap).older and (next == nowhere or @free.has(next))
  write_first(edit region, new_gap, new_span, as_headroom, next)
  @heads[list] = u32(new_gap)
  @free = proof_only(@free.without(gap).with_entry(new_gap, new_span))
  @lists = proof_only(@lists.without(gap).with_newest(new_gap, list))
  proof shifting_is_valid(was, before, self, region, list, new_gap, new_span)
}

// Writes a gap that's first in its list, and comes before `next`.
inline fn write_first(edit region: [u8], gap: Offset, span: Span, as_headroom: Bool, next: Offset) {
  proved require fits(region, gap, span) and (next == nowhere or fits(region, next, grain))
  proved require next != gap
  claim is_marked(region, gap, span) and is_written_first(old region, region, gap, span, next)

  mark_gap(edit region, gap, span, as_headroom)
  store(edit region, gap + next_field, next)
  store(edit region, gap + previous_field, nowhere)
  if next != nowhere { store(edit region, next + previous_field, gap) }
}

fn mark_gap(edit region: [u8], gap: Offset, span: Span, as_headroom: Bool) {
  proved require fits(region, gap, span)
  claim is_marked(region, gap, span)
  claim every at: Int {
    if at % 4 == 0 and at != gap and at != gap + span - footer_size {
      word(region, at) == word(old region, at)
    }
  }

  store(edit region, gap, span + is_gap + if as_headroom { is_headroom } else { 0 })
  store(edit region, gap + span - footer_size, span)
}

fn Gaps.add(edit self, edit region: [u8], gap: Offset, span: Span, as_headroom: Bool) {
  proved require @lists_agree(region) and not @free.has(gap) and fits(region, gap, span)
  claim @lists_agree(region) and is_marked(region, gap, span)
  claim identical(@free, (old @free).with_entry(gap, span))
  claim every at: Int {
    if at != gap and at != gap + span - footer_size {
      is_kept_or_link(@free, old region, region, at)
    }
  }

  list = list_for(span, as_headroom)
  write_first(edit region, gap, span, as_headroom, next: @heads[list])
  @set_head(list, gap)
  proof chains.joining_is_valid(@lists, gap, list)
  @free = proof_only(@free.with_entry(gap, span))
  @lists = proof_only(@lists.with_newest(gap, list))
}

fn Gaps.remove(edit self, edit region: [u8], gap: Offset, span: Span) {
  proved require @lists_agree(region) and @free.get(gap) == span
  claim @lists_agree(region)
  claim identical(@free, (old @free).without(gap))
  claim every at: Int { is_kept_or_link(@free, old region, region, at) }

  next = load(region, gap + next_field)
  previous = load(region, gap + previous_field)
  if next != nowhere { store(edit region, next + previous_field, previous) }
  if previous != nowhere {
    store(edit region, previous + next_field, next)
  } else {
    class = class_of(span)
    @set_head(if @heads[class] == gap { class } else { headroom_list(class) }, next)
  }

  proof chains.leaving_is_valid(@lists, gap)
  @free = proof_only(@free.without(gap))
  @lists = proof_only(@lists.without(gap))
}

fn Gaps.set_head(edit self, list: ListId, gap: Offset) {
  proved require @marks_filled_lists()
  claim @marks_filled_lists()
  claim every other in 0..list_count {
    @heads[other] == if other == list { gap } else { Int((old @heads)[other]) }
  }

  @heads[list] = u32(gap)
  if gap != nowhere {
    @filled_lists[list / 32] |= u32(1) << (list % 32)
    @filled_words |= u64(1) << (list / 32)
  } else {
    @filled_lists[list / 32] &= ~(u32(1) << (list % 32))
    if @filled_lists[list / 32] == 0 { @filled_words &= ~(u64(1) << (list / 32)) }
  }
}
