// What's always true of a Gaps and its region, and why reserving and releasing keep it true.

part of gaps

pub spec fn Gaps.is_valid(self, region: [u8]) -> Bool {
  opaque

  @lists_agree(region)
    and is_tiled(@used, @free, region.size)
    and are_tagged(@used, @free, region)
    and @free_bytes == covered(@free)
    and covered(@used) + covered(@free) == region.size
}

pub spec fn covered(chunks: Chunks) -> Int { chunks.entry_list().sum(entry => entry.value) }

pub spec fn Gaps.has_no_gap_of(self, span: Int) -> Bool {
  every at: Offset {
    if @free.get(at) is some(room) { room < span }
  }
}

// Whether the region has `span` bytes from `start` that no chunk covers, but for the one at
// `chunk`.
pub spec fn Gaps.has_room(self, region: [u8], chunk: Offset, start: Int, span: Int) -> Bool {
  start + span <= region.size and every at: Offset {
    if @used.get(at) is some(taken) and at != chunk { start + span <= at or at + taken <= start }
  }
}

// Where a chunk ends, or the gap after it if there is one.
pub spec fn Gaps.end_of_room(self, chunk: Offset) -> Int {
  end = chunk + (@used.get(chunk) else 0)
  end + (@free.get(end) else 0)
}

// How many gaps there are, leaving out any that's just after this chunk.
pub spec fn Gaps.count_besides(self, chunk: Offset) -> Int {
  @free.size() - if @free.has(chunk + (@used.get(chunk) else 0)) { 1 } else { 0 }
}

// Whether a reserved chunk's tag has the `follows_gap` flag.
pub spec fn has_gap_before(region: [u8], chunk: Offset) -> Bool { word(region, chunk) % 4 >= 2 }

// Where a chunk starts, or the gap before it if there is one.
pub spec fn start_of_room(region: [u8], chunk: Offset) -> Int {
  if has_gap_before(region, chunk) { chunk - word(region, chunk - footer_size) } else { chunk }
}

// `to` is in the gap, and the rest of that is large enough or leads up to the chunk.
pub spec fn Gaps.can_move(self, chunk: Offset, gap: Offset, to: Offset) -> Bool {
  @free.get(gap) is some(room)
    and gap <= to < gap + room
    and to % grain == 0
    and (gap + room == chunk or gap + room - to >= (@used.get(chunk) else 0))
}

// `now` has a chunk of that span at `chunk`, and is otherwise the same as `was`.
pub spec fn is_with_chunk(now: Chunks, was: Chunks, chunk: Int, span: Int) -> Bool {
  now.get(chunk) == span and every at: Offset { at == chunk or now.get(at) == was.get(at) }
}

// Nothing but its tag has changed in any of these chunks.
pub spec fn keeps_contents(chunks: Chunks, before: [u8], after: [u8]) -> Bool {
  every start: Offset {
    every at: Int {
      if chunks.get(start) is some(span) and start < at < start + span and at % 4 == 0 {
        word(after, at) == word(before, at)
      }
    }
  }
}

spec fn fits(region: [u8], at: Int, span: Int) -> Bool {
  at % grain == 0
    and span % grain == 0
    and span >= grain
    and at + span <= region.size <= spans.max_span
}

spec fn span_of(used: Chunks, free: Chunks, at: Int) -> Int {
  used.get(at) else free.get(at) else 0
}

// The chunks cover the region and don't overlap, and no gap follows another.
spec fn is_tiled(used: Chunks, free: Chunks, size: Int) -> Bool {
  opaque

  size <= spans.max_span
    and (used.has(0) or free.has(0))
    and (every at: Offset {
      if used.has(at) or free.has(at) {
        span = span_of(used, free, at)
        not (used.has(at) and free.has(at))
          and at % grain == 0
          and span % grain == 0
          and span >= grain
          and at + span <= size
          and (at + span == size or used.has(at + span) or (used.has(at) and free.has(at + span)))
      }
    })
    and every first: Offset {
      every second: Offset {
        if first < second and (used.has(second) or free.has(second)) {
          first + span_of(used, free, first) <= second
        }
      }
    }
}

// A gap has its span at both ends.
spec fn is_marked(region: [u8], gap: Int, span: Int) -> Bool {
  is_gap_tag(word(region, gap), span) and word(region, gap + span - footer_size) == span
}

spec fn is_gap_tag(tag: Int, span: Int) -> Bool {
  tag == span + is_gap or tag == span + is_gap + is_headroom
}

// Each tag has its chunk's span, and says `follows_gap` exactly when the chunk does.
spec fn are_tagged(used: Chunks, free: Chunks, region: [u8]) -> Bool {
  opaque

  (every at: Offset {
    if free.get(at) is some(span) {
      is_marked(region, at, span)
        and if used.get(at + span) is some(next_span) {
          word(region, at + span) == next_span + follows_gap
        }
    }
  })
    and every at: Offset {
      if used.get(at) is some(span) {
        footer = word(region, at - footer_size)
        word(region, at) == span
          or (word(region, at) == span + follows_gap and free.get(at - footer) == footer)
      }
    }
}

// The heads, and the links in the gaps, are those of `lists`.
spec fn Gaps.lists_agree(self, region: [u8]) -> Bool {
  opaque

  @lists.is_valid()
    and @marks_filled_lists()
    and (every list in 0..list_count { @heads[list] == @lists.newest(list) })
    and every at: Offset {
      link = @lists.link(at)
      if @free.get(at) is some(span) {
        fits(region, at, span)
          and (link.chain == class_of(span) or link.chain == headroom_list(class_of(span)))
          and word(region, at + next_field) == link.older
          and word(region, at + previous_field) == link.newer
      } else {
        link.chain == nowhere
      }
    }
}

// The word at `at` is unchanged, unless it's one of a gap's links.
spec fn is_kept_or_link(free: Chunks, before: [u8], after: [u8], at: Int) -> Bool {
  at % 4 != 0
    or word(after, at) == word(before, at)
    or free.has(at - next_field)
    or free.has(at - previous_field)
}

spec fn has_bit(bits: u32, index: Int) -> Bool { 0 <= index < 32 and ((bits >> index) & 1) == 1 }

spec fn has_wide_bit(bits: u64, index: Int) -> Bool {
  0 <= index < 64 and ((bits >> index) & 1) == 1
}

spec fn Gaps.marks_filled_lists(self) -> Bool {
  opaque

  (every list in 0..list_count {
    has_bit(@filled_lists[list / 32], list % 32) == (@heads[list] != nowhere)
  })
    and every index in 0..64 {
      has_wide_bit(@filled_words, index) == (index < list_count / 32 and @filled_lists[index] != 0)
    }
}

proof fn covered_with(chunks: Chunks, at: Offset, span: Span) {
  claim covered(chunks.with_entry(at, span)) == covered(chunks) + span - (chunks.get(at) else 0)
}

pub proof fn covered_without(chunks: Chunks, at: Offset) {
  claim covered(chunks.without(at)) == covered(chunks) - (chunks.get(at) else 0)
  claim covered(chunks) >= (chunks.get(at) else 0)
}

// What `reserve` does: it cuts `span` bytes from the start of a gap.
spec fn is_cut(was: Gaps, before: [u8], now: Gaps, after: [u8], gap: Offset, span: Span) -> Bool {
  room = was.free.get(gap) else 0
  rest = room - span
  end = gap + room
  span >= grain
    and span % grain == 0
    and rest >= 0
    and after.size == before.size
    and is_with_chunk(now.used, was.used, gap, span)
    and (every at: Offset {
      if at != gap and at != gap + span { now.free.get(at) == was.free.get(at) }
    })
    and not now.free.has(gap)
    and (if rest == 0 {
      not now.free.has(end)
    } else {
      now.free.get(gap + span) == rest and is_marked(after, gap + span, rest)
    })
    and word(after, gap) == span
    and (if was.used.get(end) is some(next_span) {
      word(after, end) == next_span + if rest == 0 { 0 } else { follows_gap }
    })
    and every at: Int {
      gap <= at <= end or is_kept_or_link(was.free, before, after, at)
    }
}

proof fn cutting_is_valid(
  was: Gaps,
  before: [u8],
  now: Gaps,
  after: [u8],
  gap: Offset,
  span: Span,
) {
  require is_tiled(was.used, was.free, before.size), are_tagged(was.used, was.free, before)
  require is_cut(was, before, now, after, gap, span)
  claim is_tiled(now.used, now.free, after.size)
  claim are_tagged(now.used, now.free, after)
  claim keeps_contents(was.used, before, after)
}

// What `release` does: it makes one gap of a chunk and the gaps on either side of it.
spec fn is_merged(
  was: Gaps,
  before: [u8],
  now: Gaps,
  after: [u8],
  chunk: Offset,
  start: Offset,
  end: Offset,
) -> Bool {
  next = chunk + (was.used.get(chunk) else 0)
  was.used.has(chunk)
    and after.size == before.size
    and (if has_gap_before(before, chunk) {
      start == chunk - word(before, chunk - footer_size)
    } else {
      start == chunk
    })
    and end == next + (was.free.get(next) else 0)
    and (every at: Offset {
      now.used.get(at) == if at == chunk { none } else { was.used.get(at) }
    })
    and (every at: Offset {
      if at != start and at != next { now.free.get(at) == was.free.get(at) }
    })
    and now.free.get(start) == end - start
    and not now.free.has(next)
    and is_marked(after, start, end - start)
    and (if was.used.get(end) is some(next_span) { word(after, end) == next_span + follows_gap })
    and every at: Int {
      start <= at <= end or is_kept_or_link(was.free, before, after, at)
    }
}

proof fn merging_is_valid(
  was: Gaps,
  before: [u8],
  now: Gaps,
  after: [u8],
  chunk: Offset,
  start: Offset,
  end: Offset,
) {
  require is_tiled(was.used, was.free, before.size), are_tagged(was.used, was.free, before)
  require is_merged(was, before, now, after, chunk, start, end)
  claim is_tiled(now.used, now.free, after.size)
  claim are_tagged(now.used, now.free, after)
  claim keeps_contents(now.used, before, after)
}

proof fn joining_is_valid(
  was: Gaps,
  before: [u8],
  now: Gaps,
  after: [u8],
  first: Offset,
  second: Offset,
) {
  require is_tiled(was.used, was.free, before.size), are_tagged(was.used, was.free, before)
  require was.used.get(first) == second - first, was.used.has(second), after.size == before.size
  require is_with_chunk(
    now.used,
    was.used.without(second),
    first,
    second - first + was.used[second],
  )
  require word(after, first) == word(before, first) + was.used[second]
  require every at: Int {
    at % 4 != 0 or at == first or word(after, at) == word(before, at)
  }

  claim is_tiled(now.used, was.free, after.size)
  claim are_tagged(now.used, was.free, after)
  claim keeps_contents(was.used, before, after)
}

proof fn splitting_is_valid(
  was: Gaps,
  before: [u8],
  now: Gaps,
  after: [u8],
  chunk: Offset,
  span: Span,
) {
  spec rest = (was.used.get(chunk) else 0) - span

  require is_tiled(was.used, was.free, before.size), are_tagged(was.used, was.free, before)
  require span >= grain, span % grain == 0, rest > 0, after.size == before.size
  require is_with_chunk(now.used, was.used.with_entry(chunk, span), chunk + span, rest)
  require word(after, chunk) == word(before, chunk) - rest, word(after, chunk + span) == rest
  require every at: Int {
    at % 4 != 0 or at == chunk or at == chunk + span or word(after, at) == word(before, at)
  }

  claim is_tiled(now.used, was.free, after.size)
  claim are_tagged(now.used, was.free, after)
  claim keeps_contents(now.used, before, after)
}

// The gap is linked ahead of `next`, and nothing else has changed but its tag and footer.
spec fn is_written_first(before: [u8], after: [u8], gap: Offset, span: Span, next: Offset) -> Bool {
  word(after, gap + next_field) == next
    and word(after, gap + previous_field) == nowhere
    and (next == nowhere or word(after, next + previous_field) == gap)
    and every at: Int {
      at % 4 != 0
        or word(after, at) == word(before, at)
        or gap <= at <= gap + previous_field
        or at == gap + span - footer_size
        or (next != nowhere and at == next + previous_field)
    }
}

// A new gap has taken the place of a list's first.
proof fn shifting_is_valid(
  was: Gaps,
  before: [u8],
  now: Gaps,
  after: [u8],
  list: ListId,
  gap: Offset,
  span: Span,
) {
  spec first = was.lists.newest(list)

  require was.lists_agree(before), was.free.has(first), not was.free.has(gap)
  require after.size == before.size, fits(before, gap, span)
  require list == class_of(span) or list == headroom_list(class_of(span))
  require is_written_first(before, after, gap, span, was.lists.link(first).older)
  require now.filled_lists == was.filled_lists, now.filled_words == was.filled_words
  require every other in 0..list_count {
    now.heads[other] == if other == list { gap } else { Int(was.heads[other]) }
  }

  require identical(now.free, was.free.without(first).with_entry(gap, span))
  require now.lists == was.lists.without(first).with_newest(gap, list)

  claim now.lists_agree(after)

  prove was.lists.starts_well(list) and was.lists.links_well(first)
  chains.leaving_is_valid(was.lists, first)
  chains.joining_is_valid(was.lists.without(first), gap, list)
  prove now.marks_filled_lists()
}

// The same gaps are there, though their lists may be in another order.
spec fn Gaps.has_gaps_of(self, was: Gaps) -> Bool {
  @free.size() == was.free.size() and every at: Offset { @free.get(at) == was.free.get(at) }
}

proof fn relisting_is_valid(was: Gaps, before: [u8], now: Gaps, after: [u8], gap: Offset) {
  spec span = was.free.get(gap) else 0

  require is_tiled(was.used, was.free, before.size), are_tagged(was.used, was.free, before)
  require now.has_gaps_of(was), was.free.has(gap), after.size == before.size
  require is_marked(after, gap, span)
  require every at: Int {
    gap <= at < gap + span or is_kept_or_link(was.free, before, after, at)
  }

  claim is_tiled(was.used, now.free, after.size)
  claim are_tagged(was.used, now.free, after)
  claim keeps_contents(was.used, before, after)
}

// A search of a list has come to `gap`, and has passed over none that has `span` bytes.
spec fn Gaps.is_searched_to(self, list: ListId, gap: Offset, span: Span) -> Bool {
  (gap == nowhere or @lists.link(gap).chain == list) and every other: Offset {
    if @free.get(other) is some(room) and room >= span and @lists.link(other).chain == list {
      gap != nowhere and @lists.link(other).age <= @lists.link(gap).age
    }
  }
}

// `unseen` has the gaps of a list from `gap` on.
spec fn Gaps.has_rest_in(self, unseen: SpecSet<Offset>, list: ListId, gap: Offset) -> Bool {
  gap == nowhere or every other: Offset {
    link = @lists.link(other)
    if link.chain == list and link.age <= @lists.link(gap).age { unseen.has(other) }
  }
}

proof fn search_goes_on(gaps: Gaps, region: [u8], list: ListId, gap: Offset, span: Span) {
  spec next = word(region, gap + next_field)

  require gaps.is_valid(region), gaps.is_searched_to(list, gap, span)

  claim if gap != nowhere {
    gaps.free.get(gap) is some(room)
      and fits(region, gap, room)
      and is_gap_tag(word(region, gap), room)
      and (next == nowhere or gaps.lists.link(next).age < gaps.lists.link(gap).age)
      and (room >= span or gaps.is_searched_to(list, next, span))
  }

  if gap != nowhere {
    prove gaps.lists.links_well(gap) and next == gaps.lists.link(gap).older
  }
}

// What a chunk's own words say of it and of its neighbors.
pub proof fn chunk_facts(gaps: Gaps, region: [u8], at: Offset) {
  require gaps.is_valid(region), gaps.used.has(at) or gaps.free.has(at)

  spec span = span_of(gaps.used, gaps.free, at)
  spec footer = word(region, at - footer_size)
  claim fits(region, at, span)
  claim if gaps.free.has(at) {
    is_gap_tag(word(region, at), span)
      and not gaps.used.has(at)
      and not gaps.free.has(at + span)
      and (at + span == region.size
        or (gaps.used.get(at + span) is some(next)
          and word(region, at + span) == next + follows_gap))
  } else {
    (word(region, at) == span
        or (word(region, at) == span + follows_gap and gaps.free.get(at - footer) == footer))
      and (at + span == region.size or gaps.used.has(at + span) or gaps.free.has(at + span))
  }

  claim not gaps.used.has(region.size) and not gaps.free.has(region.size)
}

proof fn links_stay(gaps: Gaps, before: [u8], after: [u8]) {
  require gaps.lists_agree(before), after.size == before.size
  require every at: Int {
    if at % grain == next_field or at % grain == previous_field {
      word(after, at) == word(before, at)
    }
  }

  claim gaps.lists_agree(after)
}

pub proof fn chunks_are_apart(gaps: Gaps, region: [u8]) {
  require gaps.is_valid(region)
  claim every first: Offset {
    every second: Offset {
      if gaps.used.get(first) is some(span) and gaps.used.has(second) and first < second {
        first + span <= second
      }
    }
  }

  claim every at: Offset {
    if gaps.used.get(at) is some(span) { fits(region, at, span) }
  }
}

// Whether `place` is in the part of a reserved chunk that's the caller's to write.
pub spec fn Gaps.is_inside(self, chunk: Int, place: Int) -> Bool {
  @used.get(chunk) is some(span) and chunk < place < chunk + span
}

// Writing inside reserved chunks doesn't disturb the gaps.
pub proof fn chunks_were_written(gaps: Gaps, before: [u8], after: [u8]) {
  require gaps.is_valid(before), after.size == before.size
  require every place: Int {
    place % 4 != 0
      or word(after, place) == word(before, place)
      or any chunk: Offset { gaps.is_inside(chunk, place) }
  }

  claim gaps.is_valid(after)

  prove every at: Offset {
    if gaps.used.has(at) { word(after, at) == word(before, at) }
  }

  prove every at: Offset {
    every place: Int {
      if gaps.free.get(at) is some(span) and at <= place < at + span and place % 4 == 0 {
        word(after, place) == word(before, place)
      }
    }
  }

  prove gaps.lists_agree(after)
  prove are_tagged(gaps.used, gaps.free, after)
}

pub proof fn chunk_was_written(gaps: Gaps, before: [u8], after: [u8], chunk: Offset) {
  require gaps.is_valid(before), after.size == before.size, gaps.used.has(chunk)
  require every place: Int {
    place % 4 != 0 or word(after, place) == word(before, place) or gaps.is_inside(chunk, place)
  }

  claim gaps.is_valid(after) and keeps_contents(gaps.used.without(chunk), before, after)

  chunks_were_written(gaps, before, after)
}

// The chunk that covers a place, found by going along from the chunk at `at`.
spec fn chunk_over(gaps: Gaps, at: Int, place: Int) -> Int {
  decreases max(place - at, 0)

  end = at + span_of(gaps.used, gaps.free, at)
  if at < end <= place { chunk_over(gaps, end, place) } else { at }
}

proof fn every_place_is_covered(gaps: Gaps, size: Int, at: Offset, place: Offset) {
  spec chunk = chunk_over(gaps, at, place)

  require is_tiled(gaps.used, gaps.free, size),
    gaps.used.has(at) or gaps.free.has(at),
    at <= place < size
  decreases place - at

  claim 0 <= chunk <= place < chunk + span_of(gaps.used, gaps.free, chunk)

  end = at + span_of(gaps.used, gaps.free, at)
  if end <= place { every_place_is_covered(gaps, size, end, place) }
}

// Free space is never split: a stretch that no chunk is reserved in lies within one gap.
pub proof fn clear_space_is_one_gap(gaps: Gaps, region: [u8], start: Offset, span: Int) {
  require gaps.is_valid(region), span > 0, start + span <= region.size
  require every at: Offset {
    if gaps.used.get(at) is some(taken) { start + span <= at or at + taken <= start }
  }

  claim not gaps.has_no_gap_of(span)

  every_place_is_covered(gaps, region.size, 0, start)
}

// No other chunk is in a chunk's own space, or in the gaps on either side of it.
pub proof fn room_is_clear(gaps: Gaps, region: [u8], chunk: Offset) {
  spec start = start_of_room(region, chunk)

  require gaps.is_valid(region), gaps.used.has(chunk)

  claim gaps.has_room(region, chunk, start, gaps.end_of_room(chunk) - start)
  claim start == chunk or gaps.free.get(start) == chunk - start
  claim fits(region, chunk, gaps.used[chunk])

  chunk_facts(gaps, region, chunk)
}

// A stretch that overlaps a chunk, and no other, goes no further than the gaps on either side of
// it.
pub proof fn room_is_bounded(gaps: Gaps, region: [u8], chunk: Offset, start: Offset, span: Int) {
  require gaps.is_valid(region), gaps.used.has(chunk), gaps.has_room(region, chunk, start, span)
  require start < chunk + gaps.used[chunk], chunk < start + span
  claim start_of_room(region, chunk) <= start and start + span <= gaps.end_of_room(chunk)

  chunk_facts(gaps, region, chunk)
  first = start_of_room(region, chunk)
  if first > 0 { every_place_is_covered(gaps, region.size, 0, first - 1) }
}

pub proof fn other_room_is_a_gap(
  gaps: Gaps,
  region: [u8],
  chunk: Offset,
  start: Offset,
  span: Int,
) {
  require gaps.is_valid(region), gaps.used.has(chunk), gaps.has_room(region, chunk, start, span)
  require span > gaps.end_of_room(chunk) - start_of_room(region, chunk)
  claim not gaps.has_no_gap_of(span)

  if start < chunk + gaps.used[chunk] and chunk < start + span {
    room_is_bounded(gaps, region, chunk, start, span)
  } else {
    clear_space_is_one_gap(gaps, region, start, span)
  }
}

proof fn head_is_large_enough(gaps: Gaps, region: [u8], list: ListId, span: Span) {
  require gaps.lists_agree(region), gaps.heads[list] != nowhere
  require span >= grain, span % grain == 0, class_of_list(list) >= first_sure_class(span)
  claim gaps.free.get(gaps.heads[list]) is some(room) and room >= span

  spans.classes_are_in_order(span, gaps.free[gaps.heads[list]])
}
