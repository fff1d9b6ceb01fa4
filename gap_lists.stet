// Keeps the gaps in lists by size class, much as in TLSF, and searches them. Each class has a list
// of ordinary gaps and one of headroom.

part of gaps

// The ordinary gaps' lists go from the smallest class up, and then headroom's from the largest
// down. So one search finds the tightest ordinary gap, or else the most headroom, which a chunk is
// least likely to need all of.
const list_count = 2 * class_count

type ListId = Int where 0 <= it < list_count

fn headroom_list(class: Class) -> ListId { list_count - 1 - class }
fn class_of_list(list: ListId) -> Class { min(list, list_count - 1 - list) }

fn list_for(span: Span, kind: GapKind) -> ListId {
  if kind == :headroom { headroom_list(class_of(span)) } else { class_of(span) }
}

// The gap that's been picked for a chunk of `span` bytes.
pub data Fit {
  gap: Offset,
  span: Span,
  passed: Int = 0,  // How many gaps the search for it passed over, as too small.
}

// Returns about the tightest ordinary gap that has `span` bytes, or else some headroom that has. It
// only returns none if no gap is large enough.
pub inline fn Gaps.find_tight_gap(self, region: [u8], span: Span) -> Fit? {
  proved require @is_valid(region) and span >= grain and span % grain == 0
  claim terminates
  claim if result is some(fit) {
    @free.has(fit.gap) and @free[fit.gap] >= span
  } else {
    @has_no_gap_of(span)
  }

  prove every room: Span {
    if room % grain == 0 {
      (if class_of(room) >= first_sure_class(span) { room >= span })
        and (if room >= span { class_of(room) >= class_of(span) })
    }
  } by {
    spans.classes_are_in_order(span, room)
  }

  prove first_sure_class(span) <= class_of(span) + 1

  if @first_filled_from(first_sure_class(span)) is some(list) {
    return Fit { gap: @heads[list], span }
  }

  // Only the span's own class is left. It's scanned, so that nothing that fits is refused.
  @scan_own_class(region, span)
}

// Goes gap by gap through a span's own class, where some may fit it and others not. The two lists
// take turns, or one that had nothing to offer would be scanned to its end for each gap that's
// found in the other.
fn Gaps.scan_own_class(self, region: [u8], span: Span) -> Fit? {
  spec class = class_of(span)

  proved require @is_valid(region)
  claim terminates
  claim if result is some(fit) {
    @free.has(fit.gap) and @free[fit.gap] >= span
  } else {
    @is_searched_to(class, nowhere, span) and @is_searched_to(headroom_list(class), nowhere, span)
  }

  var ordinary: Offset = @heads[class_of(span)]
  var headroom: Offset = @heads[headroom_list(class_of(span))]
  spec var unseen = SpecSet<Offset>.of(range_list(0, 1 << 32))
  for passed in 0..1 << 32 {
    invariant @is_searched_to(class, ordinary, span)
    invariant @is_searched_to(headroom_list(class), headroom, span)

    // Each pass comes to a gap that hasn't been seen, so the lists end before the count does.
    invariant @has_rest_in(unseen, class, ordinary)
    invariant @has_rest_in(unseen, headroom_list(class), headroom)
    invariant passed + unseen.size() <= 1 << 32

    if ordinary == nowhere and headroom == nowhere { break }
    spec unseen = unseen.without(if ordinary != nowhere { ordinary } else { headroom })
    proof search_goes_on(self, region, class, ordinary, span)
    if ordinary != nowhere {
      if span_at(region, ordinary) >= span { return Fit { gap: ordinary, span, passed } }

      ordinary = load(region, ordinary + next_field)
    }

    proof search_goes_on(self, region, headroom_list(class), headroom, span)
    if headroom != nowhere {
      if span_at(region, headroom) >= span { return Fit { gap: headroom, span, passed } }

      headroom = load(region, headroom + next_field)
    }
  }

  none
}

// Returns a gap that's sure to have `preferred` bytes, or else one of the largest that are sure to
// have `span`. It goes by classes alone, so it may miss a gap that only just fits.
pub fn Gaps.find_roomy_gap(self, region: [u8], span: Span, preferred: Span) -> Offset? {
  proved require @is_valid(region) and preferred >= span >= grain and span % grain == 0
  claim if result is some(gap) { @free.has(gap) and @free[gap] >= span }

  for wanted in reverse first_sure_class(span)..=first_sure_class(preferred) {
    if @first_filled_from(wanted) is some(list) {
      proof head_is_large_enough(self, region, list, span)
      return Int(@heads[list])
    }
  }

  none
}

// Returns the first list that has a gap, of those for this class or a larger one.
inline fn Gaps.first_filled_from(self, class: Int) -> ListId? {
  proved require 0 <= class <= class_count and @marks_filled_lists()
  claim if result is some(found) { class_of_list(found) >= class and @heads[found] != nowhere }
  claim if result is none {
    every list in class..list_count - class { @heads[list] == nowhere }
  }

  index = class / 32
  lists = @filled_lists[index] >> (class % 32)
  list = if lists != 0 {
    class + lists.trailing_zeros()
  } else {
    later_words = @filled_words >> (index + 1)
    if later_words == 0 { return none }
    later_word = index + 1 + later_words.trailing_zeros()
    later_word * 32 + @filled_lists[later_word].trailing_zeros()
  }

  if list < list_count - class { list } else { none }
}

// Looks as far beyond a fit's gap as its search had come, and moves each gap that would also do
// to the front of the list. If there are many, as many searches end at once. If there are few, the
// next long search goes half as far again. Either way, a run of them costs little for each gap.
fn Gaps.bring_forward(edit self, edit region: [u8], fit: Fit) {
  proved require @is_valid(region) and @free.has(fit.gap)
  claim @is_valid(region) and @has_gaps_of(old self)
  claim keeps_contents(@used, old region, region)

  var next: Offset = @next_in_list(region, fit.gap)
  for _ in 0..fit.passed {
    if next == nowhere { return }
    gap = next
    next = @next_in_list(region, gap)
    if span_at(region, gap) >= fit.span { @put_first(edit region, gap) }
  }
}

fn Gaps.next_in_list(self, region: [u8], gap: Offset) -> Offset {
  proved require @is_valid(region) and @free.has(gap)
  claim result == nowhere or @free.has(result)

  prove @lists.links_well(gap)
  load(region, gap + next_field)
}

// Moves a gap to the front of its list.
fn Gaps.put_first(edit self, edit region: [u8], gap: Offset) {
  proved require @is_valid(region) and @free.has(gap)
  claim @is_valid(region) and @has_gaps_of(old self)
  claim keeps_contents(@used, old region, region)

  spec was = self
  spec before = region
  proof chunk_facts(self, region, gap)
  span = span_at(region, gap)
  kind = kind_of(region, gap)
  proof covered_without(@free, gap)
  @remove(edit region, gap, span)
  proof covered_with(@free, gap, span)
  @add(edit region, gap, span, kind)
  proof relisting_is_valid(was, before, self, region, gap)
}

fn Gaps.add(edit self, edit region: [u8], gap: Offset, span: Span, kind: GapKind) {
  proved require @lists_agree(region) and not @free.has(gap) and fits(region, gap, span)
  claim @lists_agree(region) and is_marked(region, gap, span)
  claim identical(@free, (old @free).with_entry(gap, span))
  claim every at: Int {
    if at != gap and at != gap + span - footer_size {
      is_kept_or_link(@free, old region, region, at)
    }
  }

  list = list_for(span, kind)
  write_first(edit region, gap, span, kind, next: @heads[list])
  @set_head(list, gap)
  proof chains.joining_is_valid(@lists, gap, list)
  @free = proof_only(@free.with_entry(gap, span))
  @lists = proof_only(@lists.with_newest(gap, list))
}

fn Gaps.remove(edit self, edit region: [u8], gap: Offset, span: Span) {
  proved require @lists_agree(region) and @free.get(gap) == span
  claim @lists_agree(region)
  claim identical(@free, (old @free).without(gap))
  claim every at: Int { is_kept_or_link(@free, old region, region, at) }

  next = load(region, gap + next_field)
  previous = load(region, gap + previous_field)
  if next != nowhere { store(edit region, next + previous_field, previous) }
  if previous != nowhere {
    store(edit region, previous + next_field, next)
  } else {
    // It's first in one of its class's two lists. Its tag would say which, but the proofs don't tie
    // a gap's kind to its list, and only know that it's the head of one of them.
    class = class_of(span)
    @set_head(if @heads[class] == gap { class } else { headroom_list(class) }, next)
  }

  proof chains.leaving_is_valid(@lists, gap)
  @free = proof_only(@free.without(gap))
  @lists = proof_only(@lists.without(gap))
}

// Moves a gap's end further on, and keeps its kind. It's left first in its list, since it may now
// fit what searches have passed it over for.
fn Gaps.lengthen(edit self, edit region: [u8], gap: Offset, span: Span, new_span: Span) {
  proved require @lists_agree(region) and @free.get(gap) == span and fits(region, gap, new_span)
  claim @lists_agree(region) and is_marked(region, gap, new_span)
  claim every at: Offset {
    @free.get(at) == if at == gap { some(new_span) } else { (old @free).get(at) }
  }

  claim covered(@free) == covered(old @free) - span + new_span
  claim @free.size() == (old @free).size()
  claim every at: Int {
    if at != gap and at != gap + new_span - footer_size {
      is_kept_or_link(@free, old region, region, at)
    }
  }

  kind = kind_of(region, gap)
  if class_of(new_span) == class_of(span) and load(region, gap + previous_field) == nowhere {
    mark_gap(edit region, gap, new_span, kind)
    @free = proof_only(@free.with_entry(gap, new_span))
  } else {
    proof covered_without(@free, gap)
    @remove(edit region, gap, span)
    proof covered_with(@free, gap, new_span)
    @add(edit region, gap, new_span, kind)
  }
}

// Replaces a gap with one that starts elsewhere. A large gap usually stays first in the same list,
// and then no bit has to change.
inline fn Gaps.shift(
  edit self,
  edit region: [u8],
  gap: Offset,
  span: Span,
  new_gap: Offset,
  new_span: Span,
  kind: GapKind,
) {
  proved require @lists_agree(region) and @free.get(gap) == span
  proved require not @free.has(new_gap) and fits(region, new_gap, new_span)
  claim @lists_agree(region) and is_marked(region, new_gap, new_span)
  claim identical(@free, (old @free).without(gap).with_entry(new_gap, new_span))
  claim every at: Int {
    if at != new_gap and at != new_gap + new_span - footer_size {
      is_kept_or_link(@free, old region, region, at)
    }
  }

  list = list_for(new_span, kind)
  if @heads[list] != gap {
    @remove(edit region, gap, span)
    @add(edit region, new_gap, new_span, kind)
    return
  }

  spec was = self
  spec before = region
  prove @lists.starts_well(list) and @lists.links_well(gap) and @lists.link(gap).newer == nowhere
  next = load(region, gap + next_field)
  prove next == @lists.link(gap).older and (next == nowhere or @free.has(next))
  write_first(edit region, new_gap, new_span, kind, next)
  @heads[list] = u32(new_gap)
  @free = proof_only(@free.without(gap).with_entry(new_gap, new_span))
  @lists = proof_only(@lists.without(gap).with_newest(new_gap, list))
  proof shifting_is_valid(was, before, self, region, list, new_gap, new_span)
}

// Writes a gap that's first in its list, and comes before `next`.
inline fn write_first(edit region: [u8], gap: Offset, span: Span, kind: GapKind, next: Offset) {
  proved require fits(region, gap, span) and (next == nowhere or fits(region, next, grain))
  proved require next != gap
  claim is_marked(region, gap, span) and is_written_first(old region, region, gap, span, next)

  mark_gap(edit region, gap, span, kind)
  store(edit region, gap + next_field, next)
  store(edit region, gap + previous_field, nowhere)
  if next != nowhere { store(edit region, next + previous_field, gap) }
}

fn Gaps.set_head(edit self, list: ListId, gap: Offset) {
  proved require @marks_filled_lists()
  claim @marks_filled_lists()
  claim every other in 0..list_count {
    @heads[other] == if other == list { gap } else { Int((old @heads)[other]) }
  }

  @heads[list] = u32(gap)
  if gap != nowhere {
    @filled_lists[list / 32] |= u32(1) << (list % 32)
    @filled_words |= u64(1) << (list / 32)
  } else {
    @filled_lists[list / 32] &= ~(u32(1) << (list % 32))
    if @filled_lists[list / 32] == 0 { @filled_words &= ~(u64(1) << (list / 32)) }
  }
}
