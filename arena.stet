// The heap's state, and the changes to it. These take offsets, and come after a call has been
// checked. They aren't OwnedHeap's methods, since its rules don't hold partway through a change.

part of ownedheap

type Arena {
  heap_id: HeapId,
  region: List<u8>,
  gaps: Gaps,

  // A bit for each grain, set where a block starts. An old handle may point into bytes that a
  // caller has since written, so what looks like a header in the region isn't proof of one.
  starts: List<u8>,

  last_serial: u64,
  family: ProofOnly<Family>,
}

// The root takes a header, and one grain for its label.
const root_span = header_size + grain

// Returns an arena that has only a root, and that root's offset.
fn Arena.new(size: Capacity, heap_id: HeapId) -> (Arena, Offset) {
  proved require size % grain == 0
  spec arena = result.0
  spec root = result.1

  claim arena.is_valid() and arena.region.size == size and arena.tree() == Tree.new(root, root_span)
  claim arena.heap_id == heap_id and root % grain == 0 and limit_at(arena.region, root) is none
  claim arena.gaps.free.size() <= 1
  claim body_at(arena.region, root) == Body { serial: 0, bytes: [], label: "root".bytes }

  var region = List.filled(size, u8(0))
  var gaps = Gaps.new(edit region)
  var starts = List.filled((size / grain).ceil_div(8), u8(0))
  at = place_block(edit region, edit gaps, edit starts, serial: 0, size: 0, label: "root")
    else panic("every Capacity has room for the root")

  family: ProofOnly<Family> =
    proof_only(Family { tree: Tree.new(at, root_span), siblings: Chains.new() })
  made = Arena { heap_id, region, gaps, starts, last_serial: 0, family }
  proof only_root_is_valid(made, at)
  (made, at)
}

// Returns the offset of a new child of `owner`, or none if no gap is large enough.
fn Arena.allocate(edit self, owner: Offset, size: Size, label: Str) -> Offset? {
  spec span = header.exact_span(size, label.size)

  proved require @is_valid() and @tree().has(owner)
  proved require every above: Offset {
    if @tree().is_under(owner, above) { @can_take(above, span) }
  }

  claim @is_valid()
  claim if result is none { identical(self, old self) and @gaps.has_no_gap_of(span) }

  claim if result is some(at) {
    at % grain == 0
      and span < 1 << 32
      and not (old self).tree().has(at)
      and @tree() == (old self).tree().with_leaf(at, owner, span)
      and @last_serial == old @last_serial + 1
      and @gaps.count_besides(at) == (old @gaps.free).size() - 1
      and limit_at(@region, at) is none
      and body_at(@region, at)
        == Body { serial: @last_serial, bytes: repeated_byte(0, size), label: label.bytes }
  }

  claim every at: Offset {
    if (old self).tree().has(at) { is_kept(old @region, @region, at) }
  }

  spec was = self
  serial = @last_serial.checked_add(1) else serials_ran_out()
  at = try place_block(edit @region, edit @gaps, edit @starts, serial, size, label)
  @last_serial = serial
  @family = proof_only(Family { ..@family, tree: @tree().with_leaf(at, owner, span) })
  spec placed = self
  proof was_placed(was, placed, at, owner, span)

  family.link(edit @region, at, owner, @family)
  @family = proof_only(Family { ..@family, siblings: @family.siblings.with_newest(at, owner) })
  spec linked = self
  proof was_relinked(placed, linked, at)

  proof path_of_leaf(was, linked, at, owner, span)
  prove linked.family.is_shown(linked.region)
  prove every other: Offset {
    if was.tree().has(other) { is_kept_with_total(was.region, @region, other) }
  }

  prove every above: Offset {
    if @tree().has(above) {
      field_at(@region, above, :total) + (if @tree().is_under(owner, above) { span } else { 0 })
        == @tree().held(above)
    }
  }

  totals.add(edit @region, owner, nowhere, header.span_for(size, label.size), proof_only(@tree()))
  proof was_recounted(linked, self)
  at
}

// At a billion allocations a second, that would take over 500 years.
fn serials_ran_out() -> never { panic("a heap can't make more than 2^64 blocks") }

// Makes `top` the newest child of `receiver`. `common` is the lowest block that's above both.
fn Arena.transfer(edit self, top: Offset, receiver: Offset, common: Offset) {
  proved require @is_valid()
    and @tree().has(top)
    and @tree().has(receiver)
    and @tree().has(common)
    and common != top
  proved require family.have_ancestors_of(@tree(), top, receiver, common, common)
  proved require every above: Offset {
    if totals.is_on_path(@tree(), receiver, common, above) { @can_take(above, @tree().held(top)) }
  }

  claim @is_valid() and @tree() == (old self).tree().transferred(top, receiver)
  claim every at: Offset {
    if @tree().has(at) { is_kept(old @region, @region, at) }
  }

  spec was = self
  proof paths_of_transfer(was, top, receiver, common)
  total = header.get(@region, top, :total)
  giver = header.get(@region, top, :parent)
  totals.add(edit @region, giver, common, -total, proof_only(@tree()))
  spec given = self
  proof was_recounted(was, given)
  totals.add(edit @region, receiver, common, total, proof_only(@tree()))
  spec counted = self
  proof was_recounted(given, counted)
  prove counted.counts(was.tree().transferred(top, receiver))

  family.unlink(edit @region, top, @family)
  @family = proof_only(@family.without_link(top))
  spec unlinked = self
  proof was_relinked(counted, unlinked, top)
  family.link(edit @region, top, receiver, @family)
  @family = proof_only(Family { ..@family, siblings: @family.siblings.with_newest(top, receiver) })
  proof was_relinked(unlinked, self, top)
  proof same_blocks_are_linked(@family, @region, @tree().transferred(top, receiver))
  @family = proof_only(Family { ..@family, tree: @tree().transferred(top, receiver) })
}

// Changes a block, and returns where it is now, or none if there's no room. `wanted` is the span
// that the change gives it, which may be more than any region has.
inline fn Arena.reshape(edit self, at: Offset, change: Change, wanted: Int) -> Offset? {
  spec growth = wanted - (old self).tree().span(at)

  proved require @is_valid() and @tree().has(at) and at != @tree().root
  proved require wanted == body_at(@region, at).reshaped(change).span()
  proved require every above: Offset {
    if @tree().is_under(at, above) { @can_take(above, growth) }
  }

  claim @is_valid() and @tree().root == (old self).tree().root
  claim if growth <= 0 {
    result == at and @gaps.count_besides(at) == (old @gaps).count_besides(at)
  }

  claim if result is none {
    identical(self, old self)
      and every start: Offset { not @gaps.has_room(@region, at, start, wanted) }
  }

  claim if result is some(to) {
    @has_handles_of(old self, at, to) and @is_reshaping_of(old self, at, to, change, growth)
  }

  spec was = self
  span = try Span.of(wanted)
  to = match placement.choose(@gaps, @region, at, change, span) {
    :stay => at
    :move(destination) => {
      @relocate(at, destination)
      destination.at
    }
    :no_room => return none
  }

  spec placed = self
  proof facts_after_relocating(was, placed, at, to)

  @reshape_in_place(to, change, span)
  proof facts_after_reshaping(placed, self, to, change, span)
  to
}

// Makes a change that the block has room for where it is.
inline fn Arena.reshape_in_place(edit self, at: Offset, change: Change, span: Span) {
  proved require @is_valid() and @tree().has(at) and at != @tree().root
  proved require span == body_at(@region, at).reshaped(change).span()
  proved require @gaps.has_room(@region, at, at, span)
  proved require every above: Offset {
    if @tree().is_under(at, above) { @can_take(above, span - @tree().span(at)) }
  }

  claim @is_valid() and @tree() == (old self).tree().with_extent(at, at, span)
  claim is_reshaped(old @region, @region, at, change)
  claim if span <= (old self).tree().span(at) {
    @gaps.count_besides(at) == (old @gaps).count_besides(at)
  }

  claim every other: Offset {
    if @tree().has(other) and other != at { is_kept(old @region, @region, other) }
  }

  spec was = self
  proof shows_its_facts(was, at)
  proof chunk_facts(@gaps, @region, at)
  growth = span - span_at(@region, at)
  reshape_block(edit @region, edit @gaps, proof_only(@starts), at, change, span)
  @family = proof_only(Family { ..@family, tree: @tree().with_extent(at, at, span) })
  spec reshaped = self
  proof was_reshaped(was, reshaped, at, change, span)
  proof path_of_reshaping(was, reshaped, at, span)

  totals.add(edit @region, at, nowhere, growth, proof_only(@tree()))
  proof was_recounted(reshaped, self)
}

// Moves a block to a place in a gap. It gets a new serial, so that its old handle stays dead even
// if it comes back.
fn Arena.relocate(edit self, from: Offset, destination: Destination) {
  proved require @is_valid()
    and @tree().has(from)
    and from != @tree().root
    and @gaps.can_move(from, destination.fit.gap, destination.at)
  claim @is_valid() and was_relocated(old self, self, from, destination.at)

  spec was = self
  to = destination.at
  @last_serial = @last_serial.checked_add(1) else serials_ran_out()
  move_block(edit @region, edit @gaps, edit @starts, from, destination, @last_serial)
  @family = proof_only(@family.relocated(from, to))
  spec moved = self
  proof was_moved(was, moved, from, to)

  family.follow(edit @region, to, @family)
  proof was_followed(moved, self)
}

fn Arena.set_limit(edit self, at: Offset, limit: Size?) {
  proved require @is_valid() and @tree().has(at)
  proved require if limit is some(bytes) { @tree().held(at) <= bytes }
  claim @is_valid()
    and limit_at(@region, at) == limit
    and body_at(@region, at) == body_at(old @region, at)
  claim every other: Offset {
    if @tree().has(other) and other != at { is_kept(old @region, @region, other) }
  }

  spec was = self
  header.set_limit(edit @region, at, limit)
  proof was_limited(was, self, at)
}

// Frees the branch of `top`, or only what's below it.
fn Arena.free(edit self, top: Offset, keeps_top: Bool, report: fn(View)) {
  proved require @is_valid() and @tree().has(top) and (keeps_top or top != @tree().root)
  claim @is_valid() and @tree() == (old self).tree().pruned(top, keeps_top)
  claim every at: Offset {
    if @tree().has(at) { is_kept(old @region, @region, at) }
  }

  claim every at: Offset {
    is_reported(at) == (old self).tree().is_freed(at, top, keeps_top)
  } except [report]

  claim before report_block(heap_id, region, at, _) {
    (old self).may_report(heap_id, region, at)
  } except [report]

  was: ProofOnly<Arena> = proof_only(self)
  proof path_of_freeing(was, top, keeps_top)
  first = if keeps_top { top } else { header.get(@region, top, :parent) }
  bytes_kept = if keeps_top { header.span_of(@region, top) } else { 0 }
  prove if keeps_top { bytes_kept == @tree().span(top) } by { shows_its_facts(was, top) }
  totals.add(
    edit @region,
    first,
    nowhere,
    bytes_kept - header.get(@region, top, :total),
    proof_only(@tree()),
  )
  spec counted = self
  proof was_recounted(was, counted)
  prove counted.counts(was.tree().pruned(top, keeps_top))
  proof tree.is_ordered(was.tree())

  @release_descendants(top, report, was)
  if keeps_top { return }

  spec emptied = self
  family.unlink(edit @region, top, @family)
  @family = proof_only(@family.without_link(top))
  spec unlinked = self
  proof was_relinked(emptied, unlinked, top)
  proof leaf_can_be_viewed(unlinked, top)
  proof is_due(was, unlinked, top)

  // Its children were all below it, so they've been reported.
  prove every child: Offset {
    if was.tree().parent(child) == top { was.tree().is_below(child, top) }
  }

  @release(top, report)
  @family = proof_only(Family { ..@family, tree: was.tree().pruned(top, false) })
  proof top_was_released(unlinked, self, top)
}

// The links and totals inside the branch aren't kept up, since all of it is going.
fn Arena.release_descendants(edit self, top: Offset, report: fn(View), began: ProofOnly<Arena>) {
  proved require @is_sound() and @family.is_shown(@region) and @tree().has(top)
  proved require began.is_valid() and began.tree() == @tree() and began.heap_id == @heap_id
  proved require every at: Offset {
    if @tree().has(at) {
      is_kept(began.region, @region, at)
        and if @tree().is_below(at, top) { has_same(began.region, @region, at, :total) }
    }
  }

  claim @is_sound() and @family.is_shown(@region) and @tree() == (old self).tree().pruned(top, true)
  claim every at: Offset {
    if @tree().has(at) { is_kept_with_total(old @region, @region, at) }
  }

  claim every at: Offset { is_reported(at) == (old self).tree().is_below(at, top) } except [report]
  claim before report_block(heap_id, region, at, _) {
    began.may_report(heap_id, region, at)
  } except [report]

  spec was = self
  proof family.freeing_starts(@family, @region)
  var at = family.newest_leaf(@region, top, @family)
  while at != top {
    // Only blocks below `top` have gone, and the headers of the rest are untouched.
    invariant @is_freed_up_to(was, top, at)
    invariant every other: Offset {
      is_reported(other) == (was.tree().has(other) and not @gaps.used.has(other))
    }

    decreases @gaps.used.size()

    spec before = self
    proof can_be_released(was, before, top, at)
    next = family.next_children_first(@region, at, proof_only(top), @family)
    proof leaf_is_due(began, was, before, top, at)
    @release(at, report)
    @family = proof_only(@family.without_link(at))
    proof was_released(was, before, self, top, at, next)
    at = next
  }

  spec emptied = self
  header.set(edit @region, top, :newest_child, nowhere)
  @family = proof_only(Family { ..@family, tree: @tree().pruned(top, true) })
  proof was_emptied(was, emptied, self, top)
}

fn Arena.release(edit self, at: Offset, report: fn(View)) {
  proved require @is_laid_out() and @gaps.used.has(at) and is_viewable(@region, at)
  claim @is_laid_out() and identical(@gaps.used, (old @gaps.used).without(at))
  claim every other: Offset {
    if @gaps.used.has(other) { is_untouched(old @region, @region, other) }
  }

  spec was = self
  report_block(@heap_id, @region, at, report)
  set_start(edit @starts, at, false)
  @gaps.release(edit @region, at)
  proof contents_stay(was.region, was.gaps, was.starts, @gaps.used, @region)
}

// A claim can't name a closure's calls, so `report` is only ever called through this.
fn report_block(heap_id: HeapId, region: [u8], at: Offset, report: fn(View)) {
  proved require is_viewable(region, at)

  report(View { heap_id, region, at })
}

// Reserves a chunk, and makes it a block that has no family yet.
fn place_block(
  edit region: [u8],
  edit gaps: Gaps,
  edit starts: [u8],
  serial: u64,
  size: Size,
  label: Str,
) -> Offset? {
  spec wanted = header.exact_span(size, label.size)

  proved require is_laid_out(region, gaps, starts)
  claim is_laid_out(region, gaps, starts)
  claim if result is none {
    region == old region
      and identical(gaps, old gaps)
      and starts == old starts
      and gaps.has_no_gap_of(wanted)
  }

  claim if result is some(at) {
    not (old gaps.used).has(at)
      and wanted < 1 << 32
      and identical(gaps.used, (old gaps.used).with_entry(at, wanted))
      and gaps.count_besides(at) == (old gaps.free).size() - 1
      and is_new(region, at, wanted)
      and body_at(region, at) == Body { serial, bytes: repeated_byte(0, size), label: label.bytes }
  }

  claim every other: Offset {
    if (old gaps.used).has(other) { is_untouched(old region, region, other) }
  }

  spec first_region = region
  spec first_gaps = gaps
  span = try Span.of(header.span_for(size, label.size))
  at = try gaps.reserve(edit region, span)
  spec reserved = region
  proof chunk_facts(gaps, region, at)
  header.create(edit region, at, serial, size, label)
  proof chunk_was_written(gaps, reserved, region, at)
  proof contents_stay(first_region, first_gaps, starts, first_gaps.used, region)
  set_start(edit starts, at, true)
  at
}

// Changes a block and its chunk's span, but no total.
inline fn reshape_block(
  edit region: [u8],
  edit gaps: Gaps,
  starts: ProofOnly<List<u8>>,
  at: Offset,
  change: Change,
  span: Span,
) {
  proved require is_laid_out(region, gaps, starts) and gaps.used.has(at)
  proved require span == body_at(region, at).reshaped(change).span()
  proved require gaps.has_room(region, at, at, span)
  claim is_laid_out(region, gaps, starts) and is_with_chunk(gaps.used, old gaps.used, at, span)
  claim if span <= (old gaps.used)[at] { gaps.count_besides(at) == (old gaps).count_besides(at) }
  claim is_reshaped(old region, region, at, change)
    and header.is_same_header(old region, at, region, at)
  claim every other: Offset {
    if gaps.used.has(other) and other != at { is_untouched(old region, region, other) }
  }

  spec first_region = region
  spec first_gaps = gaps
  proof room_is_bounded(gaps, region, at, at, span)
  proof chunk_facts(gaps, region, at)
  old_span = span_at(region, at)
  kind_after = placement.kind_after_staying(gaps, region, at, span)
  if span > old_span { gaps.extend(edit region, at, span, kind_after) }
  spec extended = region
  proof block_stays(first_region, extended, at, first_gaps.used[at])
  header.reshape(edit region, at, change)
  spec written = region
  proof chunk_was_written(gaps, extended, written, at)

  // The chunk is trimmed last, since until now the label may have been in what's given up.
  if span < old_span { gaps.trim(edit region, at, span, kind_after) }
  proof block_stays(written, region, at, span)
  proof contents_stay(first_region, first_gaps, starts, first_gaps.used.without(at), region)
}

// Moves a block's chunk, and gives the block a new serial. No link is changed.
fn move_block(
  edit region: [u8],
  edit gaps: Gaps,
  edit starts: [u8],
  from: Offset,
  destination: Destination,
  serial: u64,
) {
  spec to = destination.at

  proved require is_laid_out(region, gaps, starts)
    and gaps.used.has(from)
    and gaps.can_move(from, destination.fit.gap, destination.at)
  claim is_laid_out(region, gaps, starts) and not (old gaps.used).has(to)
  claim is_with_chunk(gaps.used, (old gaps.used).without(from), to, (old gaps.used)[from])
  claim body_at(region, to) == Body { ..body_at(old region, from), serial }
  claim header.is_same_header(old region, from, region, to)
  claim every other: Offset {
    if gaps.used.has(other) and other != to { is_untouched(old region, region, other) }
  }

  spec first_region = region
  spec first_gaps = gaps
  gaps.move(edit region, from, destination)
  spec moved = region
  proof chunk_facts(gaps, region, to)
  proof header.body_moves(first_region, moved, from, to, gaps.used[to])
  header.set_serial(edit region, destination.at, serial)
  proof chunk_was_written(gaps, moved, region, to)
  proof contents_stay(first_region, first_gaps, starts, first_gaps.used.without(from), region)
  set_start(edit starts, from, false)
  set_start(edit starts, destination.at, true)
}

// Returns where a block's bytes start and end. Whatever is written there breaks no rule.
fn Arena.bounds_of_bytes(self, at: Offset) -> (Size, Size) {
  proved require @is_valid() and @tree().has(at)
  claim result.0 == at + header_size
  claim result.0 <= result.1
  claim result.1 <= @region.size
  claim @region[result.0..result.1] == body_at(@region, at).bytes
  claim every written: List<u8> {
    if words.differ_within(@region, written, result.0, result.1) {
      was_written(self, Arena { ..self, region: written }, at)
    }
  } by {
    writing_is_safe(self, written, at)
  }

  start = at + header_size
  (start, start + header.get(@region, at, :size))
}

fn is_start(starts: [u8], at: Offset) -> Bool {
  claim result == has_start(starts, at)

  starts.get(start_index(at)) is some(bits) and (bits & start_bit(at)) != 0
}

fn set_start(edit starts: [u8], at: Offset, is_set: Bool) {
  proved require at % grain == 0 and at < starts.size * 8 * grain
  claim every other: Offset {
    if other % grain == 0 {
      has_start(starts, other) == if other == at { is_set } else { has_start(old starts, other) }
    }
  }

  if is_set {
    starts[start_index(at)] |= start_bit(at)
  } else {
    starts[start_index(at)] &= ~start_bit(at)
  }
}

fn start_index(at: Offset) -> Size { at / grain / 8 }
fn start_bit(at: Offset) -> u8 { u8(1) << (at / grain % 8) }
