// What's always true of an Arena, and why each step of a change leads back to it.

part of ownedheap

spec fn Arena.tree(self) -> Tree { @family.tree }

// The rule that every OwnedHeap keeps between calls.
spec fn Arena.is_valid(self) -> Bool {
  @is_sound() and @family.is_shown(@region) and @counts(@tree())
}

// The reserved chunks are the tree's blocks.
spec fn Arena.is_sound(self) -> Bool {
  @is_laid_out() and every at: Offset {
    @tree().has(at) == @gaps.used.has(at)
      and if @tree().has(at) {
        @gaps.used.get(at) == @tree().span(at) and body_at(@region, at).serial <= @last_serial
      }
  }
}

// Each header has the total that `tree` gives it, which is within its limit.
spec fn Arena.counts(self, tree: Tree) -> Bool {
  every at: Offset {
    if tree.has(at) {
      field_at(@region, at, :total) == tree.held(at) and not totals.is_too_full(@region, at, 0)
    }
  }
}

spec fn Arena.is_laid_out(self) -> Bool { is_laid_out(@region, @gaps, @starts) }

// Each reserved chunk is a whole block, and has its bit in `starts`.
spec fn is_laid_out(region: [u8], gaps: Gaps, starts: [u8]) -> Bool {
  opaque

  gaps.is_valid(region)
    and region.size % grain == 0
    and region.size <= starts.size * 8 * grain
    and (every at: Offset {
      if at % grain == 0 { has_start(starts, at) == gaps.used.has(at) }
    })
    and every at: Offset {
      if gaps.used.get(at) is some(span) { fills_chunk(region, at, span) }
    }
}

spec fn fills_chunk(region: [u8], at: Offset, span: Int) -> Bool {
  header.has_body(region, at)
    and span % grain == 0
    and at + span - grain < header.end_of(region, at) <= at + span
}

spec fn has_start(starts: [u8], at: Offset) -> Bool {
  opaque

  starts.get(at / grain / 8) is some(bits) and ((bits >> (at / grain % 8)) & 1) == 1
}

spec fn Arena.has(self, block: Block) -> Bool { @block(block.at) == block }

spec fn Arena.block(self, at: Offset) -> Block? {
  if @tree().has(at) and at % grain == 0 {
    Block { heap_id: @heap_id, at, serial: body_at(@region, at).serial }
  } else {
    none
  }
}

spec fn Arena.can_take(self, at: Offset, extra: Int) -> Bool {
  not totals.is_too_full(@region, at, extra)
}

spec fn is_viewable(region: [u8], at: Offset) -> Bool {
  parent = field_at(region, at, :parent)
  header.has_body(region, at) and (parent == nowhere or header.has_header(region, parent))
}

spec fn is_new(region: [u8], at: Offset, span: Int) -> Bool {
  field_at(region, at, :total) == span
    and field_at(region, at, :parent) == nowhere
    and field_at(region, at, :newest_child) == nowhere
    and limit_at(region, at) is none
}

// The block has the same serial, bytes, label and limit.
spec fn is_kept(before: [u8], after: [u8], at: Offset) -> Bool {
  body_at(after, at) == body_at(before, at) and limit_at(after, at) == limit_at(before, at)
}

spec fn is_kept_with_total(before: [u8], after: [u8], at: Offset) -> Bool {
  is_kept(before, after, at) and has_same(before, after, at, :total)
}

spec fn is_untouched(before: [u8], after: [u8], at: Offset) -> Bool {
  is_kept_with_total(before, after, at)
    and family.have_same_links(before, after, at)
    and has_same(before, after, at, :parent)
    and has_same(before, after, at, :size)
}

spec fn has_same(before: [u8], after: [u8], at: Offset, field: Field) -> Bool {
  field_at(after, at, field) == field_at(before, at, field)
}

// Only the region, and the model of it, may differ.
spec fn Arena.has_chunks_of(self, was: Arena) -> Bool {
  identical(@gaps, was.gaps)
    and @starts == was.starts
    and @last_serial == was.last_serial
    and @region.size == was.region.size
}

proof fn blocks_are_apart(arena: Arena) {
  require arena.is_sound()
  claim header.are_apart(arena.tree(), arena.region.size)
    and arena.tree().fits_in(arena.region.size)

  chunks_are_apart(arena.gaps, arena.region)
}

proof fn totals_fit(arena: Arena) {
  require arena.is_sound()
  claim every at: Offset { arena.tree().held(at) < 1 << 32 }

  blocks_are_apart(arena)
  tree.held_fits(arena.tree(), arena.region.size)
}

proof fn only_root_is_valid(arena: Arena, root: Offset) {
  require arena.is_laid_out(),
    arena.family == Family { tree: Tree.new(root, root_span), siblings: Chains.new() }
  require every at: Offset { arena.gaps.used.has(at) == (at == root) }
  require arena.gaps.used.get(root) == root_span
  require is_new(arena.region, root, root_span), body_at(arena.region, root).serial == 0
  claim arena.is_valid() and root % grain == 0

  tree.lone_root_holds_itself(root, root_span)
}

// Reserving or releasing a chunk leaves the other blocks as they were.
proof fn contents_stay(before: [u8], gaps: Gaps, starts: [u8], kept: Chunks, after: [u8]) {
  require is_laid_out(before, gaps, starts),
    after.size == before.size,
    keeps_contents(kept, before, after)
  require every at: Offset {
    if kept.has(at) { kept.get(at) == gaps.used.get(at) }
  }

  claim every at: Offset {
    if kept.get(at) is some(span) {
      is_untouched(before, after, at) and fills_chunk(after, at, span)
    }
  } by {
    block_stays(before, after, at, kept[at])
  }
}

proof fn block_stays(before: [u8], after: [u8], at: Offset, span: Int) {
  require fills_chunk(before, at, span), after.size == before.size, before.size % grain == 0
  require every place: Int {
    if place % 4 == 0 and at < place < at + span { word(after, place) == word(before, place) }
  }

  claim is_untouched(before, after, at) and fills_chunk(after, at, span)

  header.body_stays(before, after, at)
}

// Whether `place` is a field that may change while its block is there.
spec fn is_changeable(chunks: Chunks, place: Int) -> Bool {
  any at: Offset {
    chunks.has(at)
      and at < place < at + Field.label_size.position
      and place != at + Field.size.position
  }
}

// Editing links, totals and limits disturbs no gap, and no block's bytes or label.
proof fn headers_were_edited(was: Arena, now: Arena) {
  require was.is_laid_out(), now.has_chunks_of(was)
  require every place: Int {
    place % 4 != 0
      or word(now.region, place) == word(was.region, place)
      or is_changeable(was.gaps.used, place)
  }

  claim now.is_laid_out()
  claim every at: Offset {
    if was.gaps.used.has(at) {
      body_at(now.region, at) == body_at(was.region, at)
        and has_same(was.region, now.region, at, :size)
    }
  }

  chunks_are_apart(was.gaps, was.region)
  chunks_were_written(was.gaps, was.region, now.region)
  prove every at: Offset {
    if was.gaps.used.has(at) {
      body_at(now.region, at) == body_at(was.region, at)
        and has_same(was.region, now.region, at, :size)
        and header.end_of(now.region, at) == header.end_of(was.region, at)
    }
  } by {
    header.body_stays(was.region, now.region, at)
  }
}

proof fn was_relinked(was: Arena, now: Arena, child: Offset) {
  require was.is_sound(), now.has_chunks_of(was), now.tree() == was.tree(), was.tree().has(child)
  require every place: Int {
    place == child + Field.parent.position
      or family.is_kept_or_link(was.tree(), was.region, now.region, place)
  }

  claim now.is_sound()
  claim every at: Offset {
    if was.tree().has(at) {
      is_kept_with_total(was.region, now.region, at)
        and (at == child or has_same(was.region, now.region, at, :parent))
    }
  }

  claim if family.is_kept_or_link(
    was.tree(),
    was.region,
    now.region,
    child + Field.parent.position,
  ) {
    has_same(was.region, now.region, child, :parent)
  }

  blocks_are_apart(was)
  headers_were_edited(was, now)
}

proof fn was_recounted(was: Arena, now: Arena) {
  require was.is_sound(),
    was.family.is_shown(was.region),
    now.has_chunks_of(was),
    now.family == was.family
  require every place: Int {
    place % 4 != 0
      or word(now.region, place) == word(was.region, place)
      or was.tree().has(place - Field.total.position)
  }

  claim now.is_sound() and now.family.is_shown(now.region)
  claim every at: Offset {
    if was.tree().has(at) { is_kept(was.region, now.region, at) }
  }

  headers_were_edited(was, now)
}

proof fn was_limited(was: Arena, now: Arena, limited: Offset) {
  require was.is_valid(), now.has_chunks_of(was), now.family == was.family, was.tree().has(limited)
  require if limit_at(now.region, limited) is some(limit) { was.tree().held(limited) <= limit }
  require every place: Int {
    place % 4 != 0
      or word(now.region, place) == word(was.region, place)
      or place == limited + header.limit_position
      or place == limited + header.limit_position + 4
  }

  claim now.is_valid() and body_at(now.region, limited) == body_at(was.region, limited)
  claim every at: Offset {
    if was.tree().has(at) and at != limited { is_kept(was.region, now.region, at) }
  }

  headers_were_edited(was, now)
  prove every at: Offset {
    if was.tree().has(at) {
      family.have_same_links(was.region, now.region, at)
        and has_same(was.region, now.region, at, :parent)
        and has_same(was.region, now.region, at, :total)
        and (at == limited or limit_at(now.region, at) == limit_at(was.region, at))
    }
  }
}

// A block that has just been placed is ready to be linked.
proof fn was_placed(was: Arena, now: Arena, leaf: Offset, owner: Offset, span: Span) {
  require was.is_valid(), now.is_laid_out(), was.tree().has(owner), not was.gaps.used.has(leaf)
  require now.family == Family { ..was.family, tree: was.tree().with_leaf(leaf, owner, span) }
  require identical(now.gaps.used, was.gaps.used.with_entry(leaf, span))
  require every at: Offset {
    if was.gaps.used.has(at) { is_untouched(was.region, now.region, at) }
  }

  require is_new(now.region, leaf, span),
    body_at(now.region, leaf).serial == now.last_serial,
    now.last_serial > was.last_serial
  claim now.is_sound() and now.family.is_linked(now.region) and not now.family.siblings.has(leaf)
  claim leaf % grain == 0 and header.are_apart(now.tree(), now.region.size)

  blocks_are_apart(now)
}

// A new leaf adds its span to the totals from its owner up.
proof fn path_of_leaf(before: Arena, after: Arena, leaf: Offset, owner: Offset, span: Span) {
  spec was = before.tree()
  spec now = after.tree()

  require was.is_valid(),
    after.is_sound(),
    was.has(owner),
    not was.has(leaf),
    leaf != nowhere,
    now == was.with_leaf(leaf, owner, span)

  claim now.is_valid() and now.held(leaf) == span
  claim every at: Offset {
    now.is_under(owner, at) == was.is_under(owner, at)
      and not now.is_under(nowhere, at)
      and now.held(at) < 1 << 32
      and (was.has(at) or not was.is_under(owner, at))
      and (at == leaf
        or now.held(at) == was.held(at) + if was.is_under(owner, at) { span } else { 0 })
  }

  tree.adding(before.tree(), leaf, owner, span)
  tree.leaf_line(before.tree(), leaf, owner, span, owner)
  tree.line_of(before.tree(), owner)
  totals_fit(after)
}

// A transfer only changes the totals on the two paths that end below `common`.
proof fn paths_of_transfer(arena: Arena, top: Offset, receiver: Offset, common: Offset) {
  spec was = arena.tree()
  spec now = was.transferred(top, receiver)
  spec giver = was.parent(top)

  require arena.is_valid(), was.has(top), was.has(receiver), was.has(common), common != top
  require family.have_ancestors_of(was, top, receiver, common, common)

  claim now.is_valid()
    and was.has(giver)
    and was.is_under(giver, common)
    and was.is_under(receiver, common)
    and not was.is_under(receiver, top)
  claim every at: Offset {
    now.has(at) == was.has(at)
      and now.span(at) == was.span(at)
      and now.parent(at) == if at == top { receiver } else { was.parent(at) }
  }

  claim every at: Offset {
    loses = totals.is_on_path(was, giver, common, at)
    gains = totals.is_on_path(was, receiver, common, at)
    not (loses and gains)
      and (was.has(at) or not (loses or gains))
      and now.held(at) < 1 << 32
      and now.held(at)
        == was.held(at) + if gains { was.held(top) } else if loses { -was.held(top) } else { 0 }
  }

  tree.is_ordered(arena.tree())
  tree.step_up(arena.tree(), top)
  tree.transferring(arena.tree(), top, receiver)
  blocks_are_apart(arena)
  tree.held_fits(arena.tree().transferred(top, receiver), arena.region.size)
}

proof fn same_blocks_are_linked(family: Family, region: [u8], tree: Tree) {
  require family.is_linked(region), every at: Offset { tree.has(at) == family.tree.has(at) }
  claim Family { ..family, tree }.is_linked(region)
}

// The block's body has had just this change, and its limit is the same.
spec fn is_reshaped(before: [u8], after: [u8], at: Offset, change: Change) -> Bool {
  body_at(after, at) == body_at(before, at).reshaped(change)
    and limit_at(after, at) == limit_at(before, at)
}

// A block that has just been reshaped is ready to be counted.
proof fn was_reshaped(was: Arena, now: Arena, at: Offset, change: Change, span: Span) {
  require was.is_valid(), now.is_laid_out(), was.tree().has(at), at != was.tree().root
  require now.family == Family { ..was.family, tree: was.tree().with_extent(at, at, span) }
  require now.last_serial == was.last_serial, is_with_chunk(now.gaps.used, was.gaps.used, at, span)
  require is_reshaped(was.region, now.region, at, change),
    header.is_same_header(was.region, at, now.region, at)
  require every other: Offset {
    if now.gaps.used.has(other) and other != at { is_untouched(was.region, now.region, other) }
  }

  claim now.is_sound() and now.family.is_shown(now.region)
  claim every other: Offset {
    now.tree().has(other) == was.tree().has(other)
      and if was.tree().has(other) {
        field_at(now.region, other, :total) == was.tree().held(other)
          and limit_at(now.region, other) == limit_at(was.region, other)
      }
  }

  tree.setting_extent(was.tree(), at, at, span)
  prove every other: Offset {
    now.tree().has(other) == was.tree().has(other)
      and now.tree().parent(other) == was.tree().parent(other)
  }

  blocks_are_apart(now)
  prove now.family.is_linked(now.region)
}

// A block's growth is added to the totals from its own up.
proof fn path_of_reshaping(before: Arena, after: Arena, at: Offset, span: Span) {
  spec was = before.tree()
  spec now = after.tree()

  require was.can_set_extent(at, at), after.is_sound(), now == was.with_extent(at, at, span)

  claim every above: Offset {
    now.is_under(at, above) == was.is_under(at, above)
      and not now.is_under(nowhere, above)
      and (was.has(above) or not was.is_under(at, above))
      and now.held(above) < 1 << 32
      and now.held(above)
        == was.held(above) + if was.is_under(at, above) { span - was.span(at) } else { 0 }
  }

  tree.setting_extent(before.tree(), at, at, span)
  tree.extent_line(before.tree(), at, at, span, at)
  tree.line_of(before.tree(), at)
  totals_fit(after)
}

// Once a block has been moved, all that's wrong is the links to it.
proof fn was_moved(was: Arena, now: Arena, from: Offset, to: Offset) {
  require was.is_valid(), now.is_laid_out(), was.tree().has(from), from != was.tree().root
  require now.family == was.family.relocated(from, to), not was.gaps.used.has(to)
  require is_with_chunk(now.gaps.used, was.gaps.used.without(from), to, was.tree().span(from))
  require body_at(now.region, to).serial == now.last_serial, now.last_serial > was.last_serial
  require header.is_same_header(was.region, from, now.region, to)
  require every other: Offset {
    if now.gaps.used.has(other) and other != to { is_untouched(was.region, now.region, other) }
  }

  claim now.is_sound() and now.counts(now.tree()) and was.tree().can_set_extent(from, to)
  claim now.family.is_shown_but_for(now.region, to)

  tree.setting_extent(was.tree(), from, to, was.tree().span(from))
  blocks_are_apart(now)
  prove every at: Offset {
    if now.tree().has(at) {
      header.is_same_header(was.region, swapped(at, from, to), now.region, at)
    }
  }

  family.relocating(was.family, was.region, now.region, from, to)
}

proof fn was_followed(was: Arena, now: Arena) {
  require was.is_sound(), was.counts(was.tree()), now.has_chunks_of(was), now.family == was.family
  require every place: Int {
    family.is_kept_or_relative(was.tree(), was.region, now.region, place)
  }

  claim now.is_sound() and now.counts(now.tree())
  claim every at: Offset {
    if was.tree().has(at) { is_kept(was.region, now.region, at) }
  }

  blocks_are_apart(was)
  headers_were_edited(was, now)
  prove every at: Offset {
    if was.tree().has(at) { is_kept_with_total(was.region, now.region, at) }
  }
}

// The block at `from` is at `to` now, with a new serial.
spec fn was_relocated(was: Arena, now: Arena, from: Offset, to: Offset) -> Bool {
  was.tree().can_set_extent(from, to)
    and now.tree() == was.tree().with_extent(from, to, was.tree().span(from))
    and now.last_serial > was.last_serial
    and body_at(now.region, to) == Body { ..body_at(was.region, from), serial: now.last_serial }
    and limit_at(now.region, to) == limit_at(was.region, from)
    and every other: Offset {
      if was.tree().has(other) and other != from { is_kept(was.region, now.region, other) }
    }
}

// What's freed comes off the totals from the lowest block that stays.
proof fn path_of_freeing(arena: Arena, top: Offset, keeps_top: Bool) {
  spec was = arena.tree()
  spec now = was.pruned(top, keeps_top)
  spec first = if keeps_top { top } else { was.parent(top) }

  require arena.is_valid(), was.has(top), keeps_top or top != was.root

  claim now.is_valid()
    and was.has(first)
    and now.has(first)
    and was.freed_bytes(top, keeps_top) >= 0
  claim every at: Offset {
    if was.is_under(first, at) { now.has(at) }
  }

  claim every at: Offset {
    not was.is_under(nowhere, at)
      and if now.has(at) {
        now.held(at)
          == was.held(at)
            - if was.is_under(first, at) { was.freed_bytes(top, keeps_top) } else { 0 }
      }
  }

  claim was.is_under(top, top)

  tree.is_ordered(arena.tree())
  tree.pruning(arena.tree(), top, keeps_top)
}

// A freeing that began with `was` has got as far as `at`, and has changed nothing that's left.
spec fn Arena.is_freed_up_to(self, was: Arena, top: Offset, at: Offset) -> Bool {
  @is_laid_out()
    and @family.is_freed_up_to(@region, top, at)
    and @tree() == was.tree()
    and @last_serial == was.last_serial
    and @region.size == was.region.size
    and every other: Offset {
      @gaps.used.has(other) == @family.has(other)
        and if @family.has(other) { is_untouched(was.region, @region, other) }
    }
}

proof fn can_be_released(was: Arena, now: Arena, top: Offset, at: Offset) {
  require now.is_freed_up_to(was, top, at)
  claim now.gaps.used.has(at) and is_viewable(now.region, at)
}

// A block whose header and parent are untouched is shown as it was when the freeing began.
proof fn is_due(began: Arena, now: Arena, at: Offset) {
  spec parent = began.tree().parent(at)

  require began.is_valid(), began.tree().has(at), is_kept_with_total(began.region, now.region, at)
  require has_same(began.region, now.region, at, :parent), is_kept(began.region, now.region, parent)

  claim facts_shown(began.heap_id, now.region, at) == began.facts(at)
}

proof fn leaf_is_due(began: Arena, was: Arena, now: Arena, top: Offset, at: Offset) {
  require began.is_valid(), began.tree() == was.tree(), now.is_freed_up_to(was, top, at), at != top
  require every other: Offset {
    if was.tree().has(other) {
      is_kept(began.region, was.region, other)
        and if was.tree().is_below(other, top) { has_same(began.region, was.region, other, :total) }
    }
  }

  claim facts_shown(began.heap_id, now.region, at) == began.facts(at)
    and is_kept(began.region, now.region, at)
  claim every child: Offset {
    if began.tree().parent(child) == at { not now.gaps.used.has(child) }
  }

  prove now.family.is_part_of_tree()
    and now.family.is_newest_line(at, top)
    and now.family.siblings.newest(at) == nowhere
}

// One step of a freeing.
proof fn was_released(
  was: Arena,
  before: Arena,
  now: Arena,
  top: Offset,
  at: Offset,
  next: Offset,
) {
  require before.is_freed_up_to(was, top, at),
    at != top,
    now.is_laid_out(),
    now.family == before.family.without_link(at)
  require now.family.is_freed_up_to(before.region, top, next),
    identical(now.gaps.used, before.gaps.used.without(at))
  require now.last_serial == before.last_serial, now.region.size == before.region.size
  require every other: Offset {
    if now.gaps.used.has(other) { is_untouched(before.region, now.region, other) }
  }

  claim now.is_freed_up_to(was, top, next)

  tree.step_up(was.tree(), at)
  prove before.family.siblings.has(at) and at != was.tree().root
  prove every other: Offset {
    now.family.has(other) == (before.family.has(other) and other != at)
  }

  prove now.family.is_freed_up_to(now.region, top, next)
}

// Once all that's below `top` has gone, no stale link is left but its own.
proof fn was_emptied(was: Arena, before: Arena, now: Arena, top: Offset) {
  require was.is_sound(),
    was.tree().has(top),
    before.is_freed_up_to(was, top, top),
    now.has_chunks_of(before)
  require now.family == Family { ..before.family, tree: was.tree().pruned(top, true) }
  require field_at(now.region, top, :newest_child) == nowhere
  require every place: Int {
    place % 4 != 0
      or word(now.region, place) == word(before.region, place)
      or place == top + Field.newest_child.position
  }

  claim now.is_sound() and now.family.is_shown(now.region)
  claim every at: Offset {
    if now.tree().has(at) { is_kept_with_total(was.region, now.region, at) }
  }

  prove before.family.is_part_of_tree()
    and before.family.has(top)
    and header.are_apart(was.tree(), now.region.size)

  tree.pruning(was.tree(), top, true)
  prove every at: Offset {
    if was.tree().is_below(at, top) { not before.family.has(at) }
  } by {
    family.descendants_are_gone(before.family, top, at)
  }

  prove every at: Offset { now.tree().has(at) == before.family.has(at) }
  headers_were_edited(before, now)
  prove every at: Offset {
    if now.tree().has(at) {
      is_kept_with_total(before.region, now.region, at)
        and has_same(before.region, now.region, at, :parent)
        and has_same(before.region, now.region, at, :older_sibling)
        and has_same(before.region, now.region, at, :newer_sibling)
        and (at == top or has_same(before.region, now.region, at, :newest_child))
    }
  }

  prove now.family.is_linked(now.region)
}

proof fn leaf_can_be_viewed(arena: Arena, at: Offset) {
  require arena.is_sound(),
    arena.tree().is_valid(),
    arena.tree().has(at),
    field_at(arena.region, at, :parent) == arena.tree().parent(at)
  claim is_viewable(arena.region, at)
}

proof fn can_be_viewed(arena: Arena, at: Offset) {
  require arena.is_valid(), arena.tree().has(at)
  claim is_viewable(arena.region, at)
}

proof fn top_was_released(was: Arena, now: Arena, top: Offset) {
  require was.is_sound(),
    was.family.is_linked(was.region),
    header.shows_parents(was.region, was.tree())
  require now.is_laid_out(),
    identical(now.gaps.used, was.gaps.used.without(top)),
    now.tree().is_valid()
  require now.family.siblings == was.family.siblings,
    now.last_serial == was.last_serial,
    now.region.size == was.region.size
  require every at: Offset {
    now.tree().node(at) == if at == top { none } else { was.tree().node(at) }
  }

  require now.family.is_whole()
  require every at: Offset {
    if now.gaps.used.has(at) { is_untouched(was.region, now.region, at) }
  }

  claim now.is_sound() and now.family.is_shown(now.region)
}

// A caller has written to the bytes of the block at `at`, and that has changed nothing else.
spec fn was_written(was: Arena, now: Arena, at: Offset) -> Bool {
  start = at + header_size
  end = start + field_at(was.region, at, :size)
  now.is_valid()
    and end <= now.region.size
    and limit_at(now.region, at) == limit_at(was.region, at)
    and body_at(now.region, at) == Body { ..body_at(was.region, at), bytes: now.region[start..end] }
    and every other: Offset {
      if was.tree().has(other) and other != at { is_kept(was.region, now.region, other) }
    }
}

proof fn writing_is_safe(arena: Arena, written: List<u8>, at: Offset) {
  require arena.is_valid(), arena.tree().has(at)
  require words.differ_within(
    arena.region,
    written,
    at + header_size,
    at + header_size + field_at(arena.region, at, :size),
  )
  claim was_written(arena, Arena { ..arena, region: written }, at)

  now = Arena { ..arena, region: written }
  words.other_words_stay(
    arena.region,
    written,
    at + header_size,
    at + header_size + field_at(arena.region, at, :size),
  )
  chunk_was_written(arena.gaps, arena.region, written, at)
  contents_stay(arena.region, arena.gaps, arena.starts, arena.gaps.used.without(at), written)
  header.only_bytes_change(arena.region, written, at)
  prove now.is_laid_out()
  prove now.family.is_linked(written)
}

// If no gap is large enough, then nor is any stretch between the blocks.
proof fn no_gap_is_no_room(arena: Arena, size: Size, label_size: Size) {
  require arena.is_valid(), arena.gaps.has_no_gap_of(header.exact_span(size, label_size))
  claim every start: Offset {
    not arena.is_clear(start, start + header_size + size + label_size, nowhere)
  } by {
    clear_space_is_one_gap(arena.gaps, arena.region, start, header.exact_span(size, label_size))
  }
}

// A stretch between the other blocks is also one between their chunks, which have padding.
proof fn clear_space_is_room(arena: Arena, at: Offset, size: Size, label_size: Int) {
  require arena.is_sound(), label_size >= 0
  claim every start: Offset {
    if arena.is_clear(start, start + header_size + size + label_size, at) {
      arena.gaps.has_room(arena.region, at, start, header.exact_span(size, label_size))
    }
  }
}

proof fn shows_its_facts(arena: Arena, at: Offset) {
  require arena.is_valid(), arena.tree().has(at)
  claim facts_shown(arena.heap_id, arena.region, at) == arena.facts(at)
  claim arena.facts(at).own() == arena.tree().span(at)
}

proof fn facts_after_freeing(was: Arena, now: Arena, top: Offset, keeps_top: Bool) {
  require was.tree().is_valid(), was.tree().has(top), keeps_top or top != was.tree().root
  require now.tree() == was.tree().pruned(top, keeps_top), now.heap_id == was.heap_id
  require every at: Offset {
    if now.tree().has(at) { is_kept(was.region, now.region, at) }
  }

  claim every at: Offset {
    now.block(at) == if was.tree().is_freed(at, top, keeps_top) { none } else { was.block(at) }
  }

  claim every at: Offset {
    change = if was.tree().is_under(top, at) { -was.tree().freed_bytes(top, keeps_top) } else { 0 }
    if now.tree().has(at) { plus(was.facts(at), change) == now.facts(at) }
  }

  claim now.tree().has(was.tree().root)

  tree.pruning(was.tree(), top, keeps_top)
}

// Each handle is as it was, unless its block has moved from `from` to `to`, and has a new one.
spec fn Arena.has_handles_of(self, was: Arena, from: Offset, to: Offset) -> Bool {
  @last_serial >= was.last_serial
    and (every at: Offset { at == from or at == to or @block(at) == was.block(at) })
    and if to == from {
      @block(to) == was.block(from)
    } else {
      @block(from) is none
        and was.block(to) is none
        and @block(to) is some(block)
        and block.serial > was.last_serial
    }
}

// The facts are those of `was`, but for a change that took the block at `from` to `to`.
spec fn Arena.is_reshaping_of(
  self,
  was: Arena,
  from: Offset,
  to: Offset,
  change: Change,
  growth: Int,
) -> Bool {
  facts = was.facts(from)
  body = body_at(was.region, from).reshaped(change)
  @facts(to) == Facts { ..facts, bytes: body.bytes, label: body.label, total: facts.total + growth }
    and every at: Offset {
      other = was.facts(at)
      if was.tree().has(at) and at != from {
        @facts(at) == Facts {
          ..other,
          parent: if was.tree().parent(at) == from { @block(to) } else { other.parent },
          total: other.total + if was.tree().is_under(from, at) { growth } else { 0 },
        }
      }
    }
}

// A block that has moved has a new handle, and that's the only change that a caller can see.
proof fn facts_after_relocating(was: Arena, now: Arena, from: Offset, to: Offset) {
  require was.is_valid(), now.is_valid(), was.tree().has(from), now.heap_id == was.heap_id
  require if to == from { identical(now, was) } else { was_relocated(was, now, from, to) }

  claim now.tree().has(to)
    and now.tree().span(to) == was.tree().span(from)
    and now.tree().root == was.tree().root
  claim now.facts(to) == was.facts(from)
  claim every at: Offset {
    old_at = swapped(at, from, to)
    now.tree().is_under(to, at) == was.tree().is_under(from, old_at)
      and now.tree().has(at) == was.tree().has(old_at)
      and if now.tree().is_under(to, at) {
        field_at(now.region, at, :total) == field_at(was.region, old_at, :total)
          and limit_at(now.region, at) == limit_at(was.region, old_at)
      }
  }

  claim now.has_handles_of(was, from, to)
  claim every at: Offset {
    if now.tree().has(at) and at != to {
      now.facts(at)
        == if was.tree().parent(at) == from {
          Facts { ..was.facts(at), parent: now.block(to) }
        } else {
          was.facts(at)
        }
    }
  }

  if to != from {
    tree.setting_extent(was.tree(), from, to, was.tree().span(from))
    tree.extent_line(was.tree(), from, to, was.tree().span(from), to)
    tree.line_of(now.tree(), to)
  }
}

proof fn facts_after_reshaping(
  was: Arena,
  now: Arena,
  reshaped: Offset,
  change: Change,
  span: Span,
) {
  spec facts = was.facts(reshaped)
  spec body = body_at(was.region, reshaped).reshaped(change)
  spec growth = span - was.tree().span(reshaped)

  require was.tree().can_set_extent(reshaped, reshaped), now.heap_id == was.heap_id
  require now.tree() == was.tree().with_extent(reshaped, reshaped, span)
  require is_reshaped(was.region, now.region, reshaped, change)
  require every at: Offset {
    if now.tree().has(at) and at != reshaped { is_kept(was.region, now.region, at) }
  }

  claim every at: Offset { now.block(at) == was.block(at) }
  claim now.facts(reshaped)
    == Facts { ..facts, bytes: body.bytes, label: body.label, total: facts.total + growth }
  claim every at: Offset {
    gained = if was.tree().is_under(reshaped, at) { growth } else { 0 }
    if was.tree().has(at) and at != reshaped { plus(was.facts(at), gained) == now.facts(at) }
  }

  tree.setting_extent(was.tree(), reshaped, reshaped, span)
}

proof fn counts_by_offset(arena: Arena, blocks: [Block], at: Offset) {
  require every block in blocks { arena.has(block) }
  claim blocks.map(block => block.at).count_of(at)
    == if arena.block(at) is some(block) { blocks.count_of(block) } else { 0 }
}
