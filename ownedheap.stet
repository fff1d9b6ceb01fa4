// A hierarchical allocator. Every block has a parent, whole branches are freed or handed over
// together, and any branch can carry a byte limit. A branch is a block and everything under it.
// Totals and limits count all that a block takes of the region, which is called its own bytes.

pub module

must only panic explicitly

import printf
import ./chains { Chains }
import ./family { Family }
import ./gaps {
  Chunks, Destination, Gaps, chunk_facts, chunk_was_written, chunks_are_apart, chunks_were_written,
  clear_space_is_one_gap, is_with_chunk, keeps_contents, room_is_bounded, span_at,
}
import ./header { Body, Change, Field, body_at, field_at, header_size, limit_at }
import ./placement
import ./spans { Offset, Span, grain, nowhere, swapped }
import ./totals
import ./tree { Tree }
import ./words { word }

part arena, facts, rules, proofs/arena

// A region has room for at least the root, and its offsets fit in 32 bits.
pub const min_capacity = root_span
pub const max_capacity = spans.max_span

pub type Capacity = Int where min_capacity <= it <= max_capacity

// Tells one heap's handles from another's.
pub type HeapId = Int where 0 <= it < 1 << 32

pub const max_label_size = 255

// Past this depth a printed tree numbers its levels, or a long chain's text would be quadratic.
const max_indented_depth = 32

// A handle for a block. Once the block is freed, or a resize or a rename replaces the handle, it
// never refers to anything again. It carries its heap's id, and a heap with another id refuses it.
pub type Block { heap_id: HeapId, at: Offset, serial: u64 }
  claim @at % grain == 0

pub Block is Equal

// Why a call was refused. A call that's refused has changed nothing.
pub type Refusal =
  | freed  // The handle is dead, but the block may still be there under a newer one.
  | is_root
  | own_ancestor
  | over_limit(Block)  // The nearest block whose limit is in the way.
  | no_room
  | label_too_long
  | other_heap  // It comes before every other refusal.

Refusal is Shown {
  fn text(self) -> Text {
    match self {
      :freed => "the block has been freed, or its handle was replaced"
      :is_root => "the root can't be freed, resized or renamed"
      :own_ancestor => "a block can't be moved into its own branch"
      :over_limit(_) => "a branch would hold more than its limit"
      :no_room => "no gap in the heap is large enough"
      :label_too_long => "a label can't be longer than {max_label_size} bytes"
      :other_heap => "the block belongs to another heap"
    }
  }
}

// It's unique so that a region is never copied by accident.
pub unique type OwnedHeap {
  arena: Arena,

  // The block that all the others are under. It has no bytes and no parent.
  pub readonly root: Block,
}
  claim @arena.is_valid() and @arena.block(@arena.tree().root) == @root

  // A dead handle never refers to anything again. proved.stet covers writes by `bytes`.
  claim every pub method except [bytes] {
    @root == old @root
      and @id() == (old self).id()
      and @capacity() == (old self).capacity()
      and every block: Block {
        if (old self).has_expired(block) { @has_expired(block) }
      }
  }

// Makes a heap with a region of `capacity` bytes, rounded down to a multiple of 16. It never grows.
// A program with several heaps should give each its own id, or they may take each other's handles.
pub fn OwnedHeap.new(capacity: Capacity, id: HeapId = 0) -> OwnedHeap {
  claim never panics
  claim terminates
  claim capacity - grain < result.capacity() <= capacity and result.id() == id
  claim result.gap_count() <= 1
  claim every block: Block {
    result.facts(block)
      == if block == result.root {
        some(Facts { parent: none, label: "root".bytes, bytes: [], total: 64, limit: none })
      } else {
        none
      }
  }

  (arena, at) = Arena.new(capacity / grain * grain, id)
  proof tree.lone_root_holds_itself(at, root_span)
  OwnedHeap { arena, root: Block { heap_id: id, at, serial: 0 } }
}

// Returns a new block of `size` zeros under `parent`.
pub fn OwnedHeap.allocate(edit self, parent: Block, size: Size, label: Str = "") -> Block
    fails Refusal {
  spec was = old self
  spec own = own_bytes(size, label.size)

  // It's only refused for a reason that's true, and then changes nothing.
  claim if fails { identical(self, old self) }
  claim not fails :is_root and not fails :own_ancestor
  claim (fails :other_heap) == was.is_foreign(parent)
  claim (fails :other_heap or fails :freed) == not was.has(parent)
  claim (fails :label_too_long) == (was.has(parent) and label.size > max_label_size)
  claim if fails :over_limit(full) { was.is_under(parent, full) and was.is_too_full(full, own) }
  claim if fails :no_room { not was.has_room_for(size, label.size) }

  // A limit that's in the way refuses it, unless a nearer one does.
  claim every above: Block {
    if was.is_under(parent, above)
        and was.is_too_full(above, own)
        and label.size <= max_label_size {
      fails :over_limit(full) and was.is_under(full, above)
    }
  }

  // The block is new, and all that changes in the others is its ancestors' totals.
  claim if succeeds {
    not was.has(result)
      and not was.has_expired(result)
      and @facts(result) == Facts {
        parent,
        label: label.bytes,
        bytes: repeated_byte(0, size),
        total: own,
        limit: none,
      }
  }

  claim if succeeds {
    every other: Block {
      other == result
        or @facts(other)
          == plus(was.facts(other), if was.is_under(parent, other) { own } else { 0 })
    }
  }

  // Nothing is left of its gap but what follows it, which anything that it gives up will join.
  claim if succeeds { @other_gap_count(result) == was.gap_count() - 1 }

  claim never allocates
  claim never panics except [serials_ran_out]
  claim terminates

  owner = @locate(parent)
  if label.size > max_label_size { fail :label_too_long }
  @arena.check_limits(owner, nowhere, header.span_for(size, label.size))
  spec before = @arena
  at = @arena.allocate(owner, size, label) else {
    proof no_gap_is_no_room(@arena, size, label.size)
    fail :no_room
  }

  proof tree.adding(before.tree(), at, owner, own)
  Block { heap_id: @arena.heap_id, at, serial: @arena.last_serial }
}

// Gives a block exactly `size` bytes, and returns its handle. Any new bytes are zeros. If its own
// bytes grow it may move, and then the handle is a new one and `block` is dead.
pub fn OwnedHeap.resize(edit self, block: Block, size: Size) -> Block fails Refusal {
  spec was = old self
  spec label_size = was.facts(block)?.label.size else 0
  spec growth = own_bytes(size, label_size) - (was.facts(block)?.own() else 0)
  spec is_resizable = was.has(block) and block != was.root

  // It's only refused for a reason that's true, and then changes nothing.
  claim if fails { identical(self, old self) }
  claim not fails :own_ancestor and not fails :label_too_long
  claim (fails :other_heap) == was.is_foreign(block)
  claim (fails :other_heap or fails :freed) == not was.has(block)
  claim (fails :is_root) == (block == was.root)
  claim if fails :over_limit(full) { was.is_under(block, full) and was.is_too_full(full, growth) }
  claim if fails :no_room { not was.has_room_to_resize(block, size) }

  // A limit that's in the way refuses it, unless a nearer one does.
  claim every above: Block {
    if is_resizable and was.is_under(block, above) and was.is_too_full(above, growth) {
      fails :over_limit(full) and was.is_under(full, above)
    }
  }

  // Only growth can be refused or replace the handle, and a handle that's replaced is dead.
  claim if is_resizable and growth <= 0 { succeeds and result == block }
  claim if was.facts(block)?.bytes.size == size { identical(self, old self) }
  claim if succeeds {
    result == block or (@has_expired(block) and not was.knows(result))
  }

  // Only its bytes and its total change.
  claim if succeeds {
    was.facts(block) is some(facts)
      and @facts(result)
        == Facts { ..facts, bytes: header.resized(facts.bytes, size), total: facts.total + growth }
  }

  // All that changes in the others is its ancestors' totals, and its children's handle for it.
  claim if succeeds {
    every other: Block {
      change = if was.is_under(block, other) { growth } else { 0 }
      other == block
        or other == result
        or @facts(other) == with_parent_replaced(plus(was.facts(other), change), block, result)
    }
  }

  // What it gives up joins any gap after it.
  claim if succeeds and growth <= 0 { @other_gap_count(block) == was.other_gap_count(block) }

  claim never allocates
  claim never panics except [serials_ran_out]
  claim terminates

  at = @locate(block)
  if block == @root { fail :is_root }
  proof shows_its_facts(@arena, at)
  prove was.facts(block) == @arena.facts(at)
  prove label_size == field_at(@arena.region, at, :label_size)
  prove growth == header.exact_span(size, label_size) - @arena.tree().span(at)
  if size == header.get(@arena.region, at, :size) {
    prove growth == 0
    return block
  }

  proof clear_space_is_room(@arena, at, size, label_size)
  @arena.check_and_reshape(at, :resize(size))
}

// Gives a block exactly this label, and returns its handle. A label is part of the block's own
// bytes. If those grow it may move, and then the handle is a new one and `block` is dead.
pub fn OwnedHeap.rename(edit self, block: Block, label: Str) -> Block fails Refusal {
  spec was = old self
  spec size = was.facts(block)?.bytes.size else 0
  spec growth = own_bytes(size, label.size) - (was.facts(block)?.own() else 0)
  spec is_renamable = was.has(block) and block != was.root
  spec is_allowed = is_renamable and label.size <= max_label_size

  // It's only refused for a reason that's true, and then changes nothing.
  claim if fails { identical(self, old self) }
  claim never fails :own_ancestor
  claim (fails :other_heap) == was.is_foreign(block)
  claim (fails :other_heap or fails :freed) == not was.has(block)
  claim (fails :is_root) == (block == was.root)
  claim (fails :label_too_long) == (is_renamable and label.size > max_label_size)
  claim if fails :over_limit(full) { was.is_under(block, full) and was.is_too_full(full, growth) }
  claim if fails :no_room { not was.has_room_to_rename(block, label.size) }

  // A limit that's in the way refuses it, unless a nearer one does.
  claim every above: Block {
    if is_allowed and was.is_under(block, above) and was.is_too_full(above, growth) {
      fails :over_limit(full) and was.is_under(full, above)
    }
  }

  // Only growth can be refused or replace the handle, and a handle that's replaced is dead.
  claim if is_allowed and growth <= 0 { succeeds and result == block }
  claim if was.facts(block)?.label == label.bytes { identical(self, old self) }
  claim if succeeds {
    result == block or (@has_expired(block) and not was.knows(result))
  }

  // Only its label and its total change.
  claim if succeeds {
    was.facts(block) is some(facts)
      and @facts(result) == Facts { ..facts, label: label.bytes, total: facts.total + growth }
  }

  // All that changes in the others is its ancestors' totals, and its children's handle for it.
  claim if succeeds {
    every other: Block {
      change = if was.is_under(block, other) { growth } else { 0 }
      other == block
        or other == result
        or @facts(other) == with_parent_replaced(plus(was.facts(other), change), block, result)
    }
  }

  // What it gives up joins any gap after it.
  claim if succeeds and growth <= 0 { @other_gap_count(block) == was.other_gap_count(block) }

  claim never allocates
  claim never panics except [serials_ran_out]
  claim terminates

  at = @locate(block)
  if block == @root { fail :is_root }
  if label.size > max_label_size { fail :label_too_long }
  proof shows_its_facts(@arena, at)
  prove was.facts(block) == @arena.facts(at)
  prove growth == header.exact_span(size, label.size) - @arena.tree().span(at)
  if label == header.label_of(@arena.region, at) { return block }

  proof clear_space_is_room(@arena, at, size, label.size)
  @arena.check_and_reshape(at, :rename(label))
}

// Ends a resize or a rename. This and its steps are inline, so that each of the two gets code for
// just its own Change. As OwnedHeap's method, it would stop an importer's `claim terminates` from
// being proved.
inline fn Arena.check_and_reshape(edit self, at: Offset, change: Change) -> Block fails Refusal {
  spec was = old self
  spec span = body_at(was.region, at).reshaped(change).span()
  spec growth = span - was.tree().span(at)

  proved require @is_valid() and @tree().has(at) and at != @tree().root
  claim @is_valid() and @tree().root == was.tree().root
  claim if fails {
    identical(self, old self) and growth > 0 and (fails :over_limit(_) or fails :no_room)
  }

  claim if fails :no_room {
    every start: Offset { not was.gaps.has_room(was.region, at, start, span) }
  }

  claim if fails :over_limit(full) {
    was.has(full) and was.tree().is_under(at, full.at) and not was.can_take(full.at, growth)
  }

  claim every above: Offset {
    if was.tree().is_under(at, above) and not was.can_take(above, growth) {
      fails :over_limit(full) and was.tree().is_under(full.at, above)
    }
  }

  claim if succeeds {
    @has(result)
      and @has_handles_of(was, at, result.at)
      and @is_reshaping_of(was, at, result.at, change, growth)
  }

  claim if growth <= 0 {
    succeeds and result.at == at and @gaps.count_besides(at) == was.gaps.count_besides(at)
  }

  proof shows_its_facts(self, at)
  wanted = header.span_after(@region, at, change)
  @check_limits(at, nowhere, wanted - header.span_of(@region, at))
  to = @reshape(at, change, wanted) else fail :no_room
  block_at(@heap_id, @region, to)
}

// Makes a block, with everything under it, the newest child of `new_parent`. No bytes move, and
// every handle stays valid.
pub fn OwnedHeap.transfer(edit self, block: Block, new_parent: Block) fails Refusal {
  spec was = old self
  spec handed_over = was.total(block)

  // It's only refused for a reason that's true, and then changes nothing.
  claim if fails { identical(self, old self) }
  claim not fails :is_root and not fails :no_room and not fails :label_too_long
  claim (fails :other_heap) == (was.is_foreign(block) or was.is_foreign(new_parent))
  claim (fails :other_heap or fails :freed) == not (was.has(block) and was.has(new_parent))
  claim (fails :own_ancestor) == was.is_under(new_parent, block)
  claim if fails :over_limit(full) {
    was.is_under(new_parent, full)
      and not was.is_under(block, full)
      and was.is_too_full(full, handed_over)
  }

  // A limit that's in the way refuses it, unless a nearer one does.
  claim every above: Block {
    if was.is_under(new_parent, above)
        and not was.is_under(block, above)
        and was.is_too_full(above, handed_over) {
      fails :own_ancestor or (fails :over_limit(full) and was.is_under(full, above))
    }
  }

  // The block has its new parent, and all that changes in the others is the totals above it.
  claim if succeeds {
    was.facts(block) is some(facts) and @facts(block) == Facts { ..facts, parent: new_parent }
  }

  claim if succeeds {
    every other: Block {
      lost = if was.is_under(block, other) { handed_over } else { 0 }
      gained = if was.is_under(new_parent, other) { handed_over } else { 0 }
      other == block or @facts(other) == plus(was.facts(other), gained - lost)
    }
  }

  claim never allocates
  claim never panics
  claim terminates

  @check_heap(new_parent)  // This refusal comes first, even if `block` has been freed.
  top = @locate(block)
  receiver = @locate(new_parent)
  common = family.common_ancestor(@arena.region, top, receiver, proof_only(@arena.tree()))
  proof tree.is_ordered(@arena.tree())
  if common == top { fail :own_ancestor }

  // From `common` up, the totals count the branch already, so a transfer inside a full one is fine.
  @arena.check_limits(receiver, common, header.get(@arena.region, top, :total))
  spec before = @arena
  @arena.transfer(top, receiver, common)
  proof tree.transferring(before.tree(), top, receiver)
  prove every at: Offset { @arena.block(at) == before.block(at) }
}

// Limits a branch's total, or with none lifts its limit. A limit below the total is refused.
pub fn OwnedHeap.set_limit(edit self, block: Block, limit: Size?) fails Refusal {
  spec was = old self

  claim if fails { identical(self, old self) }
  claim if was.is_foreign(block) {
    fails :other_heap
  } else if not was.has(block) {
    fails :freed
  } else if limit is some(bytes) and bytes < was.total(block) {
    fails :over_limit(full) and full == block
  } else {
    succeeds and was.facts(block) is some(facts) and @facts(block) == Facts { ..facts, limit }
  }

  claim every other: Block { other == block or @facts(other) == was.facts(other) }
  claim never allocates
  claim never panics
  claim terminates

  at = @locate(block)
  if limit is some(bytes) and header.get(@arena.region, at, :total) > bytes {
    fail :over_limit(block)
  }

  @arena.set_limit(at, limit)
}

// Frees a block and everything under it. Each block is shown to `report` just before it goes:
// children before their parent, and newer siblings before older ones. Its view is as it was when
// this call began.
pub fn OwnedHeap.free(edit self, block: Block, report: fn(View)) fails Refusal {
  spec was = old self

  claim fails == (not (old self).has(block) or block == old @root)
  claim if fails { identical(self, old self) }
  claim (fails :other_heap) == was.is_foreign(block)
  claim if fails {
    if was.has(block) { fails :is_root } else { fails :other_heap or fails :freed }
  }

  // The whole branch goes, and all that changes in the others is its ancestors' totals.
  claim if succeeds {
    every other: Block {
      if was.is_under(other, block) {
        @has_expired(other)
      } else {
        @facts(other)
          == plus(was.facts(other), if was.is_under(block, other) { -was.total(block) } else { 0 })
      }
    }
  }

  // Each block that goes is reported once, after its children, and no other is.
  claim before report_block(heap_id, region, at, _) {
    (old @arena).may_report(heap_id, region, at)
  } except [report]

  claim every other: Block {
    if was.has(other) { is_reported(other.at) == not @has(other) }
  } except [report]

  top = @locate(block)
  if block == @root { fail :is_root }
  spec before = @arena
  @arena.free(top, keeps_top: false, report)
  proof facts_after_freeing(before, @arena, top, false)
}

// Like `free`, but keeps the block itself. Given the root, it empties the heap.
pub fn OwnedHeap.free_children(edit self, block: Block, report: fn(View)) fails Refusal {
  spec was = old self
  spec freed = was.total(block) - (was.facts(block)?.own() else 0)

  claim fails == not (old self).has(block)
  claim (fails :other_heap) == was.is_foreign(block)
  claim if fails {
    (fails :other_heap or fails :freed) and identical(self, old self)
  }

  claim if succeeds {
    every other: Block {
      if was.is_under(other, block) and other != block {
        @has_expired(other)
      } else {
        @facts(other) == plus(was.facts(other), if was.is_under(block, other) { -freed } else { 0 })
      }
    }
  }

  // Each block that goes is reported once, after its children, and no other is.
  claim before report_block(heap_id, region, at, _) {
    (old @arena).may_report(heap_id, region, at)
  } except [report]

  claim every other: Block {
    if was.has(other) { is_reported(other.at) == not @has(other) }
  } except [report]

  top = @locate(block)
  spec before = @arena
  proof shows_its_facts(@arena, top)
  @arena.free(top, keeps_top: true, report)
  proof facts_after_freeing(before, @arena, top, true)
}

// Returns false once the handle has been freed or replaced, or if it's from a heap with another id.
pub fn OwnedHeap.has(self, block: Block) -> Bool {
  claim result == (@facts(block) is not none)

  block.heap_id == @arena.heap_id
    and is_start(@arena.starts, block.at)
    and header.serial_of(@arena.region, block.at) == block.serial
}

// Returns the bytes that were asked for, to read or to change in place.
pub fn OwnedHeap.bytes(self, block: Block) -> edit [u8] fails Refusal {
  (start, end) = @arena.bounds_of_bytes(@locate(block))

  // This function is expanded in its callers, who would otherwise have to prove the bounds again.
  if end > @arena.region.size { panic("a block's bytes are inside the region") }
  @arena.region[start..end]
}

pub fn OwnedHeap.view(self, block: Block) -> View fails Refusal {
  claim if @facts(block) is some(facts) {
    succeeds and result.facts() == facts and result.block() == block
  } else if @is_foreign(block) {
    fails :other_heap
  } else {
    fails :freed
  }

  at = @locate(block)
  View { heap_id: @arena.heap_id, region: @arena.region, at }
}

// Visits each block of a branch with its depth below `block`: parents before their children, and
// older siblings before newer ones. It stops at the first call that fails.
pub fn OwnedHeap.walk<E>(self, block: Block, visit: fn(View, Size) fails E) fails Refusal | E {
  claim if @is_foreign(block) { fails Refusal.other_heap }
  claim if not @is_foreign(block) and not @has(block) { fails Refusal.freed }

  // Each block of the branch is visited once, after its parent, and no other is.
  claim before visit_block(heap_id, region, at, depth, _) {
    @has(block) and heap_id == @id() and @arena.may_visit(block.at, region, at, depth)
  } except [visit]

  claim if succeeds {
    every other: Block {
      if @is_under(other, block) { is_visited(other.at) }
    }
  } except [visit]

  top = @locate(block)
  spec var unseen = SpecSet<Offset>.of(range_list(0, 1 << 32))
  proof family.walk_starts(@arena.family, unseen, top)
  var at = top, depth: Size = 0
  loop {
    // Each step comes to a block that hasn't been seen, so the walk ends.
    invariant @arena.family.is_walked_up_to(unseen, top, at)
    invariant @arena.family.has_skipped_none(unseen, top, at)
    invariant every other: Offset { is_visited(other) == not unseen.has(other) }
    decreases unseen.size()

    proof can_be_viewed(@arena, at)
    proof family.walk_is_inside(@arena.family, unseen, top, at)
    visit_block(@arena.heap_id, @arena.region, at, depth, visit)
    (next, next_depth) = family.next_parents_first(
      @arena.region,
      top,
      at,
      depth,
      @arena.family,
      proof_only(unseen),
    ) else return
    spec unseen = unseen.without(at)
    (at, depth) = (next, next_depth)
  }
}

// A claim can't name a closure's calls, so `visit` is only ever called through this.
fn visit_block<E>(
  heap_id: HeapId,
  region: [u8],
  at: Offset,
  depth: Size,
  visit: fn(View, Size) fails E,
) fails E {
  proved require is_viewable(region, at)

  visit(View { heap_id, region, at }, depth)
}

// Returns who holds what in a branch, with a line for each block.
pub fn OwnedHeap.tree(self, block: Block) -> Text fails Refusal {
  claim (fails :other_heap) == @is_foreign(block)
  claim if @has(block) { succeeds } else { fails :other_heap or fails :freed }
  claim terminates

  var out = ""
  @walk(block, (view, depth) => {
    if depth > 0 { out.push('\n') }
    for _ in 0..min(depth, max_indented_depth) { out.add("  ") }
    if depth > max_indented_depth { out.add("[depth {depth}] ") }
    view.describe(edit out)
  })

  out
}

// How much of the region no block covers. It may be in several gaps.
pub fn OwnedHeap.free_bytes(self) -> Size {
  claim result == @capacity() - gaps.covered(@arena.gaps.used)

  @arena.gaps.free_bytes
}

fn OwnedHeap.locate(self, block: Block) -> Offset fails Refusal {
  @check_heap(block)
  if not @has(block) { fail :freed }
  block.at
}

fn OwnedHeap.check_heap(self, block: Block) fails Refusal {
  if block.heap_id != @arena.heap_id { fail :other_heap }
}

fn Arena.check_limits(self, first: Offset, stop: Offset, extra: Int) fails Refusal {
  proved require @is_valid() and totals.is_path(@tree(), first, stop)

  if totals.first_over_limit(@region, first, stop, extra, proof_only(@tree())) is some(at) {
    fail :over_limit(block_at(@heap_id, @region, at))
  }
}

fn block_at(heap_id: HeapId, region: [u8], at: Offset) -> Block {
  proved require header.has_header(region, at)

  Block { heap_id, at, serial: header.serial_of(region, at) }
}

// Reads one block. It borrows the heap, and copies nothing.
pub type View { heap_id: HeapId, region: [u8], at: Offset }
  claim is_viewable(@region, @at)

pub fn View.block(self) -> Block { block_at(@heap_id, @region, @at) }

pub fn View.label(self) -> Str {
  claim result.bytes == @facts().label

  header.label_of(@region, @at)
}

pub fn View.bytes(self) -> [u8] {
  claim result == @facts().bytes

  header.bytes_of(@region, @at)
}

// All that the block takes of the region: its header, its bytes, its label and its padding.
pub fn View.own(self) -> Size {
  claim result == @facts().own()

  header.span_of(@region, @at)
}

// The block's own bytes plus its children's totals.
pub fn View.total(self) -> Size {
  claim result == @facts().total

  header.get(@region, @at, :total)
}

pub fn View.limit(self) -> Size? {
  claim result == @facts().limit

  header.limit_of(@region, @at)
}

// Only the root has none.
pub fn View.parent(self) -> Block? {
  claim result == @facts().parent

  parent = header.get(@region, @at, :parent)
  if parent == nowhere { none } else { block_at(@heap_id, @region, parent) }
}

fn View.describe(self, edit out: Text) {
  add_label(edit out, @label())
  out.add(": {@own()} own, {@total()} total")
  if @limit() is some(limit) { out.add(", limit {limit}") }
}

// A label may come from a peer, who mustn't be able to add lines, change a line's depth or imitate
// its numbers. So a label ends at the line's first colon, or else at a closing quote.
fn add_label(edit out: Text, label: Str) {
  if label.is_empty() {
    out.add("(block)")
  } else if can_be_bare(label) {
    out.add(label)
  } else {
    escaped = printf.replace_control_chars(label).replace(`\`, `\\`).replace(`"`, `\"`)
    out.add("\"{escaped}\"")
  }
}

// Too many characters look like a blank or a colon to list them, so only ASCII is trusted.
fn can_be_bare(label: Str) -> Bool {
  label.get(0) is some(first)
    and (first.is_letter() or first.is_digit())
    and label.bytes.all(byte => byte is ' '..='~' and byte != ':')
}
