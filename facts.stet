// The words in which the heap's claims are written. None of this is compiled.

part of ownedheap

// All that there is to know of a block. `view` is proved to show exactly this.
pub spec data Facts { parent: Block?, label: [u8], bytes: [u8], total: Int, limit: Size? }

// What a block counts for in totals and limits. README.md promises these very numbers.
pub spec fn own_bytes(size: Int, label_size: Int) -> Int { (48 + size + label_size + 15) / 16 * 16 }

pub spec fn Facts.own(self) -> Int { own_bytes(@bytes.size, @label.size) }

// It's none if the block isn't there.
pub spec fn OwnedHeap.facts(self, block: Block) -> Facts? {
  if @arena.has(block) { @arena.facts(block.at) } else { none }
}

spec fn Arena.facts(self, at: Offset) -> Facts {
  Facts {
    parent: @block(@tree().parent(at)),
    label: body_at(@region, at).label,
    bytes: body_at(@region, at).bytes,
    total: @tree().held(at),
    limit: limit_at(@region, at),
  }
}

pub spec fn View.facts(self) -> Facts { facts_shown(@heap_id, @region, @at) }

spec fn facts_shown(heap_id: HeapId, region: [u8], at: Offset) -> Facts {
  parent = field_at(region, at, :parent)
  Facts {
    parent: if parent % grain == 0 {
      Block { heap_id, at: parent, serial: body_at(region, parent).serial }
    } else {
      none
    },
    label: body_at(region, at).label,
    bytes: body_at(region, at).bytes,
    total: field_at(region, at, :total),
    limit: limit_at(region, at),
  }
}

// The same facts, apart from a change in the total.
pub spec fn plus(facts: Facts?, change: Int) -> Facts? {
  if facts is some(known) { Facts { ..known, total: known.total + change } } else { none }
}

// The same facts, once a resize or a rename has replaced one handle with another.
pub spec fn with_parent_replaced(facts: Facts?, given: Block, returned: Block) -> Facts? {
  if facts is some(known) and known.parent == given {
    Facts { ..known, parent: returned }
  } else {
    facts
  }
}

pub spec fn OwnedHeap.total(self, block: Block) -> Int { @facts(block)?.total else 0 }

// Whether `block` is in the branch of `top`, which includes `top` itself.
pub spec fn OwnedHeap.is_under(self, block: Block, top: Block) -> Bool {
  @arena.has(block) and @arena.has(top) and @arena.tree().is_under(block.at, top.at)
}

// Whether `extra` more bytes would put the block over its limit.
pub spec fn OwnedHeap.is_too_full(self, block: Block, extra: Int) -> Bool {
  @facts(block) is some(facts) and facts.limit is some(limit) and facts.total + extra > limit
}

// Whether the handle is from a heap with another id.
pub spec fn OwnedHeap.is_foreign(self, block: Block) -> Bool { block.heap_id != @id() }

// Whether the heap could have given out this handle, and its block is no longer there.
pub spec fn OwnedHeap.has_expired(self, block: Block) -> Bool {
  not @is_foreign(block) and block.serial <= @arena.last_serial and not @arena.has(block)
}

// Whether the handle could have come from this heap, be its block live or freed.
pub spec fn OwnedHeap.knows(self, block: Block) -> Bool { @arena.has(block) or @has_expired(block) }

pub spec fn OwnedHeap.id(self) -> HeapId { @arena.heap_id }
pub spec fn OwnedHeap.capacity(self) -> Int { @arena.region.size }

// How much of the region is reserved for the blocks of a branch. It doesn't look at any total.
pub spec fn OwnedHeap.taken_by(self, top: Block) -> Int {
  gaps.covered(@arena.chunks_under(top.at))
}

spec fn Arena.chunks_under(self, top: Offset) -> Chunks {
  @gaps.used.filter((at, _) => @tree().is_under(at, top))
}

// How many pieces the free space is in.
pub spec fn OwnedHeap.gap_count(self) -> Int { @arena.gaps.free.size() }

// The same, leaving out any gap that's just after the block.
pub spec fn OwnedHeap.other_gap_count(self, block: Block) -> Int {
  @arena.gaps.count_besides(block.at)
}

// Whether the region has a stretch that no block covers, and that such a block would fit in.
pub spec fn OwnedHeap.has_room_for(self, size: Int, label_size: Int) -> Bool {
  any start: Offset {
    @arena.is_clear(start, start + header_size + size + label_size, nowhere)
  }
}

// The same for a block that's there already, whose own space counts as room.
pub spec fn OwnedHeap.has_room_to_resize(self, block: Block, size: Int) -> Bool {
  @has_room_to_reshape(block, size, @facts(block)?.label.size else 0)
}

pub spec fn OwnedHeap.has_room_to_rename(self, block: Block, label_size: Int) -> Bool {
  @has_room_to_reshape(block, @facts(block)?.bytes.size else 0, label_size)
}

spec fn OwnedHeap.has_room_to_reshape(self, block: Block, size: Int, label_size: Int) -> Bool {
  any start: Offset {
    @arena.is_clear(start, start + header_size + size + label_size, block.at)
  }
}

spec fn Arena.is_clear(self, start: Int, end: Int, left_out: Offset) -> Bool {
  start % grain == 0 and end <= @region.size and every at: Offset {
    if @tree().has(at) and at != left_out { end <= at or header.end_of(@region, at) <= start }
  }
}

// Whether the call has shown `report` the block at this offset yet.
spec fn is_reported(at: Offset) -> Bool { report_block(at: at) called }

// Whether a freeing that began with this arena may now show `report` the block at `at`: it looks as
// it did then, it hasn't been reported yet, and all its children have.
spec fn Arena.may_report(self, heap_id: HeapId, region: [u8], at: Offset) -> Bool {
  @block(at) == Block { heap_id, at, serial: body_at(region, at).serial }
    and facts_shown(heap_id, region, at) == @facts(at)
    and not is_reported(at)
    and every child: Offset {
      if @tree().parent(child) == at { is_reported(child) }
    }
}

// Whether the call has shown `visit` the block at this offset yet.
spec fn is_visited(at: Offset) -> Bool { visit_block(at: at) called }

// Whether a walk from `top` may now show `visit` the block at `at`, with that depth.
spec fn Arena.may_visit(self, top: Offset, region: [u8], at: Offset, depth: Int) -> Bool {
  region == @region
    and @tree().is_under(at, top)
    and depth == @tree().depth(at) - @tree().depth(top)
    and not is_visited(at)
    and (at == top or is_visited(@tree().parent(at)))
}
