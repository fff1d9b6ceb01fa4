// The spec's rules, proved of every heap that a caller can have.

part of ownedheap

// No block is its own ancestor: going from parent to parent never leads back to the start.
pub proof fn no_block_is_its_own_ancestor(heap: OwnedHeap, line: [Block]) {
  require line.size >= 2
  require every step in 1..line.size { heap.facts(line[step - 1])?.parent == line[step] }
  claim line[0] != line[line.size - 1]

  model = heap.arena.tree()
  prove every step in 0..line.size { model.depth(line[step].at) == model.depth(line[0].at) - step }
}

// A block is under itself and whatever its parent is under. Only the root has no parent, and every
// block is under it.
pub proof fn branches_follow_parents(heap: OwnedHeap, block: Block, top: Block) {
  claim heap.is_under(block, top)
    == (heap.facts(block) is some(facts)
      and (block == top or (facts.parent is some(parent) and heap.is_under(parent, top))))
  claim if heap.facts(block) is some(facts) {
    heap.is_under(block, heap.root)
      and if facts.parent is some(parent) {
        heap.has(parent) and block != heap.root
      } else {
        block == heap.root
      }
  }

  tree.line_of(heap.arena.tree(), block.at)
}

// No branch holds more than its limit.
pub proof fn no_total_is_over_its_limit(heap: OwnedHeap, block: Block) {
  claim if heap.facts(block) is some(facts) and facts.limit is some(limit) { facts.total <= limit }
}

// A limit protects the neighbors: a branch never takes more of the region than its limit.
pub proof fn no_branch_takes_more_than_its_limit(heap: OwnedHeap, block: Block) {
  claim if heap.facts(block)?.limit is some(limit) { heap.taken_by(block) <= limit }

  tree.held_is_covered(heap.arena.tree(), block.at, heap.arena.chunks_under(block.at))
}

// Each byte of the region is either free or counted in the root's total.
pub proof fn every_byte_is_counted(heap: OwnedHeap) {
  claim heap.total(heap.root) + heap.free_bytes() == heap.capacity()

  model = heap.arena.tree()
  prove every at: Offset { model.is_under(at, model.root) == model.has(at) } by {
    tree.line_of(model, at)
  }

  tree.held_is_covered(model, model.root, heap.arena.gaps.used)
}

// A total is the block's own bytes plus its children's totals.
pub proof fn totals_add_up(heap: OwnedHeap, block: Block, children: [Block]) {
  require every other: Block {
    children.count_of(other) == if heap.facts(other)?.parent == block { 1 } else { 0 }
  }

  claim if heap.facts(block) is some(facts) {
    facts.total == facts.own() + children.sum(child => heap.total(child))
  }

  if heap.facts(block) is not none {
    model = heap.arena.tree()
    offsets = children.map(child => child.at)
    shows_its_facts(heap.arena, block.at)
    prove every child in children { heap.arena.has(child) }
    prove every at: Offset {
      offsets.count_of(at) == if model.parent(at) == block.at { 1 } else { 0 }
    } by {
      counts_by_offset(heap.arena, children, at)
    }

    tree.held_adds_up(model, block.at, offsets)
  }
}

// No two blocks overlap, counting their headers and labels.
pub proof fn blocks_never_overlap(heap: OwnedHeap, first: Block, second: Block) {
  require heap.has(first), heap.has(second), first != second
  claim header.end_of(heap.arena.region, first.at) <= second.at
    or header.end_of(heap.arena.region, second.at) <= first.at

  chunks_are_apart(heap.arena.gaps, heap.arena.region)
}

// Heaps with different ids have no handle in common. Each call claims to refuse a handle that its
// heap doesn't have, so one heap's handle never reads, changes or frees anything in another.
pub proof fn heaps_share_no_handle(first: OwnedHeap, second: OwnedHeap, block: Block) {
  require first.id() != second.id(), first.knows(block)
  claim second.is_foreign(block) and not second.has(block) and not second.knows(block)
}
