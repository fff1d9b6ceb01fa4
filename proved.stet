// This file is only here for its proofs, and the package's users can't import it.
import ./ownedheap { Block, OwnedHeap }

// Freeing allocates nothing of its own. On `free` itself, this claim would also forbid a caller's
// `report` to allocate.
pub fn count_freed(edit heap: OwnedHeap, block: Block, keeps_block: Bool) -> Int {
  claim never allocates

  var count = 0
  if keeps_block {
    heap.free_children(block, _ => { count += 1 })
  } else {
    heap.free(block, _ => { count += 1 })
  }

  count
}
