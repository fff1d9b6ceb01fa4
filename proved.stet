// This file is only here for its proofs, and the package's users can't import it.
import ./ownedheap { Block, Capacity, Facts, OwnedHeap, Refusal, View }

// Freeing ends, and doesn't allocate or panic by itself. On `free`, these claims would also bind a
// caller's `report`.
pub fn count_freed(edit heap: OwnedHeap, block: Block, keeps_block: Bool) -> Int {
  claim never allocates
  claim never panics
  claim terminates

  var count = 0
  if keeps_block {
    heap.free_children(block, _ => { count +%= 1 })
  } else {
    heap.free(block, _ => { count +%= 1 })
  }

  count
}

// The same goes for a walk, and for all that a view can be asked.
pub fn look_at_branch(heap: OwnedHeap, block: Block) fails Refusal {
  claim never allocates
  claim never panics
  claim terminates

  look_at(heap.view(block))
  heap.walk(block, (view, _) => look_at(view))
}

fn look_at(view: View) {
  _ = (view.block(), view.parent(), view.label(), view.bytes())
  _ = (view.own(), view.total(), view.limit())
}

// Whatever is written in a block's bytes is read back, and changes nothing else.
pub fn overwrite(edit heap: OwnedHeap, block: Block, contents: [u8]) fails Refusal {
  spec was = old heap

  proved require if was.facts(block) is some(facts) { contents.size == facts.bytes.size }
  claim if was.facts(block) is some(facts) {
    succeeds and heap.facts(block) == Facts { ..facts, bytes: contents }
  } else if was.is_foreign(block) {
    fails :other_heap and identical(heap, was)
  } else {
    fails :freed and identical(heap, was)
  }

  claim every other: Block {
    (other == block or heap.facts(other) == was.facts(other))
      and heap.has_expired(other) == was.has_expired(other)
  }

  claim never panics

  heap.bytes(block).copy_from(contents)
}

// The bytes that `bytes` lends are the block's.
pub fn read(heap: OwnedHeap, block: Block) -> List<u8> fails Refusal {
  claim if heap.facts(block) is some(facts) {
    succeeds and result == facts.bytes
  } else if heap.is_foreign(block) {
    fails :other_heap
  } else {
    fails :freed
  }

  copy heap.bytes(block)
}

// A resize loses no byte that the block keeps, and shows nothing that the region held before.
pub fn resize_then_read(edit heap: OwnedHeap, block: Block, size: Size) -> List<u8> fails Refusal {
  claim if succeeds {
    (old heap).facts(block) is some(facts)
      and result.size == size
      and every index in 0..size { result[index] == (facts.bytes.get(index) else 0) }
  }

  resized = heap.resize(block, size)
  read(heap, resized)
}

// A rename loses no byte of any block, and no other block's label, even if it's refused. This
// returns the block's handle either way.
pub fn try_to_rename(edit heap: OwnedHeap, block: Block, label: Str) -> Block {
  spec was = old heap

  claim heap.facts(result)?.bytes == was.facts(block)?.bytes
  claim every other: Block {
    if other != block and was.facts(other) is some(facts) {
      heap.facts(other) is some(now) and now.bytes == facts.bytes and now.label == facts.label
    }
  }

  heap.rename(block, label) catch _ { block }
}

// Allocating a block and shrinking it leaves the free space in no more pieces than before.
pub fn allocate_then_shrink(edit heap: OwnedHeap, request: Request) fails Refusal {
  claim heap.gap_count() <= (old heap).gap_count()

  block = heap.allocate(request.parent, request.size, request.label)
  _ = heap.resize(block, request.smaller_size)
}

pub data Request { parent: Block, size: Size, label: Text, smaller_size: Size }
  where smaller_size <= size

// So if that's all that is done to a heap, its free space stays in one piece.
pub fn only_allocate_and_shrink(capacity: Capacity, requests: [Request]) -> OwnedHeap {
  claim result.gap_count() <= 1

  var heap = OwnedHeap.new(capacity)
  for request in requests {
    // It's true after every request, and not just the last.
    invariant heap.gap_count() <= 1

    allocate_then_shrink(edit heap, request) catch _ {}
  }

  heap
}

pub type Call =
  | allocate(Block, Size, Text)
  | resize(Block, Size)
  | rename(Block, Text)
  | transfer(Block, Block)
  | set_limit(Block, Size?)
  | free(Block)
  | free_children(Block)
  | fill(Block, u8)

// Once a block has been freed, no calls bring back its handle, or that of anything under it.
pub fn free_then_call(edit heap: OwnedHeap, block: Block, calls: [Call]) fails Refusal {
  claim if succeeds {
    every gone: Block {
      if (old heap).is_under(gone, block) { not heap.has(gone) }
    }
  }

  spec was = heap
  heap.free(block, _ => {})
  for call in calls {
    invariant every gone: Block {
      if was.is_under(gone, block) { heap.has_expired(gone) }
    }

    make_call(edit heap, call) catch _ {}
  }
}

// Nor do any bring back a handle that a resize has replaced.
pub fn resize_then_call(edit heap: OwnedHeap, block: Block, size: Size, calls: [Call]) -> Block
    fails Refusal {
  claim if succeeds { result == block or not heap.has(block) }

  resized = heap.resize(block, size)
  for call in calls {
    invariant resized == block or heap.has_expired(block)

    make_call(edit heap, call) catch _ {}
  }

  resized
}

// The same goes for a rename.
pub fn rename_then_call(edit heap: OwnedHeap, block: Block, label: Str, calls: [Call]) -> Block
    fails Refusal {
  claim if succeeds { result == block or not heap.has(block) }

  renamed = heap.rename(block, label)
  for call in calls {
    invariant renamed == block or heap.has_expired(block)

    make_call(edit heap, call) catch _ {}
  }

  renamed
}

// Until a block is freed, it has the last label that was accepted for it. This follows a block
// through any calls, and returns its latest handle and that label.
pub fn follow_label(edit heap: OwnedHeap, block: Block, calls: [Call]) -> (Block, Text)
    fails Refusal {
  claim fails == not (old heap).has(block)
  claim if succeeds {
    heap.has_expired(result.0) or heap.facts(result.0)?.label == result.1.bytes
  }

  var latest = block, accepted: Text = heap.view(block).label()
  for call in calls {
    // It's true after every call, and not just the last.
    invariant heap.has_expired(latest) or heap.facts(latest)?.label == accepted.bytes

    match call {
      :rename(given, label) if given == latest => {
        latest = heap.rename(given, label) catch _ { continue }
        accepted = label
      }
      :resize(given, size) if given == latest => {
        latest = heap.resize(given, size) catch _ { continue }
      }
      else => make_call(edit heap, call) catch _ {}
    }
  }

  (latest, accepted)
}

fn make_call(edit heap: OwnedHeap, call: Call) fails Refusal {
  claim every block: Block {
    if (old heap).has_expired(block) { heap.has_expired(block) }
  }

  claim every block: Block {
    is_renamed = call is :rename(given, _) and given == block
    if (old heap).facts(block) is some(facts) and not is_renamed {
      heap.has_expired(block) or heap.facts(block)?.label == facts.label
    }
  }

  match call {
    :allocate(parent, size, label) => _ = heap.allocate(parent, size, label)
    :resize(block, size) => _ = heap.resize(block, size)
    :rename(block, label) => _ = heap.rename(block, label)
    :transfer(block, parent) => heap.transfer(block, parent)
    :set_limit(block, limit) => heap.set_limit(block, limit)
    :free(block) => heap.free(block, _ => {})
    :free_children(block) => heap.free_children(block, _ => {})
    :fill(block, byte) => heap.bytes(block).fill(byte)
  }
}
