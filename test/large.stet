// Runs the shapes and sizes that are too large for the other tests.
import ownedheap { OwnedHeap }
import ./checks { check }

const block_count = 2_000_000

// The own bytes of a block of size 1.
const link_bytes = 64

const longest_label = "x".repeat(255)

// This is far deeper than any stack, so it would crash a call that recursed.
fn check_deep_chain(edit heap: OwnedHeap) {
  bottom = heap.allocate(heap.root, 1)
  var top = bottom
  for _ in 1..block_count {
    above = heap.allocate(heap.root, 1)
    heap.transfer(top, above)
    top = above
  }

  var deepest = 0
  heap.walk(heap.root, (_, depth) => { deepest = depth })
  check(deepest == block_count, "a walk reaches the bottom")

  // A resize that visited the whole branch would take minutes here.
  start = Clock.monotonic()
  for _ in 0..10_000 { top = heap.resize(heap.resize(top, 1000), 1) }
  check(Clock.monotonic() - start < 1s, "a resize doesn't visit deeper descendants")

  renames_start = Clock.monotonic()
  for _ in 0..10_000 { top = heap.rename(heap.rename(top, longest_label), "") }
  check(Clock.monotonic() - renames_start < 1s, "a rename doesn't visit deeper descendants")

  var refusals = 0
  heap.set_limit(top, block_count * link_bytes)
  _ = heap.allocate(bottom, 1) catch :over_limit(_) { refusals += 1 }
  _ = heap.resize(bottom, 17) catch :over_limit(_) { refusals += 1 }
  _ = heap.rename(bottom, longest_label) catch :over_limit(_) { refusals += 1 }
  heap.transfer(top, bottom) catch :own_ancestor { refusals += 1 }
  check(refusals == 4, "a limit and a cycle are both seen from the bottom")

  var freed = 0
  heap.free(top, gone => {
    freed += 1
    check(gone.total() == freed * link_bytes, "a chain is freed from the bottom up")
  })

  check(freed == block_count, "every link is reported")
}

fn check_wide_family(edit heap: OwnedHeap) {
  var parent = heap.allocate(heap.root, 0)
  for number in 0..block_count {
    child = heap.allocate(parent, 4)
    heap.bytes(child).store_le32(0, u32(number))
  }

  parent = heap.resize(parent, 1000)
  check(heap.tree(parent).count("\n") == block_count, "every child is printed")

  var left = block_count
  heap.free_children(parent, gone => {
    left -= 1
    check(gone.bytes().load_le32(0) == left, "children are freed from the newest")
    check(gone.parent() == parent, "every child follows a parent that has moved")
  })

  check(left == 0, "every child is reported")
  heap.free(parent, _ => {})
}

fn main() {
  // Most of the region is taken first, so that the other blocks have the largest offsets.
  var heap = OwnedHeap.new(ownedheap.max_capacity)
  _ = heap.allocate(heap.root, ownedheap.max_capacity - (128 << 20))
  room = heap.free_bytes()
  check_deep_chain(edit heap)
  check_wide_family(edit heap)
  check(heap.free_bytes() == room, "all the space comes back")
}
