// Times runs of allocations among many gaps that are just too small for them.
import ownedheap { Block, OwnedHeap }

fn check(holds: Bool, rule: Str) {
  if not holds { panic("expected that {rule}") }
}

fn check_refilling_read_buffers() {
  var heap = OwnedHeap.new(256 << 20), labeled = List<Block>(), unlabeled = List<Block>()
  for _ in 0..31_476 {
    labeled.push(heap.allocate(heap.root, 4096, "read buffer"))
    _ = heap.allocate(heap.root, 64)
    unlabeled.push(heap.allocate(heap.root, 4096))
    _ = heap.allocate(heap.root, 64)
  }

  _ = heap.allocate(heap.root, 8016)
  check(heap.free_bytes() == 0, "the heap is full")
  for block in labeled + unlabeled {
    heap.free(block, _ => {})
  }

  start = Clock.monotonic()
  for _ in 0..31_476 { _ = heap.allocate(heap.root, 4096, "read buffer") }
  check(Clock.monotonic() - start < 1s, "the same gaps aren't searched again and again")

  _ = heap.allocate(heap.root, 4096, "read buffer") catch :no_room { return }
  panic("expected that one more is refused")
}

fn main() { check_refilling_read_buffers() }
