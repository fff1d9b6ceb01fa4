// Times runs of allocations among many gaps that are just too small for them.
import ownedheap { Block, OwnedHeap }
import random
import ./checks { check }

// A block's own bytes are this plus its size and its label, rounded up to a multiple of 16.
const header_size = 48

// From 4 KiB to 8 KiB, a size class has the spans from one multiple of 128 up to the next. The heap
// only looks at gaps one by one within a class, so in each check here, the gaps that fit and those
// that are too small share one.
const first_class_start = 4096
const class_width = 128

// A labeled buffer takes 4,160 bytes and an unlabeled one 4,144. The blocks of 64 bytes keep their
// gaps apart.
fn check_refilling_read_buffers() {
  pair_count = 31_476  // As many as fit.
  var heap = OwnedHeap.new(256 << 20), labeled = List<Block>(), unlabeled = List<Block>()
  for _ in 0..pair_count {
    labeled.push(heap.allocate(heap.root, 4096, "read buffer"))
    _ = heap.allocate(heap.root, 64)
    unlabeled.push(heap.allocate(heap.root, 4096))
    _ = heap.allocate(heap.root, 64)
  }

  _ = heap.allocate(heap.root, 8016)  // This is all that's left, less its header.
  check(heap.free_bytes() == 0, "the heap is full")
  for block in labeled + unlabeled {
    heap.free(block, _ => {})
  }

  start = Clock.monotonic()
  for _ in 0..pair_count { _ = heap.allocate(heap.root, 4096, "read buffer") }
  check(Clock.monotonic() - start < 1s, "the same gaps aren't searched again and again")

  _ = heap.allocate(heap.root, 4096, "read buffer") catch :no_room { return }
  panic("expected that one more is refused")
}

// How many gaps fit in each drawn heap, and how many are too small.
const gap_count = 20_000

// Which of those gaps are left by growing blocks, and not by freed ones.
type Headroom = neither | fitting | too_small

// Leaves gaps of `span` bytes, each after a block of half that which has had to move.
fn leave_headroom(edit heap: OwnedHeap, span: Size) {
  var blocks = List<Block>()

  // Each grows by the smallest step, 16 bytes, and gets twice its own bytes as headroom.
  for _ in 0..gap_count { blocks.push(allocate_apart(edit heap, span / 2 - 16)) }
  for block in blocks { _ = heap.resize(block, span / 2 - header_size) }
}

// Returns a block of `span` own bytes, whose space won't join another's when it's freed.
fn allocate_apart(edit heap: OwnedHeap, span: Size) -> Block {
  block = heap.allocate(heap.root, span - header_size)
  _ = heap.allocate(heap.root, 0)
  block
}

// However the gaps came to be, a run of calls for one size takes time in step with their number.
fn check_any_run(edit rng: random.Rng, headroom: Headroom, is_by_resize: Bool) {
  // Both spans are in one class, and are multiples of 32, so that half of either is a span too.
  class_start = first_class_start + class_width * rng.below(8)
  fitting_span = class_start + 32 * (1 + rng.below(3))
  small_span = fitting_span - 32
  var heap = OwnedHeap.new(512 << 20)
  var fitting = List<Block>(), small = List<Block>(), empty = List<Block>()
  for _ in 0..gap_count {
    empty.push(allocate_apart(edit heap, header_size))
    if headroom != :fitting { fitting.push(allocate_apart(edit heap, fitting_span)) }
    if headroom != :too_small { small.push(allocate_apart(edit heap, small_span)) }
  }

  if headroom == :fitting { leave_headroom(edit heap, fitting_span) }
  if headroom == :too_small { leave_headroom(edit heap, small_span) }

  // The rest of the heap is taken, or the run would find its room there without a search.
  loop {
    _ = heap.allocate(heap.root, 2 * fitting_span) catch :no_room { break }
  }

  // Most are freed beforehand, with more of the small ones toward the end. The rest are freed
  // during the run.
  var doomed = fitting + small
  for index in 0..doomed.size {
    if rng.chance(0.1) { doomed.swap(index, rng.below(doomed.size)) }
  }

  var late = doomed.split_off(doomed.size * 9 / 10)
  for block in doomed {
    heap.free(block, _ => {})
  }

  start = Clock.monotonic()
  for block in empty {
    size = fitting_span - header_size
    _ = if is_by_resize { heap.resize(block, size) } else { heap.allocate(heap.root, size) }
    if rng.chance(0.3) and late.pop() is some(freed) {
      heap.free(freed, _ => {})
    }

    check(Clock.monotonic() - start < 1s, "no run is slowed by the same gaps again and again")
  }
}

// Each gap is too small until just before it's needed, when a freed neighbor joins it.
fn check_gaps_that_grow_to_fit() {
  // A gap stays in its class when an empty block's space joins it.
  small_span = first_class_start + 16
  joined_span = small_span + header_size

  var heap = OwnedHeap.new(256 << 20), small = List<Block>(), neighbors = List<Block>()
  for _ in 0..2 * gap_count {
    small.push(heap.allocate(heap.root, small_span - header_size))
    neighbors.push(allocate_apart(edit heap, header_size))
  }

  _ = heap.allocate(heap.root, heap.free_bytes() - header_size)
  for block in small {
    heap.free(block, _ => {})
  }

  start = Clock.monotonic()
  for neighbor in neighbors {
    heap.free(neighbor, _ => {})
    _ = heap.allocate(heap.root, joined_span - header_size)
    check(Clock.monotonic() - start < 1s, "a gap that has grown isn't hidden behind the rest")
  }
}

fn main() {
  var rng = random.new(1)
  for headroom in Headroom.all {
    for is_by_resize in [false, true, false, true] {
      check_any_run(edit rng, headroom, is_by_resize)
    }
  }

  check_gaps_that_grow_to_fit()
  check_refilling_read_buffers()
}
