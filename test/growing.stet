// Times one large buffer that grows in small steps, and counts the moves of many side by side.
import ownedheap { Block, OwnedHeap }
import random
import ./checks { check }

const step = 1024

type Buffers { heap: OwnedHeap, blocks: List<Block>, moves: Int = 0 }

fn Buffers.new(capacity: ownedheap.Capacity, count: Size) -> Buffers {
  var heap = OwnedHeap.new(capacity), blocks = List<Block>()
  for _ in 0..count { blocks.push(heap.allocate(heap.root, 0, "buffer")) }
  Buffers { heap, blocks }
}

// Grows a buffer by one step, and sets its last byte to 1.
fn Buffers.grow(edit self, index: Size) {
  size = @heap.bytes(@blocks[index]).size + step
  grown = @heap.resize(@blocks[index], size)
  @heap.bytes(grown)[size - 1] = 1
  if grown != @blocks[index] { @moves += 1 }
  @blocks[index] = grown
}

// It's called as they grow, so that a heap that copies too much fails without taking minutes.
fn Buffers.check_moves(self, most: Int) {
  check(@moves <= most, "{@blocks.size} buffers move at most {most} times")
}

fn check_growing_alone() {
  start = Clock.monotonic()
  var heap = OwnedHeap.new(64 << 20)
  var buffer = heap.allocate(heap.root, 0)
  for size in step..=(16 << 20) by step {
    buffer = heap.resize(buffer, size)
    heap.bytes(buffer)[size - 1] = 1
  }

  check(heap.bytes(buffer).size == 16 << 20, "the buffer has its last size")
  for index, byte in heap.view(buffer).bytes() {
    check(
      byte == if index % step == step - 1 { 1 } else { 0 },
      "it has its ones, and zeros elsewhere",
    )
  }

  check(heap.view(heap.root).total() == 16_777_328, "it's counted once")
  check(Clock.monotonic() - start < 1s, "it isn't copied at every step")
}

fn check_growing_in_turn(has_headers: Bool) {
  var buffers = Buffers.new(1 << 30, 1000)
  for _ in 0..256 {
    for index in 0..1000 {
      buffers.grow(index)
      if has_headers { _ = buffers.heap.allocate(buffers.heap.root, 40, "header") }
    }

    buffers.check_moves(20_000)
  }

  contents = List.filled_by(256 * step, index => u8(if index % step == step - 1 { 1 } else { 0 }))
  for block in buffers.blocks {
    check(buffers.heap.view(block).bytes() == contents, "each has its ones, and zeros elsewhere")
  }

  total = 262_208_064 + if has_headers { 256_000 * 96 } else { 0 }
  check(buffers.heap.view(buffers.heap.root).total() == total, "only their own bytes are counted")

  buffers.heap.free_children(buffers.heap.root, _ => {})
  check(buffers.heap.free_bytes() == (1 << 30) - 64, "all the space comes back")
}

fn check_growing_at_random() {
  var buffers = Buffers.new(1 << 30, 64), rng = random.new(1)
  for _ in 0..262_144 {
    buffers.grow(rng.below(64))
    buffers.check_moves(2000)
  }
}

fn check_half_filling_the_largest_heap() {
  var buffers = Buffers.new(ownedheap.max_capacity, 2000)
  for _ in 0..1024 {
    for index in 0..2000 { buffers.grow(index) }
    buffers.check_moves(40_000)
  }
}

fn main() {
  check_growing_alone()
  check_growing_in_turn(has_headers: false)
  check_growing_in_turn(has_headers: true)
  check_growing_at_random()
  check_half_filling_the_largest_heap()
}
