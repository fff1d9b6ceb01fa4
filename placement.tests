// Where blocks go: first what `choose` says of bare chunks, and then what a heap's user sees of it.
import random
import ./ownedheap { Block, OwnedHeap, offset_of }

// Only the kind of change matters to `choose`, which is given the span too.
fn choose_for_resize(gaps: Gaps, region: List<u8>, at: Offset, span: Span) -> Placement {
  choose(gaps, region, at, :resize(0), span)
}

// Where the chunk at `at` would be if it were resized to `span` bytes.
fn offset_for(gaps: Gaps, region: List<u8>, at: Offset, span: Span) -> Offset? {
  match choose_for_resize(gaps, region, at, span) {
    :stay => at
    :move(destination) => destination.at
    :no_room => none
  }
}

test "a chunk stays put if it can, and goes further off if the gap before it offers less" {
  var region = List.filled(256, u8(0))
  var gaps = Gaps.new(edit region)
  near = try gaps.reserve(edit region, 16)
  at = try gaps.reserve(edit region, 64)
  far = (try gaps.reserve(edit region, 16)) + 16
  gaps.release(edit region, near)
  expect [64, 80, 96, 160, 176].map(span => offset_for(gaps, region, at, span))
    == [some(at), some(far), some(far), some(far), none]
}

test "a chunk that has to move gets room to double, or else the largest gap" {
  var region = List.filled(64 + 128 + 256 + 4 * 16, u8(0)), holes = List<Offset>()
  var gaps = Gaps.new(edit region)
  at = try gaps.reserve(edit region, 16)
  for span in [64, 128, 256] {
    _ = try gaps.reserve(edit region, 16)
    holes.push(try gaps.reserve(edit region, span))
  }

  for hole in holes { gaps.release(edit region, hole) }
  for (span, index) in [(32, 0), (48, 1), (64, 1), (128, 2), (144, 2)] {
    expect offset_for(gaps, region, at, span) == holes[index]
  }
}

test "a chunk that grows by a small step goes to a gap's end, and shares any that's headroom" {
  var region = List.filled(1024, u8(0))
  var gaps = Gaps.new(edit region)
  at = try gaps.reserve(edit region, 64)
  neighbor = try gaps.reserve(edit region, 960)

  (kind, gap_span, to) = each(
    (GapKind.ordinary, 512, 784),
    (GapKind.headroom, 512, 784),
    (GapKind.ordinary, 144, 880),
    (GapKind.headroom, 144, 912),
  )

  gaps.trim(edit region, neighbor, 960 - gap_span, kind)
  fit = Fit { gap: 1024 - gap_span, span: 80 }
  expect choose_for_resize(gaps, region, at, 80)
    == :move(Destination { fit, at: to, kind_after: :headroom })
}

test "a block's headroom goes to an allocation that has nowhere else to go" {
  var heap = OwnedHeap.new(4096)
  first = heap.allocate(heap.root, 208)
  _ = heap.allocate(heap.root, 0)
  moved = heap.resize(first, 224)
  expect moved != first and heap.free_bytes() == 3712

  expect heap.allocate(heap.root, 2865) fails :no_room
  _ = heap.allocate(heap.root, 2864)
  expect heap.allocate(heap.root, 497) fails :no_room
  in_headroom = heap.allocate(heap.root, 496)
  expect offset_of(in_headroom) == offset_of(moved) + heap.view(moved).own()

  _ = heap.allocate(heap.root, 208)
  expect heap.free_bytes() == 0
  expect heap.resize(moved, 225) fails :no_room
}

test "a block that grows in small steps isn't led from one tight gap to the next" {
  var heap = OwnedHeap.new(1 << 20), holes = List<Block>()
  var block = heap.allocate(heap.root, 0)
  for size in 0..=4096 by 16 {
    _ = heap.allocate(heap.root, 0)
    holes.push(heap.allocate(heap.root, size))
  }

  for hole in holes {
    heap.free(hole, _ => {})
  }

  var moves = 0
  for size in 0..=4096 by 16 {
    grown = heap.resize(block, size)
    if grown != block { moves += 1 }
    block = grown
  }

  // Its own bytes go from 48 to 4,144, which is under seven doublings.
  expect moves <= 7
}

test "buffers that are grown and then shrunk, one after another, don't scatter over the heap" {
  var heap = OwnedHeap.new(16 << 20)
  step = each(65_536, 4096)
  for _ in 0..500 {
    var message = heap.allocate(heap.root, 0, "message")
    for size in step..=65_536 by step {
      _ = heap.allocate(heap.root, 40, "header")
      message = heap.resize(message, size)
    }

    _ = heap.resize(message, 100)
  }

  expect heap.allocate(heap.root, 14 << 20) succeeds
}

type Order = in_turn | backward | at_random

// The other calls that are made between one step of growth and the next.
data Traffic { largest_size: u16, most_kept: u8?, trims_buffers: Bool }

test "with plenty of room, growing buffers only move a few times as they double" (
  seed: u32,
  order: Order,
  traffic: Traffic?,
) {
  var heap = OwnedHeap.new(1 << 28), rng = random.new(seed), others = List<Block>(), moves = 0
  (count, step) = (1 + rng.below(8), 16 + rng.below(500))
  var buffers = List<Block>()
  for _ in 0..count { buffers.push(heap.allocate(heap.root, 0, "buffer")) }

  for turn in 0..100 * count {
    edit buffer = buffers[
      match order {
        :in_turn => turn % count
        :backward => count - 1 - turn % count
        :at_random => rng.below(count)
      }
    ]

    grown = heap.resize(buffer, heap.bytes(buffer).size + step)
    if grown != buffer { moves += 1 }
    buffer = grown

    Traffic { largest_size, most_kept, trims_buffers } = traffic else continue
    if trims_buffers {
      buffer = heap.resize(buffer, heap.bytes(buffer).size - step / 2)
    }

    others.push(heap.allocate(heap.root, rng.below(Int(largest_size) + 1)))
    if most_kept is some(most) and others.size > most {
      heap.free(others.swap_remove(rng.below(others.size)), _ => {})
    }
  }

  doublings = buffers.sum(buffer => u32(heap.view(buffer).own() / 64).bit_width())
  expect moves <= 2 * doublings
}

test "blocks that move to be renamed aren't spread out, as growing buffers are" {
  var heap = OwnedHeap.new(1 << 20), blocks = List<Block>()
  for _ in 0..1000 { blocks.push(heap.allocate(heap.root, 64, "connection")) }
  for block in blocks { _ = heap.rename(block, "peer ada@example.org") }
  expect heap.allocate(heap.root, (1 << 20) - 64 - 1000 * (128 + 144) - 48) succeeds
}

// Reads a message into a new buffer of 64 KiB, and shrinks that to the size that arrived.
fn receive(edit heap: OwnedHeap, parent: Block, size: Size) -> Block {
  heap.resize(heap.allocate(parent, 65_536, "message"), size)
}

test "a peer's shrunk buffers leave all the rest of the heap to its neighbor" {
  var heap = OwnedHeap.new(64 << 20)
  peer = heap.allocate(heap.root, 64, "peer")
  heap.set_limit(peer, 262_144)
  for _ in 0..1022 { _ = receive(edit heap, peer, 100) }

  expect heap.view(peer).total() == 163_648 and heap.free_bytes() == 66_945_152
  _ = heap.allocate(heap.root, 66_945_104)
  expect heap.free_bytes() == 0
}

test "shrunk buffers are accepted until there's too little left for a new one" {
  var heap = OwnedHeap.new(1 << 20)
  root = heap.root
  for _ in 0..6144 { _ = receive(edit heap, root, 100) }
  expect receive(edit heap, root, 100) fails :no_room
  expect heap.free_bytes() == 65_472
}

test "a queue of shrunk buffers never runs out of room" {
  var heap = OwnedHeap.new(64 << 20), queue = Deque<Block>()
  root = heap.root
  for number in 0..100_000 {
    queue.push_back(receive(edit heap, root, 40 + 37 * number % 1400))
    if queue.size > 2000 {
      heap.free(try queue.pop_front(), _ => {})
    }
  }

  expect queue.size == 2000
}
