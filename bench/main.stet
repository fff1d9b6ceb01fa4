// Times the heap. The last load fills the largest region, so this needs over 4 GiB of memory.
import ownedheap { Block, OwnedHeap }
import random

// `work` returns how many operations it did.
fn time<E>(name: Str, work: fn() -> Int fails E) fails E {
  start = Clock.monotonic()
  count = work()
  nanoseconds = (Clock.monotonic() - start).float_seconds() * 1e9 / F64(count)
  Console.print("{name}: {nanoseconds.to_fixed(1)} ns each, {count.with_commas()} times")
}

// A connection has 3 sessions, each of which has 4 buffers of up to 255 bytes.
fn connect(edit heap: OwnedHeap, edit rng: random.Rng) -> Block {
  connection = heap.allocate(heap.root, 64, "connection")
  heap.set_limit(connection, 1 << 16)
  for _ in 0..3 {
    session = heap.allocate(connection, 32, "session")
    for _ in 0..4 { _ = heap.allocate(session, rng.below(256), "buffer") }
  }

  connection
}

fn time_service() {
  var heap = OwnedHeap.new(1 << 24), rng = random.new(1), connections = List<Block>()
  for _ in 0..1000 { connections.push(connect(edit heap, edit rng)) }

  time("allocate and free, among 1,000 connections", () => {
    var freed = 0
    for _ in 0..1_000_000 {
      index = rng.below(connections.size)
      heap.free(connections[index], _ => { freed += 1 })
      connections[index] = connect(edit heap, edit rng)
    }

    freed
  })

  branch = connect(edit heap, edit rng)
  time("transfer a branch between them", () => {
    count = 10_000_000
    for _ in 0..count {
      heap.transfer(branch, connections[rng.below(connections.size)])
    }

    count
  })
}

fn time_deepest_chain() {
  var heap = OwnedHeap.new(ownedheap.max_capacity)
  var top = heap.allocate(heap.root, 0)
  time("fill 4 GiB with one chain, from the bottom up", () => {
    var count = 1
    loop {
      above = heap.allocate(heap.root, 0) catch :no_room { return count }
      heap.transfer(top, above)
      top = above
      count += 1
    }
  })

  time("free that chain", () => {
    var freed = 0
    heap.free(top, _ => { freed += 1 })
    freed
  })
}

fn main() {
  time_service()
  time_deepest_chain()
}
