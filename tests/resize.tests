import ownedheap {
  Block, OwnedHeap, Refusal, allocate_at_end, expect_dead, max_capacity, offset_of, region_of,
  totals_of,
}

test "a resized block keeps its label and first bytes, and what was cut off doesn't come back" {
  var heap = OwnedHeap.new(1 << 20)
  var buffer = heap.allocate(heap.root, 3, "buffer")
  heap.bytes(buffer).copy_from("ada")

  buffer = heap.resize(buffer, 100)
  expect heap.bytes(buffer) == concat(["ada", "\0".repeat(97)])
  expect heap.view(buffer).label() == "buffer"
  expect heap.view(buffer).own() == 160 and heap.view(heap.root).total() == 224

  for kept in ["ad", "ad\0\0\0\0\0\0\0\0", ""] {
    expect heap.resize(buffer, kept.size) == buffer
    expect heap.bytes(buffer) == kept.bytes and heap.view(buffer).label() == "buffer"
    expect heap.view(buffer).own() == 64 and heap.view(heap.root).total() == 128
  }
}

test "a block grows into the space after it, and keeps its handle" {
  var heap = OwnedHeap.new(1024)
  block = heap.allocate(heap.root, 0, "séance")
  secret = heap.allocate(heap.root, 100, "secret")
  heap.bytes(secret).fill(0xff)
  heap.free(secret, _ => {})

  expect heap.resize(block, 169) == block
  expect heap.bytes(block) == [0; 169] and heap.view(block).label() == "séance"
  expect totals_of(heap, [heap.root, block]) == [288, 224] and heap.free_bytes() == 736
}

test "a block whose own bytes don't grow is resized in a full heap, under full limits" {
  var heap = OwnedHeap.new(1024)
  block = heap.allocate(heap.root, 900)
  heap.set_limit(block, 960)
  heap.set_limit(heap.root, 1024)
  for (size, free_bytes) in [(912, 0), (897, 0), (896, 16), (0, 912)] {
    expect heap.resize(block, size) == block
    expect heap.bytes(block).size == size and heap.free_bytes() == free_bytes
  }
}

test "a resize to the same size changes nothing" {
  var heap = OwnedHeap.new(1024)
  block = heap.allocate(heap.root, 3, "name")
  heap.bytes(block).copy_from("ada")
  region = copy region_of(heap)
  expect heap.resize(block, 3) == block
  expect region_of(heap) == region
}

test "a resize is refused for the root, a dead or foreign handle, or a size that can't fit" {
  var heap = OwnedHeap.new(1 << 20)
  live = heap.allocate(heap.root, 0)
  freed = heap.allocate(heap.root, 0)
  heap.free(freed, _ => {})
  region = copy region_of(heap)

  for size in [0, 1 << 40] {
    expect heap.resize(heap.root, size) fails :is_root
    expect heap.resize(freed, size) fails :freed
    expect heap.resize(OwnedHeap.new(1 << 20, 1).root, size) fails :other_heap
  }

  for size in [max_capacity - 48, max_capacity, 1 << 32, 1 << 40, 1 << 56] {
    expect heap.resize(live, size) fails :no_room
  }

  expect heap.has(live) and region_of(heap) == region
}

expect "{Refusal.is_root}" == "the root can't be freed, resized or renamed"

test "a resize counts only its growth, against the nearest limit" {
  var heap = OwnedHeap.new(1 << 20)
  connection = heap.allocate(heap.root, 64, "connection")
  heap.set_limit(connection, 4096)
  var block = heap.allocate(connection, 2000)
  for size in [2001, 3920] { block = heap.resize(block, size) }
  expect heap.view(connection).total() == 4096

  too_large = each(3921, 1 << 40)
  expect heap.resize(block, too_large) fails Refusal.over_limit(connection)
  heap.set_limit(block, 3968)
  expect heap.resize(block, too_large) fails Refusal.over_limit(block)

  block = heap.resize(block, 0)
  expect heap.view(connection).total() == 176 and heap.view(block).limit() == 3968
}

test "a block that moves keeps its children, its limit and its place among its siblings" {
  var heap = OwnedHeap.new(1 << 20)
  _ = heap.allocate(heap.root, 0, "a")
  b = heap.allocate(heap.root, 0, "b")
  _ = heap.allocate(heap.root, 0, "c")
  x = heap.allocate(b, 0, "x")
  y = heap.allocate(b, 0, "y")
  heap.set_limit(b, 2000)

  moved = heap.resize(b, 1000)
  expect not heap.has(b) and heap.view(x).parent() == moved and heap.view(y).parent() == moved
  expect heap.tree(heap.root) == """
    root: 64 own, 1376 total
      a: 64 own, 64 total
      b: 1056 own, 1184 total, limit 2000
        x: 64 own, 64 total
        y: 64 own, 64 total
      c: 64 own, 64 total
    """

  var reports = List<Text>()
  heap.free_children(heap.root, gone => reports.push(gone.label()))
  expect reports == ["c", "y", "x", "b", "a"]
}

test "a block can grow to fill the region, though two copies of it wouldn't fit" {
  var heap = OwnedHeap.new(1024)
  var block = allocate_at_end(edit heap, 500)
  contents = List.filled_by(500, index => u8(index % 251))
  heap.bytes(block).copy_from(contents)

  expect heap.resize(block, 913) fails :no_room
  block = heap.resize(block, 912)
  expect heap.bytes(block) == contents + List.filled(412, u8(0)) and heap.free_bytes() == 0

  for (size, free_bytes) in [(896, 16), (0, 912), (912, 0)] {
    block = heap.resize(block, size)
    expect heap.free_bytes() == free_bytes
  }

  expect heap.bytes(block) == [0; 912]
}

test "a block's room is its own space and the gaps on both sides of it" {
  var heap = OwnedHeap.new(1024), blocks = List<Block>()
  for index in 0..5 {
    blocks.push(heap.allocate(heap.root, 144))
    heap.bytes(blocks[index]).fill(u8(index + 1))
  }

  for index in [1, 3] {
    heap.free(blocks[index], _ => {})
  }

  expect heap.free_bytes() == 384
  expect heap.resize(blocks[0], 337) fails :no_room
  expect heap.resize(blocks[2], 529) fails :no_room

  third = heap.resize(blocks[2], 528)
  expect heap.bytes(third) == List.filled(144, u8(3)) + List.filled(384, u8(0))
  expect heap.bytes(blocks[0]) == [1; 144] and heap.bytes(blocks[4]) == [5; 144]
}

// Resizes the block whose latest handle is the last of `handles`. All the others have to be dead.
fn resize_latest(edit heap: OwnedHeap, edit handles: List<Block>, size: Size) {
  given = handles.pop() else panic("a block has a handle")
  returned = heap.resize(given, size)
  if returned != given { handles.push(given) }
  for replaced in handles { expect_dead(edit heap, replaced) }
  handles.push(returned)
}

test "a handle that a resize has replaced stays dead" {
  var heap = OwnedHeap.new(1 << 20)
  var handles: List<Block> = [heap.allocate(heap.root, 16)]
  for _ in 0..1000 {
    neighbor = heap.allocate(heap.root, 16)
    resize_latest(edit heap, edit handles, 5000)
    heap.free(neighbor, _ => {})
    resize_latest(edit heap, edit handles, 16)
  }

  expect heap.view(heap.root).total() == 128
}

test "a block that comes back to where it was doesn't revive its old handle" {
  var heap = OwnedHeap.new(1024)
  first = heap.allocate(heap.root, 16)
  neighbor = heap.allocate(heap.root, 400)
  _ = heap.allocate(heap.root, 272)
  second = heap.resize(first, 80)
  heap.free(neighbor, _ => {})

  third = heap.resize(second, 208)
  expect offset_of(second) != offset_of(first) and offset_of(third) == offset_of(first)
  expect_dead(edit heap, each(first, second))
}
