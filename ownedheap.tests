test "a block has its own bytes, a label and a parent" {
  var heap = OwnedHeap.new(1024)
  session = heap.allocate(heap.root, 2, "séance")
  name = heap.allocate(session, 3)
  heap.bytes(name).copy_from("ada")
  heap.bytes(session).fill(0xff)

  expect heap.bytes(name) == "ada".bytes and heap.view(session).bytes() == [0xff, 0xff]
  expect heap.view(session).label() == "séance" and heap.view(name).label() == ""
  expect heap.view(name).parent() == session and heap.view(heap.root).parent() is none
}

test "an allocation counts toward each ancestor's total, and no other" {
  var heap = OwnedHeap.new(1024)
  first = heap.allocate(heap.root, 1)
  second = heap.allocate(heap.root, 20)
  buffer = heap.allocate(first, 300)
  expect totals_of(heap, [heap.root, first, second, buffer]) == [321, 301, 20, 300]
}

test "a region can be filled to its last byte" {
  var heap = OwnedHeap.new(1024 + each(0, 15))
  room = 1024 - min_capacity - header_size
  expect heap.allocate(heap.root, room + 1) fails :no_room
  expect heap.allocate(heap.root, room, "x") fails :no_room
  _ = heap.allocate(heap.root, room)
  expect heap.free_bytes() == 0
}

test "the smallest heap has room for nothing, of any size" {
  var heap = OwnedHeap.new(min_capacity)
  size = each(0, max_capacity - header_size, max_capacity, 1 << 32, 1 << 56)
  expect heap.allocate(heap.root, size) fails :no_room
}

test "a label can have 255 bytes, and no more" {
  var heap = OwnedHeap.new(1024)
  expect heap.allocate(heap.root, 0, "x".repeat(256)) fails :label_too_long
  block = heap.allocate(heap.root, 0, "x".repeat(255))
  expect heap.view(block).label() == "x".repeat(255)
}

fn totals_of(heap: OwnedHeap, blocks: [Block]) -> List<Int> {
  blocks.map(block => heap.view(block).total())
}
