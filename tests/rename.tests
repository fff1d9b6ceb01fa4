import ownedheap { Block, OwnedHeap, Refusal, allocate_at_end, expect_dead, region_of, totals_of }

test "a renamed block keeps its bytes, its limit and its children" {
  var heap = OwnedHeap.new(1 << 20)
  var connection = heap.allocate(heap.root, 64, "connection")
  heap.bytes(connection).fill(7)
  heap.set_limit(connection, 4096)
  _ = heap.allocate(connection, 3, "name")

  connection = heap.rename(connection, "peer 1042")
  expect heap.bytes(connection) == [7; 64]
  expect heap.tree(heap.root) == """
    root: 64 own, 256 total
      peer 1042: 128 own, 192 total, limit 4096
        name: 64 own, 64 total
    """
}

test "a renamed block is walked and reported by its new label, in its old place" {
  var heap = OwnedHeap.new(1 << 20)
  _ = heap.allocate(heap.root, 0, "a")
  b = heap.allocate(heap.root, 0, "b")
  _ = heap.allocate(heap.root, 0, "c")
  x = heap.allocate(b, 0, "x")
  _ = heap.allocate(b, 0, "y")

  label = each("session", "a label that makes it move")
  _ = heap.rename(b, label)
  _ = heap.rename(x, "a")

  var visits = List<Text>(), reports = List<Text>()
  heap.walk(heap.root, (view, _) => visits.push(view.label()))
  expect visits == ["root", "a", label, "a", "y", "c"]
  heap.free_children(heap.root, gone => reports.push(gone.label()))
  expect reports == ["c", "y", "a", label, "a"]
}

test "a rename to a label that's too long, or to the same one, changes nothing" {
  var heap = OwnedHeap.new(1 << 20)
  label = "é".repeat(127)
  block = heap.rename(heap.allocate(heap.root, 0, "x".repeat(255)), label)
  region = copy region_of(heap)

  expect heap.rename(block, "é".repeat(128)) fails :label_too_long
  expect heap.view(block).label() == label
  expect heap.rename(block, label) == block
  expect region_of(heap) == region
}

test "a new label outlasts resizes, writes and transfers" {
  var heap = OwnedHeap.new(1 << 20)
  var buffer = allocate_at_end(edit heap, 3)
  heap.bytes(buffer).copy_from("abc")
  buffer = heap.rename(buffer, "upload")
  buffer = heap.resize(buffer, 5000)
  expect heap.view(buffer).label() == "upload"

  buffer = heap.rename(buffer, "reply")
  expect heap.bytes(buffer) == concat(["abc", "\0".repeat(4997)])
  heap.bytes(buffer).fill(255)
  queue = heap.allocate(heap.root, 0, "queue")
  heap.transfer(buffer, queue)

  var reports = List<Text>()
  heap.free(queue, gone => reports.push(gone.label()))
  expect reports == ["reply", "queue"] and heap.view(heap.root).total() == 64
}

test "a rename checks its handle before its label" {
  var heap = OwnedHeap.new(1 << 20)
  freed = heap.allocate(heap.root, 0)
  heap.free(freed, _ => {})

  label = "x".repeat(256)
  expect heap.rename(OwnedHeap.new(1 << 20, 1).root, label) fails :other_heap
  expect heap.rename(freed, label) fails :freed
  expect heap.rename(heap.root, label) fails :is_root
  expect heap.rename(heap.root, "root") fails :is_root
}

test "a rename counts only its growth, against the nearest limit" {
  var heap = OwnedHeap.new(1 << 20)
  connection = heap.allocate(heap.root, 64, "connection")
  heap.set_limit(connection, 208)
  block = heap.rename(heap.allocate(connection, 0, "name"), "x".repeat(32))
  expect totals_of(heap, [heap.root, connection, block]) == [272, 208, 80]

  expect heap.rename(block, "y".repeat(33)) fails Refusal.over_limit(connection)
  heap.set_limit(block, 80)
  region = copy region_of(heap)
  expect heap.rename(block, "y".repeat(33)) fails Refusal.over_limit(block)
  expect heap.rename(block, "y".repeat(256)) fails :label_too_long
  expect region_of(heap) == region

  expect heap.rename(block, "y".repeat(32)) == block
  expect heap.rename(block, "") == block
  expect totals_of(heap, [heap.root, connection, block]) == [240, 176, 48]
}

test "a label can fill the region's last bytes, and a shorter one frees them" {
  var heap = OwnedHeap.new(1024)
  first = allocate_at_end(edit heap, 864)
  contents = List.filled_by(864, index => u8(index % 251))
  heap.bytes(first).copy_from(contents)

  expect heap.rename(first, "x".repeat(49)) fails :no_room
  moved = heap.rename(first, "x".repeat(48))
  expect_dead(edit heap, first)
  heap.set_limit(moved, 960)
  expect heap.rename(moved, "x".repeat(49)) fails Refusal.over_limit(moved)

  for (label_size, free_bytes) in [(33, 0), (48, 0), (32, 16), (0, 48), (48, 0)] {
    expect heap.rename(moved, "y".repeat(label_size)) == moved
    expect heap.bytes(moved) == contents and heap.free_bytes() == free_bytes
  }
}

test "freeing by the handle from before a rename doesn't say that the block is gone" {
  var heap = OwnedHeap.new(1024), blocks = List<Block>()
  for _ in 0..5 { blocks.push(heap.allocate(heap.root, 144)) }
  for block in blocks[3..] {
    heap.free(block, _ => {})
  }

  renamed = heap.rename(blocks[0], "peer")
  expect heap.free(blocks[0], _ => {}) fails :freed
  expect "{Refusal.freed}" == "the block has been freed, or its handle was replaced"
  expect heap.has(renamed) and heap.view(heap.root).total() == 656
  heap.free(renamed, _ => {})
  expect heap.view(heap.root).total() == 448
}
