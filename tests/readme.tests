import ownedheap { OwnedHeap, Refusal }

test "the README's example" {
  var heap = OwnedHeap.new(1 << 20)
  connection = heap.allocate(heap.root, 64, "connection")
  heap.set_limit(connection, 4096)
  name = heap.allocate(connection, 3, "name")
  heap.bytes(name).copy_from("ada")

  expect heap.allocate(connection, 5000, "upload") fails Refusal.over_limit(connection)
  expect heap.tree(heap.root) == """
    root: 64 own, 256 total
      connection: 128 own, 192 total, limit 4096
        name: 64 own, 64 total
    """

  var reports = List<Text>()
  heap.free(connection, gone => reports.push("{gone.label()} {gone.own()} {gone.total()}"))
  expect reports == ["name 64 64", "connection 128 192"] and heap.view(heap.root).total() == 64
}

test "the README's growing buffer" {
  var heap = OwnedHeap.new(1 << 20)
  var buffer = heap.allocate(heap.root, 0, "buffer")
  for packet in ["GET /index.html", " HTTP/1.1"] {
    filled = heap.bytes(buffer).size
    buffer = heap.resize(buffer, filled + packet.size)
    heap.bytes(buffer)[filled..].copy_from(packet)
  }

  expect heap.view(buffer).bytes().utf8_lossy() == "GET /index.html HTTP/1.1"
  buffer = heap.resize(buffer, 0)
  expect heap.tree(buffer) == "buffer: 64 own, 64 total"
}

test "the README's named connection" {
  var heap = OwnedHeap.new(1 << 20)
  var connection = heap.allocate(heap.root, 64, "connection")

  peer = "ada@example.org"
  connection = heap.rename(connection, "peer {peer}")
  expect heap.tree(connection) == "peer ada@example.org: 144 own, 144 total"
}
