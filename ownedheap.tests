// Examples of allocating, freeing, limiting, transferring and walking. The other tests of the whole
// heap are in tests/ and placement.tests, and share the helpers that come first here.

pub fn totals_of(heap: OwnedHeap, blocks: [Block]) -> List<Int> fails Refusal {
  blocks.map(block => heap.view(block).total())
}

// Other files' tests can't read private fields, so they use these two.
pub fn region_of(heap: OwnedHeap) -> [u8] { heap.arena.region }
pub fn offset_of(block: Block) -> Int { block.at }

// Gives an empty heap a block that's at the region's end, so that it has to move to grow.
pub fn allocate_at_end(edit heap: OwnedHeap, size: Size) -> Block fails Refusal {
  own = header.span_for(size, 0)
  filler = heap.allocate(heap.root, heap.free_bytes() - own - header_size)
  block = heap.allocate(heap.root, size)
  heap.free(filler, _ => {})
  block
}

pub fn expect_dead(edit heap: OwnedHeap, block: Block) {
  expect not heap.has(block)
  expect heap.view(block) fails :freed
  expect heap.resize(block, 16) fails :freed
  expect heap.rename(block, "") fails :freed
  expect heap.free(block, _ => {}) fails :freed
}

test "a block has its own bytes, a label and a parent" {
  var heap = OwnedHeap.new(1024)
  session = heap.allocate(heap.root, 2, "séance")
  name = heap.allocate(session, 3)
  heap.bytes(name).copy_from("ada")
  heap.bytes(session).fill(0xff)

  expect heap.bytes(name) == "ada".bytes and heap.view(session).bytes() == [0xff, 0xff]
  expect heap.view(session).label() == "séance" and heap.view(name).label() == ""
  expect heap.view(name).parent() == session and heap.view(heap.root).parent() is none
}

test "a block's own bytes are all that it takes of the region" {
  (size, label, own) = each(
    (0, "", 48),
    (1, "", 64),
    (16, "", 64),
    (17, "", 80),
    (14, "é", 64),
    (15, "é", 80),
    (0, "x".repeat(255), 304),
  )

  var heap = OwnedHeap.new(1 << 20)
  room = heap.free_bytes()
  block = heap.allocate(heap.root, size, label)
  expect heap.view(block).own() == own and room - heap.free_bytes() == own
  expect heap.bytes(block).size == size
}

test "an allocation counts toward each ancestor's total, and no other" {
  var heap = OwnedHeap.new(1024)
  first = heap.allocate(heap.root, 1)
  second = heap.allocate(heap.root, 20)
  buffer = heap.allocate(first, 300)
  expect totals_of(heap, [heap.root, first, second, buffer]) == [560, 416, 80, 352]
}

test "a region can be filled to its last byte" {
  var heap = OwnedHeap.new(1024 + each(0, 15))
  room = 1024 - min_capacity - header_size
  expect heap.allocate(heap.root, room + 1) fails :no_room
  expect heap.allocate(heap.root, room, "x") fails :no_room
  _ = heap.allocate(heap.root, room)
  expect heap.free_bytes() == 0
}

test "the smallest heap has room for nothing, of any size" {
  var heap = OwnedHeap.new(min_capacity)
  size = each(0, max_capacity - header_size, max_capacity, 1 << 32, 1 << 56)
  expect heap.allocate(heap.root, size) fails :no_room
}

test "a label can have 255 bytes, and no more" {
  var heap = OwnedHeap.new(1024)
  expect heap.allocate(heap.root, 0, "x".repeat(256)) fails :label_too_long
  block = heap.allocate(heap.root, 0, "x".repeat(255))
  expect heap.view(block).label() == "x".repeat(255)
}

test "freeing reports a whole branch, children first, and leaves the rest" {
  var heap = OwnedHeap.new(1024)
  older = heap.allocate(heap.root, 1)
  connection = heap.allocate(heap.root, 2, "connection")
  newer = heap.allocate(heap.root, 4)
  session = heap.allocate(connection, 8, "session")
  name = heap.allocate(session, 16, "name")
  buffer = heap.allocate(connection, 32, "buffer")

  var reports = List<Text>()
  heap.free(connection, gone => reports.push("{gone.label()} {gone.total()}"))
  expect reports == ["buffer 96", "name 80", "session 144", "connection 304"]
  expect not [connection, session, name, buffer].any(block => heap.has(block))
  expect totals_of(heap, [heap.root, older, newer]) == [192, 64, 64]
}

test "the root can be emptied, but not freed" {
  var heap = OwnedHeap.new(1024), count = 0
  _ = heap.allocate(heap.allocate(heap.root, 5), 6)
  expect heap.free(heap.root, _ => { count += 1 }) fails :is_root
  heap.free_children(heap.root, _ => { count += 1 })
  expect count == 2 and heap.view(heap.root).total() == 64
  expect heap.free_bytes() == 1024 - min_capacity
}

test "a block whose children are freed keeps its bytes and its limit, and has their room again" {
  var heap = OwnedHeap.new(1 << 20)
  pool = heap.allocate(heap.root, 3, "pool")
  heap.bytes(pool).copy_from("ada")
  heap.set_limit(pool, 256)
  _ = heap.allocate(pool, 144)

  var reports = List<(Int, Block?)>()
  heap.free_children(pool, gone => reports.push((gone.own(), gone.parent())))
  expect reports == [(192, some(pool))]
  heap.free_children(pool, _ => panic("nothing is left to report"))

  expect heap.bytes(pool) == "ada".bytes and heap.tree(pool) == "pool: 64 own, 64 total, limit 256"
  expect heap.allocate(pool, 145) fails Refusal.over_limit(pool)
  expect heap.allocate(pool, 144) succeeds
}

test "a block that takes a freed one's place gets neither its bytes nor its handle" {
  var heap = OwnedHeap.new(1024)
  secret = heap.allocate(heap.root, 6)
  heap.bytes(secret).copy_from("sesame")
  heap.free(secret, _ => {})

  successor = heap.allocate(heap.root, 6)
  expect successor.at == secret.at and heap.bytes(successor) == [0; 6]
  expect heap.bytes(secret) fails :freed
  expect heap.allocate(secret, 1) fails :freed
  expect heap.free(secret, _ => {}) fails :freed
  expect heap.free_children(secret, _ => {}) fails :freed
  expect heap.view(secret) fails :freed
  expect heap.walk(secret, (_, _) => panic("a freed handle has nothing to visit")) fails :freed
  expect heap.tree(secret) fails :freed
}

test "bytes that look like a freed block's header don't revive its handle" {
  var heap = OwnedHeap.new(1024)
  _ = heap.allocate(heap.root, 16)
  victim = heap.allocate(heap.root, 16)
  forgery = copy heap.arena.region[victim.at..victim.at + header_size]
  heap.free_children(heap.root, _ => {})

  packet = heap.allocate(heap.root, 256)
  start = victim.at - packet.at - header_size
  heap.bytes(packet)[start..start + header_size].copy_from(forgery)
  expect header.serial_of(heap.arena.region, victim.at) == victim.serial
  expect not heap.has(victim)
}

type Ending = free | free_parent | free_children | resize | rename

test "however a handle dies, its refusal's text says what may have happened" {
  var heap = OwnedHeap.new(1024)
  parent = heap.allocate(heap.root, 0)
  block = heap.allocate(parent, 0)
  _ = heap.allocate(heap.root, 0)
  match each(Ending.all) {
    :free => heap.free(block, _ => {})
    :free_parent => heap.free(parent, _ => {})
    :free_children => heap.free_children(parent, _ => {})
    :resize => _ = heap.resize(block, 100)
    :rename => _ = heap.rename(block, "peer")
  }

  is_still_there = heap.has(parent) and heap.view(parent).total() > heap.view(parent).own()
  expect_dead(edit heap, block)
  text = heap.tree(block) catch refusal { "{refusal}" }
  expect text.contains(if is_still_there { "handle was replaced" } else { "has been freed" })
}

test "a heap doesn't take another heap's block for its own" {
  var first = OwnedHeap.new(1024, 1), second = OwnedHeap.new(1024, 2)
  theirs = first.allocate(first.root, 4)
  ours = second.allocate(second.root, 4)
  expect not second.has(theirs)
  expect theirs != ours and first.root != second.root
}

// Gives `theirs` to every call. `ours` is the other handle of each transfer.
fn expect_other_heap(edit heap: OwnedHeap, ours: Block, theirs: Block) {
  region = copy heap.arena.region
  (had_ours, room) = (heap.has(ours), heap.free_bytes())

  expect not heap.has(theirs) and theirs != ours
  expect heap.allocate(theirs, 4) fails :other_heap
  expect heap.allocate(theirs, 1 << 40, "x".repeat(256)) fails :other_heap
  expect heap.resize(theirs, 0) fails :other_heap
  expect heap.resize(theirs, 1 << 40) fails :other_heap
  expect heap.rename(theirs, "") fails :other_heap
  expect heap.bytes(theirs) fails :other_heap
  expect heap.view(theirs) fails :other_heap
  expect heap.set_limit(theirs, 4096) fails :other_heap
  expect heap.set_limit(theirs, 0) fails :other_heap
  expect heap.transfer(theirs, ours) fails :other_heap
  expect heap.transfer(ours, theirs) fails :other_heap
  expect heap.transfer(theirs, theirs) fails :other_heap
  expect heap.free(theirs, _ => panic("nothing is reported")) fails :other_heap
  expect heap.free_children(theirs, _ => panic("nothing is reported")) fails :other_heap
  expect heap.walk(theirs, (_, _) => panic("nothing is visited")) fails :other_heap
  expect heap.tree(theirs) fails :other_heap
  expect heap.arena.region == region and heap.has(ours) == had_ours and heap.free_bytes() == room
}

test "every call refuses another heap's root, or its block, live or freed" {
  var first = OwnedHeap.new(1024, 1), second = OwnedHeap.new(1024, 2)
  block = first.allocate(first.root, 4)
  ours = second.allocate(second.root, 4)
  theirs = each(block, first.root)
  expect_other_heap(edit second, ours, theirs)
  first.free(block, _ => {})
  expect_other_heap(edit second, ours, theirs)
}

test "another heap's handle is refused before a freed one" {
  var heap = OwnedHeap.new(1 << 20), other = OwnedHeap.new(1 << 20, 4_294_967_295)
  if each(false, true) { swap(edit heap, edit other) }
  expect heap.view(other.root) fails :other_heap

  block = heap.allocate(heap.root, 0)
  heap.free(block, _ => {})
  expect heap.transfer(block, other.root) fails :other_heap
  expect heap.transfer(block, heap.root) fails :freed
  expect_other_heap(edit heap, block, other.root)
}

expect OwnedHeap.new(1024).root == OwnedHeap.new(1024, 0).root
expect "{Refusal.other_heap}" == "the block belongs to another heap"

fn refusal_text(call: fn() fails Refusal) -> Text? {
  call() catch refusal { return "{refusal}" }
  none
}

test "an allocation is refused for its parent, then its label, then a limit, and then room" {
  var heap = OwnedHeap.new(128)
  (root, freed) = (heap.root, heap.allocate(heap.root, 0))
  heap.free(freed, _ => {})
  heap.set_limit(root, 64)
  (longest, too_long) = ("x".repeat(255), "x".repeat(256))

  expect refusal_text(() => { _ = heap.allocate(freed, 1000, too_long) })
    == "the block has been freed, or its handle was replaced"
  expect refusal_text(() => { _ = heap.allocate(root, 1000, too_long) })
    == "a label can't be longer than 255 bytes"
  expect refusal_text(() => { _ = heap.allocate(root, 1000, longest) })
    == "a branch would hold more than its limit"

  heap.set_limit(root, none)
  expect refusal_text(() => { _ = heap.allocate(root, 1000, longest) })
    == "no gap in the heap is large enough"
  expect refusal_text(() => heap.transfer(root, root))
    == "a block can't be moved into its own branch"
}

test "a limit covers the whole branch, up to its last byte" {
  var heap = OwnedHeap.new(1024)
  connection = heap.allocate(heap.root, 10)
  heap.set_limit(connection, 320)
  session = heap.allocate(connection, 20)
  heap.set_limit(session, 400)

  expect heap.allocate(session, 273) fails Refusal.over_limit(session)
  expect heap.allocate(session, 129) fails Refusal.over_limit(connection)
  buffer = heap.allocate(session, 80)
  _ = heap.allocate(buffer, 0)
  _ = heap.allocate(heap.root, 200)

  heap.free(buffer, _ => {})
  _ = heap.allocate(connection, 128)
}

test "a limited branch can't crowd out its neighbors with empty blocks" {
  var heap = OwnedHeap.new(1 << 20)
  peer = heap.allocate(heap.root, 0, "peer")
  heap.set_limit(peer, 4096)
  for _ in 0..63 { _ = heap.allocate(peer, 0, "empty header") }

  expect heap.allocate(peer, 0, "empty header") fails Refusal.over_limit(peer)
  expect totals_of(heap, [peer, heap.root]) == [4096, 4160] and heap.free_bytes() == 1_044_416
  _ = heap.allocate(heap.root, 1_000_000)
}

data Request { size: u8, label: Text, is_transferred: Bool }

test "whatever a branch is given, it takes no more than its limit" (requests: List<Request>) {
  var heap = OwnedHeap.new(4096)
  room = heap.free_bytes()
  peer = heap.allocate(heap.root, 0)
  limit = each(48, 300, 1024)
  heap.set_limit(peer, limit)

  for request in requests {
    label = request.label.first_bytes(max_label_size)
    if request.is_transferred {
      gift = heap.allocate(heap.root, request.size, label)
      heap.transfer(gift, peer) catch :over_limit(_) {
        heap.free(gift, _ => {})
      }
    } else {
      _ = heap.allocate(peer, request.size, label) catch :over_limit(_) {}
    }

    expect room - heap.free_bytes() <= limit
  }
}

test "a limit can be lowered as far as the total, raised or lifted" {
  var heap = OwnedHeap.new(1024)
  block = heap.allocate(heap.root, 10)
  expect heap.set_limit(heap.root, 127) fails :over_limit(_)
  heap.set_limit(heap.root, 128)
  expect heap.allocate(block, 1) fails :over_limit(_)

  limit: Size? = each(some(192), some(1 << 32), some(1 << 56), none)
  heap.set_limit(heap.root, limit)
  expect heap.view(heap.root).limit() == limit
  _ = heap.allocate(block, 1)
}

test "a limit counts its own block's header, and comes before a lack of room" {
  var heap = OwnedHeap.new(1 << 20)
  block = heap.allocate(heap.root, 100)
  for limit in [100, 159] {
    expect heap.set_limit(block, limit) fails Refusal.over_limit(block)
  }

  heap.set_limit(block, 160)
  for size in [0, 1 << 40] {
    expect heap.allocate(block, size) fails Refusal.over_limit(block)
  }

  expect heap.allocate(heap.root, 1 << 40) fails :no_room
}

test "the largest limit is exact, even for sizes that no region could hold" {
  var heap = OwnedHeap.new(1024)
  root = heap.root
  heap.set_limit(root, 1 << 56)
  expect heap.allocate(root, (1 << 56) - 112) fails :no_room
  expect heap.allocate(root, (1 << 56) - 111) fails Refusal.over_limit(root)
  expect heap.allocate(root, 1 << 56, "x".repeat(255)) fails Refusal.over_limit(root)
}

test "a branch that's handed over takes its total along, and outlives its old owner" {
  var heap = OwnedHeap.new(1024)
  giver = heap.allocate(heap.root, 1)
  receiver = heap.allocate(heap.root, 2)
  session = heap.allocate(giver, 10)
  name = heap.allocate(session, 3)
  heap.bytes(name).copy_from("ada")

  heap.transfer(session, receiver)
  expect totals_of(heap, [heap.root, giver, receiver, session]) == [320, 64, 192, 128]
  heap.free(giver, _ => {})
  expect heap.view(session).parent() == receiver and heap.bytes(name) == "ada".bytes
}

test "a block can be transferred up its own line, but never down it" {
  var heap = OwnedHeap.new(1024)
  var line: List<Block> = [heap.root]
  for depth in 0..4 { line.push(heap.allocate(line[depth], 1)) }

  given = each(0..5)
  target = each(0..5)
  if target >= given {
    expect heap.transfer(line[given], line[target]) fails :own_ancestor
  } else {
    heap.transfer(line[given], line[target])
    expect heap.view(line[given]).parent() == line[target]
  }
}

test "a block that's transferred to its own parent becomes the newest, even under a full limit" {
  var heap = OwnedHeap.new(1 << 20)
  a = heap.allocate(heap.root, 0, "a")
  for label in ["b", "c"] { _ = heap.allocate(heap.root, 0, label) }
  heap.set_limit(heap.root, 256)

  heap.transfer(a, heap.root)
  expect heap.tree(heap.root) == """
    root: 64 own, 256 total, limit 256
      b: 64 own, 64 total
      c: 64 own, 64 total
      a: 64 own, 64 total
    """

  var reports = List<Text>()
  heap.free_children(heap.root, gone => reports.push(gone.label()))
  expect reports == ["a", "c", "b"]
}

test "a transfer only has to fit the limits that it comes under" {
  var heap = OwnedHeap.new(1024)
  full = heap.allocate(heap.root, 0)
  session = heap.allocate(full, 0)
  inside = heap.allocate(full, 50)
  outside = heap.allocate(heap.root, 0)
  _ = heap.allocate(outside, 1)
  heap.set_limit(full, 208)
  heap.set_limit(heap.root, 384)

  heap.transfer(inside, session)
  expect heap.transfer(outside, session) fails Refusal.over_limit(full)
  heap.set_limit(full, 320)
  heap.transfer(outside, session)
}

test "a transfer of empty blocks counts their headers" {
  var heap = OwnedHeap.new(1 << 20)
  a = heap.allocate(heap.root, 0, "a")
  b = heap.allocate(heap.root, 0, "b")
  for _ in 0..2 { _ = heap.allocate(b, 0) }
  expect totals_of(heap, [heap.root, b]) == [288, 160]

  heap.set_limit(a, 223)
  expect heap.transfer(b, a) fails Refusal.over_limit(a)
  heap.set_limit(a, 224)
  heap.transfer(b, a)
  expect totals_of(heap, [heap.root, a]) == [288, 224]

  heap.free_children(a, _ => {})
  expect totals_of(heap, [heap.root, a]) == [128, 64]
}

data Found { size: Int }

test "a walk stops at its closure's first failure" {
  var heap = OwnedHeap.new(1024)
  for size in [3, 8, 10] { _ = heap.allocate(heap.root, size) }
  expect heap.walk(heap.root, (view, _) => {
    if view.bytes().size > 5 { fail Found { size: view.bytes().size } }
  }) fails Found { size: 8 }
}
