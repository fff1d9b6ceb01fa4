// A service gives each connection a budget. One client asks for too much, then reconnects, and her
// session moves to the new connection before the old one is closed.
import ownedheap { Block, OwnedHeap }

const connection_budget = 8192

fn connect(edit heap: OwnedHeap, number: Int) -> Block {
  connection = heap.allocate(heap.root, 64, "connection {number}")
  heap.set_limit(connection, connection_budget)
  connection
}

fn sign_in(edit heap: OwnedHeap, connection: Block, user: Str) -> Block {
  session = heap.allocate(connection, 256, "session")
  name = heap.allocate(session, user.size, "user name")
  heap.bytes(name).copy_from(user)
  session
}

fn close(edit heap: OwnedHeap, connection: Block) {
  Console.print("\nClosing {heap.view(connection).label()}:")
  heap.free(connection, gone => Console.print("  freed {gone.label()}, {gone.bytes().size} bytes"))
}

fn main() {
  var heap = OwnedHeap.new(1 << 20)
  first = connect(edit heap, 1)
  session = sign_in(edit heap, first, "ada")
  _ = heap.allocate(first, 4096, "read buffer")
  Console.print(heap.tree(heap.root))

  _ = heap.allocate(session, 5000, "upload") catch :over_limit(full) {
    Console.print("\nAn upload of 5000 bytes would put {heap.view(full).label()} over its limit.")
  }

  second = connect(edit heap, 2)
  heap.transfer(session, second)
  close(edit heap, first)
  Console.print("\n{heap.tree(heap.root)}")
  close(edit heap, second)
}
