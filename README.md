# ownedheap
A hierarchical allocator. Every block has a parent, whole branches are freed or handed over
together, and any branch can carry a byte limit. A *branch* is a block and everything under it. The
blocks, and the headers that link them, all lie in one byte region.

Add it to a program with `stet add PATH/TO/THIS/FOLDER local/ownedheap`, and then:

```stet
import local/ownedheap { OwnedHeap }

fn main() {
  var heap = OwnedHeap.new(1 << 20)
  connection = heap.allocate(heap.root, 64, "connection")
  heap.set_limit(connection, 4096)
  name = heap.allocate(connection, 3, "name")
  heap.bytes(name).copy_from("ada")

  _ = heap.allocate(connection, 5000, "upload") catch e { Console.print("refused: {e}") }
  Console.print(heap.tree(heap.root))
  heap.free(connection, gone => Console.print("freed {gone.label()}"))
}
```
```text
refused: a branch would hold more than its limit
root: 0 own, 67 total
  connection: 64 own, 67 total, limit 4096
    name: 3 own, 3 total
freed name
freed connection
```

demo/main.stet also hands a session from one connection to another. Build and run it with
`stet build demo/main.stet -o tmp/demo && tmp/demo`.

## Calls
| Call | What it does | Its time grows with |
|-|-|-|
| `OwnedHeap.new(capacity)` | Makes a region of 64 bytes to just under 4 GiB, with a `root` block | |
| `allocate(parent, size, label)` | Returns a `Block` of zeros. The label is optional | Depth and size |
| `bytes(block)` | The block's bytes, to read or change in place | |
| `view(block)` | Has `block()`, `parent()`, `label()`, `bytes()`, `total()` and `limit()` | |
| `has(block)` | Says whether the block is still there | |
| `set_limit(block, limit)` | Limits the branch's total. `none` lifts the limit | |
| `transfer(block, new_parent)` | Hands a branch over. Its handles stay valid | Depth |
| `free(block, report)` | Frees a branch, and shows `report` each block's view, children first | Depth and blocks |
| `free_children(block, report)` | The same, but keeps the block itself | Depth and blocks |
| `tree(block)` | Returns who holds what, as text | Blocks |
| `walk(block, visit)` | Gives `visit` each block's view and depth, parents first | Blocks |
| `free_bytes()` | How much of the region is unused | |

A call that can't be done fails with a `Refusal`: `:over_limit(block)`, `:own_ancestor`, `:no_room`,
`:freed`, `:is_root` or `:label_too_long`.

- Totals and limits count the bytes that you ask for. A block also takes a 48-byte header and its
  label from the region, rounded up to 16, so a limit doesn't bound how many empty blocks there are.
- A freed block's handle is refused from then on. Use a handle only with the heap that it came from.
- An allocation visits every ancestor, so build a very deep chain from the bottom up, by transfers.
  From the top down, 50,000 levels took 12 seconds.
- Finding room takes constant time, unless the heap is so full that only gaps of nearly the wanted
  size are left. Those are then searched one by one.

In bench/main.stet, among 1,000 connections, allocating and freeing a block took about 70 ns, and a
transfer 16 ns. A chain 89 million deep, which fills the largest region, was freed in 2 seconds.

## What's proved
- A refused `allocate`, `transfer`, `set_limit`, `free` or `free_children` leaves every byte of the
  heap as it was.
- Those five calls allocate no memory outside the region, apart from what your `report` does.
- `free` is refused exactly when `has` is false or the block is the root, and `free_children`
  exactly when `has` is false.
- The size classes that gaps are sorted into are in order of size.

The proofs about freeing are checked for the `report` functions that this project passes.

## What's only tested
These are checked after each of thousands of random calls, against a plain model:
- No block becomes its own ancestor, no branch exceeds its limit, and a total is always the block's
  own bytes plus its children's totals.
- A call is refused only when it has to be.
- Freeing reports each block of the branch once, children first, and frees nothing else.
- Blocks start as zeros and never overlap, old handles stay dead, and freed space all comes back.

Nothing in the package recurses, and test/large.stet frees a chain two million deep. Offsets into
the region are checked at run time, so one that's out of bounds would panic.
