# ownedheap
A hierarchical allocator. Every block has a parent, whole branches are freed or handed over
together, and any branch can carry a byte limit. A *branch* is a block and everything under it. The
blocks, and the headers that link them, all lie in one byte region.

Add it to a program with `stet add PATH/TO/THIS/FOLDER local/ownedheap`, and then:

```stet
import local/ownedheap { OwnedHeap }

fn main() {
  var heap = OwnedHeap.new(1 << 20)
  connection = heap.allocate(heap.root, 64, "connection")
  heap.set_limit(connection, 4096)
  name = heap.allocate(connection, 3, "name")
  heap.bytes(name).copy_from("ada")

  _ = heap.allocate(connection, 5000, "upload") catch e { Console.print("refused: {e}") }
  Console.print(heap.tree(heap.root))
  heap.free(connection, gone => Console.print("freed {gone.label()}"))
}
```
```text
refused: a branch would hold more than its limit
root: 64 own, 256 total
  connection: 128 own, 192 total, limit 4096
    name: 64 own, 64 total
freed name
freed connection
```

demo/main.stet also hands a session from one connection to another. Build and run it with
`stet build demo/main.stet -o tmp/demo && tmp/demo`.

## Growing a buffer
**Always keep the handle that `resize` returns.** A block whose own bytes grow may move, and its old
handle is then dead for good, like a freed block's. Update every copy of it that you've stored.

```stet
fn main() {
  var heap = OwnedHeap.new(1 << 20)
  var buffer = heap.allocate(heap.root, 0, "buffer")
  for packet in ["GET /index.html", " HTTP/1.1"] {
    filled = heap.bytes(buffer).size
    buffer = heap.resize(buffer, filled + packet.size)
    heap.bytes(buffer)[filled..].copy_from(packet)
  }

  Console.print(heap.view(buffer).bytes().utf8_lossy())  // GET /index.html HTTP/1.1
  buffer = heap.resize(buffer, 0)
  Console.print(heap.tree(buffer))  // buffer: 64 own, 64 total
}
```

The block keeps its bytes up to the smaller size, and any new ones are zeros. It also keeps its
label, limit, parent, children and place among its siblings. Only its growth counts against a limit,
and the space that it has counts as room. If its own bytes don't grow, it keeps its handle, and is
never refused for a limit or for room. No other block moves, and every other handle stays valid. The
root can't be resized.

## Naming a connection after its peer
**Always keep the handle that `rename` returns, too.** A label is part of its block's own bytes, so
a longer one can grow the block just as a resize does. The block may then move, or the call may be
refused with `:over_limit` or `:no_room`, which leaves the old label and handle as they were.

```stet
fn main() {
  var heap = OwnedHeap.new(1 << 20)
  var connection = heap.allocate(heap.root, 64, "connection")

  peer = "ada@example.org"  // She has just signed in.
  connection = heap.rename(connection, "peer {peer}")
  Console.print(heap.tree(connection))  // peer ada@example.org: 144 own, 144 total
}
```

A label has 0 to 255 bytes, and needn't be unique. The block keeps its size, bytes, limit, parent,
children and place among its siblings. If its own bytes don't grow, it keeps its handle, and is
never refused for a limit or for room. So to be sure that a name will fit, allocate the block with a
label that's at least as long. The root can't be renamed.

## Calls
| Call | What it does | Its time grows with |
|-|-|-|
| `OwnedHeap.new(capacity, id)` | Makes a region of 64 bytes to just under 4 GiB, with a `root` block. The id is optional | |
| `allocate(parent, size, label)` | Returns a `Block` of zeros. The label is optional | Depth and size |
| `resize(block, size)` | Gives the block exactly `size` bytes, and returns its handle, which may be new | Depth, size and direct children |
| `rename(block, label)` | Gives the block exactly that label, and returns its handle, which may be new | Depth, and if it moves, size and direct children |
| `bytes(block)` | The block's `size` bytes, to read or change in place | |
| `view(block)` | Has `block()`, `parent()`, `label()`, `bytes()`, `own()`, `total()` and `limit()` | |
| `has(block)` | Says whether the block is in this heap, and the handle isn't dead | |
| `set_limit(block, limit)` | Limits the branch's total. `none` lifts the limit | |
| `transfer(block, new_parent)` | Hands a branch over. Its handles stay valid | Depth |
| `free(block, report)` | Frees a branch, and shows `report` each block's view, children first | Depth and blocks |
| `free_children(block, report)` | The same, but keeps the block itself | Depth and blocks |
| `tree(block)` | Returns who holds what, as text | Blocks |
| `walk(block, visit)` | Gives `visit` each block's view and depth, parents first | Blocks |
| `free_bytes()` | How much of the region is unused | |

A call that can't be done fails with a `Refusal`: `:over_limit(block)`, `:own_ancestor`, `:no_room`,
`:freed`, `:is_root`, `:label_too_long` or `:other_heap`.

- Totals and limits count each block's *own bytes*, which are all that it takes of the region:
  **48 + its size + its label's bytes, rounded up to a multiple of 16.** The root's are 64. A limit
  covers the block that carries it too, so the connection above needs one of at least 128 + 64.
- **Limits count bytes, and don't promise anyone a gap.** Blocks stay where they are, so a branch
  that's well within its limit can still leave the free space in pieces too small for a neighbor.
  Allocating a block and shrinking it at once never adds a piece.
- A freed block's handle is refused from then on, with `:freed`. So is one that a resize or a rename
  has replaced. **So `:freed` doesn't always mean that the block is gone.** If you take it for
  "already closed", you may leak a block that's still there under its new handle.
- A tree prints a label bare only if it starts with an ASCII letter or digit, has only characters
  from space to `~`, and has no colon. Any other is put in quotes, with a backslash before each `"`
  or `\` in it. An empty label is `(block)`, and a control character is U+FFFD. `view` gives a label
  as it was set.
- A tree prints right-to-left letters as they are, in quotes, and a screen may reorder such a line.
- A block never moves, except when it's resized or renamed.
- **If your program has several heaps, give each its own id,** from 0 to 4,294,967,295. It's 0 if
  left out. A handle from a heap with a different id is refused with `:other_heap`, before any other
  refusal, and equals none of this heap's. Heaps with the same id aren't told apart: one may take
  the other's handle for its own, and read, change or free the wrong block. That goes for a heap
  that replaces an earlier one too.
- An allocation visits every ancestor, so build a very deep chain from the bottom up, by transfers.
  From the top down, 50,000 levels took 12 seconds.
- Finding room takes constant time, unless no gap is clearly larger than the block. Those of nearly
  its size are then searched one by one, which can happen in a fragmented heap that's mostly free.
  **One call may search them all, and so may each refusal.** But a run of accepted calls for one
  size isn't slowed again and again by the same gaps that are too small.
- A block grows where it is if it can. If a resize has to move it, and its own bytes less than
  double, it's left *headroom*: a gap after it of up to twice its size. That's still free, but an
  allocation only takes it if no other gap is clearly large enough. So **growing in small steps
  seldom copies a block,** about once each time that it doubles, however many grow, in any order,
  and among other allocations. Growing 2,000 buffers in turn to 1 MiB, 1,024 bytes at a time, took
  3 seconds and 5 moves each.
- That stops being true when the heap is so full, or so fragmented, that no gap is twice the block's
  size, or that allocations have to take headroom. At worst, every step then copies the block. A
  step that doubles or halves a block's own bytes also gives up its headroom.
- Buffers that grow side by side can be refused for room well before the heap is full. With 100 to
  10,000 of them, in heaps of 12 to 64 MiB, the first refusals came at 54% to 87% full.

In bench/main.stet, among 1,000 connections, allocating and freeing a block took about 70 ns, and a
transfer 16 ns. A chain 89 million deep, which fills the largest region, was freed in 2 seconds.

## What's proved
These hold for a heap of any size, after any calls, and whatever you write in your blocks. They're
proved of the real headers and free lists, down to the region's bytes.

**The rules** (rules.stet)
- No block is its own ancestor, and every block is under the root.
- No total is over its limit, and no branch takes more of the region than its limit.
- A total is the block's own bytes, by the formula above, plus its children's totals.
- The root's total plus `free_bytes()` is the region's size.
- No two blocks overlap.
- Heaps with different ids have no handle in common, live or freed.

**Each call** (ownedheap.stet)
- `allocate`, `resize`, `rename`, `transfer`, `set_limit`, `free` and `free_children` are only
  refused for a reason that's true, and then leave every byte of the heap as it was.
- `:over_limit` names the nearest limit in the way. For a resize or a rename, only the growth
  counts.
- `:no_room` means that no one gap is large enough, though `free_bytes()` may be. Freed space counts
  as room, and for a resize or a rename, so does the block's own.
- A new block is all zeros, and has the parent, size and label that were asked for. A transfer sets
  the block's parent, and `set_limit` its limit. Freeing frees the whole branch, and nothing else.
- A resized block has the size that was asked for: its old bytes, as far as they go, and then zeros.
  It keeps its label, limit and parent, and its total changes as its own bytes do. The same size
  changes nothing.
- A renamed block has the label that was asked for. It keeps its bytes, limit and parent, and its
  total changes as its own bytes do. The same label changes nothing. The refusals come in this
  order: `:other_heap`, `:freed`, `:is_root`, `:label_too_long`, `:over_limit` and `:no_room`.
- If a block's own bytes don't grow, its resize or rename isn't refused for a limit or for room, and
  returns the same handle. If they grow, it may return a handle that the heap has never given out
  before. The block's children then have that as their parent, and every other handle stays valid.
- Apart from that, no call changes another block's parent, label, bytes or limit. The only other
  totals that change are those of the block's ancestors, old and new.
- `report` is called once for each block that's freed, after its children, and for no other. Each
  view is as it was when the freeing began.
- `walk` visits each block of the branch once, after its parent, with its depth, and no other block.
  If it stops early, it fails. `view`, `walk` and `tree` refuse a freed handle.
- Given a handle from a heap with a different id, `has` is false, and every other call fails with
  `:other_heap`, whatever else is wrong. Nothing is changed, reported or visited.
- `has` says whether the block is there. `view` shows its true parent, label, bytes, own bytes,
  total and limit.
- `free_bytes` is the region's size, less what the blocks take of it.

**Handles, bytes and gaps** (proved.stet)
- A freed block's handle stays dead, whatever is called or written afterward. So does one that a
  resize or a rename has replaced.
- What you write by `bytes` is read back, and changes no other block.
- Until a block is freed, its label is the last one that was accepted for it, whatever is called or
  written afterward.
- A rename changes no block's bytes, and no other block's label.
- Allocating a block, and then at once resizing it to no larger a size, leaves the free space in no
  more pieces than before. If that's all that you do to a new heap, it stays in one piece.

**Running**
- `allocate`, `resize`, `rename`, `transfer`, `set_limit`, `free`, `free_children`, `walk` and
  `view` always end, and allocate nothing outside the region. They don't panic or run out of stack,
  however deep the branch. The one exception is that making a heap's 2^64th new handle panics.
- `tree` always ends. Every offset, index and sum in the package is in range.

### Where the proofs stop
- The order of siblings and all that `tree` prints, including its numbers, are only tested.
- The proofs don't cover what your `report` or `visit` does, or a heap whose `report` has panicked.
  Freeing and walking are proved with this project's own `report` and `visit` functions.
- They follow each block as far as a one-line helper that calls `report` or `visit`. That the helper
  does call it, and that nothing else does, is only tested.
- A handle from another heap with the same id can't corrupt this one, but is easily taken for one
  of its blocks.
- Running out of memory, in `new` or `tree`, isn't covered. Nor is how long a call takes.
- `stet add` reports 4 calls of `panic`, and 9 loops that may not terminate, since it doesn't use
  the claims. Three of those panics are never reached, and the fourth is the exception above. To
  have your own release prove that the loops end, write `claim terminates` on your function.
  `must terminate` doesn't use the claims either, and so rejects the package.
- Your first release takes two or three minutes longer, since it proves the package's offsets again.

## What's only tested
These are checked after each of thousands of random calls, against a plain model:
- Newer siblings are reported before older ones.
- `walk` takes older siblings first, and finishes each one's branch before the next. A transferred
  block becomes the newest, and a resized or renamed one keeps its place.

The model also checks the proved rules about one heap, in case a claim is wrong, and examples give
each call another heap's handles.

Examples check the text of `tree`, and generated labels try to change a line's depth and to imitate
its numbers. gaps.tests puts a gap in every size class, and reserves random chunks in the largest
region. test/large.stet frees a chain two million deep, and slow/importer.sh releases a program that
has added the package. `stet test --scripts` doesn't run that one, so run it from this folder after
a change.

What a call costs, when a growing block moves, and how a tree prints a new label are only tested.
- Generated tests count the moves of buffers that grow in any order, among other calls.
  test/growing.stet counts them for thousands of large ones, and times one alone.
- test/refilling.stet times runs of allocations and resizes among gaps that are just too small.
- test/large.stet times resizes and renames at the top of its chain.

## Changing it
The proofs rest on two models that are never compiled. tree.stet says who owns whom, and
chains.stet stands for the lists of siblings and of gaps. `Arena.is_valid`, in proofs/arena.stet,
says that the region agrees with them, and facts.stet has the words that the claims use. To read a
file without its proofs, run `stet doc FILE --code`.
