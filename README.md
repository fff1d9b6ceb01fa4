# ownedheap
This package is a memory allocator for programs whose data has owners. A network service can use it
to keep a connection's sessions, buffers and names under that connection, to limit how much they
take, and to free them all with one call when it closes.

A heap is one region of bytes, whose size is fixed, and you allocate *blocks* from it. Every block
has a parent, except for the heap's *root*. A block and everything under it is a *branch*. You can
free a branch, hand it to another parent, put a byte limit on it, or print who holds what in it.

The rules about ownership, limits and your bytes are [proved](#whats-proved). Speed, the order of
siblings and the printed text are [only tested](#whats-only-tested).

## Getting started
Add the package to your program with `stet add PATH/TO/THIS/FOLDER local/ownedheap`. This example
gives a connection a limit of 4,096 bytes, stores a name under it, and then frees both.

```stet
import local/ownedheap { OwnedHeap }

fn main() {
  var heap = OwnedHeap.new(1 << 20)
  connection = heap.allocate(heap.root, 64, "connection")
  heap.set_limit(connection, 4096)
  name = heap.allocate(connection, 3, "name")
  heap.bytes(name).copy_from("ada")

  _ = heap.allocate(connection, 5000, "upload") catch e { Console.print("refused: {e}") }
  Console.print(heap.tree(heap.root))
  heap.free(connection, gone => Console.print("freed {gone.label()}"))
}
```
```text
refused: a branch would hold more than its limit
root: 64 own, 256 total
  connection: 128 own, 192 total, limit 4096
    name: 64 own, 64 total
freed name
freed connection
```

A block's *own* bytes are all that it takes of the region, and its *total* is the own bytes of its
whole branch. demo/main.stet is a longer example, which hands a session from one connection to
another. Run it from this folder with `stet build demo/main.stet -o tmp/demo && tmp/demo`.

## Calls
You refer to a block by a *handle*, whose type is `Block`. The root's is `heap.root`, and its label is
always "root".

| Call | What it does |
|-|-|
| `OwnedHeap.new(capacity, id)` | Makes a heap of 64 bytes to just under 4 GiB. The id is optional. |
| `allocate(parent, size, label)` | Makes a block of `size` zeros, and returns its handle. The label is optional. |
| `bytes(block)` | Lends you the block's bytes, to read or change in place. |
| `set_limit(block, limit)` | Limits the branch's total, or with `none` lifts the limit. |
| `transfer(block, new_parent)` | Hands a branch to another parent. Its handles stay valid. |
| `free(block, report)` | Frees a branch, and shows `report` a view of each block, children first. |
| `free_children(block, report)` | Does the same, but keeps the block itself. |
| `resize(block, size)` | Gives the block exactly `size` bytes, and returns its handle, which may be new. |
| `rename(block, label)` | Gives the block exactly that label, and returns its handle, which may be new. |
| `has(block)` | Says whether the handle refers to a block of this heap. |
| `view(block)` | Returns a view, which has `block()`, `parent()`, `label()`, `bytes()`, `own()`, `total()` and `limit()`. |
| `walk(block, visit)` | Gives `visit` each block's view and depth, parents first. |
| `tree(block)` | Returns who holds what in a branch, as text. |
| `free_bytes()` | Returns how much of the region is unused. |

A call that can't be done fails with a `Refusal`, and changes nothing.

| Refusal | What it means |
|-|-|
| `:over_limit(block)` | A total would be over this block's limit, which is the nearest one in the way. |
| `:no_room` | No one *gap*, or stretch of free space, is large enough. |
| `:freed` | The block has been freed, or its handle was replaced. |
| `:other_heap` | The handle is from a heap with a different id. This comes before any other refusal. |
| `:own_ancestor` | A block can't be transferred into its own branch. That also rules out transferring the root. |
| `:is_root` | The root can be limited or emptied, but not freed, resized or renamed. |
| `:label_too_long` | A label has at most 255 bytes. It may be empty, and needn't be unique. |

## Rules that every user needs
- **Limits count headers and labels too.** A block's own bytes are 48 + its size + its label's
  bytes, rounded up to a multiple of 16. The root's are 64. A limit covers the block that carries
  it, and a total may equal it, so the connection above needs one of at least 128 + 64. A limit
  below the total is refused, so to stop a branch from growing, limit it to its total.
- **A limit doesn't promise anyone room.** The region never grows, and the heap never moves a block
  to make room for another. So a branch that's well within its limit can still leave the free space
  in pieces too small for a neighbor.
- **Always keep the handle that `resize` or `rename` returns.** If a block's own bytes grow, it may
  move. It then has a new handle, so update every copy of the old one that you've stored. No other
  call moves a block.
- **`:freed` doesn't always mean that the block is gone.** A handle that's been replaced is dead for
  good, just as a freed block's is. If you take `:freed` for "already closed", you may leak a block
  that's still there under its new handle.
- **If your program has several heaps, give each its own id,** from 0 to 4,294,967,295. It's 0 if
  you leave it out. Heaps with the same id aren't told apart, so one may take the other's handle for
  its own, and read, change or free the wrong block. That goes for a heap that replaces an earlier
  one too.

## Growing a buffer
This example resizes a buffer for each packet that arrives, and then empties it.

```stet
import local/ownedheap { OwnedHeap }

fn main() {
  var heap = OwnedHeap.new(1 << 20)
  var buffer = heap.allocate(heap.root, 0, "buffer")
  for packet in ["GET /index.html", " HTTP/1.1"] {
    filled = heap.bytes(buffer).size
    buffer = heap.resize(buffer, filled + packet.size)
    heap.bytes(buffer)[filled..].copy_from(packet)
  }

  Console.print(heap.view(buffer).bytes().utf8_lossy())
  buffer = heap.resize(buffer, 0)
  Console.print(heap.tree(buffer))
}
```
```text
GET /index.html HTTP/1.1
buffer: 64 own, 64 total
```

The block keeps its bytes up to the smaller size, and any new ones are zeros. It also keeps its
label, limit, parent, children and place among its siblings. Only its growth counts against a limit,
and any space that it gives up is free at once. If its own bytes don't grow, it keeps its handle,
and is never refused for a limit or for room.

## Naming a connection after its peer
This example changes a connection's label once its peer has signed in.

```stet
import local/ownedheap { OwnedHeap }

fn main() {
  var heap = OwnedHeap.new(1 << 20)
  var connection = heap.allocate(heap.root, 64, "connection")

  peer = "ada@example.org"
  connection = heap.rename(connection, "peer {peer}")
  Console.print(heap.tree(connection))
}
```
```text
peer ada@example.org: 144 own, 144 total
```

A label is part of its block's own bytes, so a rename follows the same rules as a resize, but keeps
the block's size and all its bytes. A longer label may move the block, or be refused with
`:over_limit` or `:no_room`, which leaves the old label and handle as they were. To be sure that a
name will fit, allocate the block with a label that's at least as long.

## Reading a tree
A tree has a line for each block, under its parent, with the oldest sibling first. Depths count from
the block that you ask for. Past 32 levels, it stops indenting and prints each depth, as in
`[depth 33]`.

A label may come from a peer, so it's only printed bare if it starts with an ASCII letter or digit,
has only characters from space to `~`, and has no colon. Any other is put in quotes, with a
backslash before each `"` or `\` in it. An empty label is printed as `(block)`, and a control
character as U+FFFD. `view` gives a label as it was set.

**A screen may reorder a line that has right-to-left letters.** A tree prints them as they are, in
quotes.

## Costs and limits
You only need this section if your heap is large, deep or nearly full. In bench/main.stet, among
1,000 connections, allocating and freeing a block took about 70 ns, and a transfer took 16 ns.

| Call | Its time grows with |
|-|-|
| `allocate` | The block's depth and size |
| `resize` | The block's depth, size and direct children |
| `rename` | The block's depth, and if it moves, its size and direct children |
| `transfer` | The depths of the two blocks |
| `free` and `free_children` | The block's depth, and the blocks in its branch |
| `tree` and `walk` | The blocks in the branch |

### Deep branches
Depth isn't limited, so a service that lets a peer nest blocks has to bound that itself. An
allocation visits every ancestor, and building 50,000 levels from the top down took 12 seconds.
Build a very deep chain from the bottom up, by transfers. One that's 89 million deep, and fills the
largest region, was freed in 2 seconds.

### Finding room
Finding room takes constant time, unless no gap is clearly larger than the block. Those of nearly
its size are then searched one by one, which can happen in a fragmented heap that's mostly free. One
call may search them all, and so may each refusal. But a run of accepted calls for one size isn't
slowed again and again by the same gaps that are too small.

### Growing buffers
A block grows where it is if it can. If a resize has to move it, and its own bytes less than double,
it's left *headroom*, which is a gap after it of up to twice its size. That's still free, and counts
toward no total or limit, but an allocation only takes it if no other gap is clearly large enough.
So growing in small steps copies a block about once each time that it doubles, however many grow, in
any order, and among other allocations. Growing 2,000 buffers in turn to 1 MiB, 1,024 bytes at a
time, took 3 seconds and 5 moves each.

That stops being true when the heap is so full, or so fragmented, that no gap is twice the block's
size, or that allocations have to take headroom. At worst, every step then copies the block. A step
that doubles or halves a block's own bytes also gives up its headroom.

**Buffers that grow side by side can be refused for room well before the heap is full.** With 100 to
10,000 of them, in heaps of 12 to 64 MiB, the first refusals came at 54% to 87% full.

## What's proved
These hold for a heap of any size, after any calls, and whatever you write in your blocks. They're
proved of the real headers and free lists, down to the region's bytes.

**The rules** (rules.stet)
- No block is its own ancestor, and every block is under the root.
- No total is over its limit, and no branch takes more of the region than its limit.
- A total is the block's own bytes, by the formula above, plus its children's totals.
- The root's total plus `free_bytes()` is the region's size.
- No two blocks overlap.
- Heaps with different ids have no handle in common, live or freed.

**Each call** (ownedheap.stet)
- `allocate`, `resize`, `rename`, `transfer`, `set_limit`, `free` and `free_children` are only
  refused for a reason that's true, and then leave every byte of the heap as it was.
- `:over_limit` names the nearest limit in the way. For a resize or a rename, only the growth
  counts.
- `:no_room` means that no one gap is large enough, though `free_bytes()` may be. Freed space counts
  as room, and for a resize or a rename, so does the block's own.
- A new block is all zeros, and has the parent, size and label that were asked for. A transfer sets
  the block's parent, and `set_limit` its limit. Freeing frees the whole branch, and nothing else.
- A resized block has the size that was asked for: its old bytes, as far as they go, and then zeros.
  It keeps its label, limit and parent, and its total changes as its own bytes do. The same size
  changes nothing.
- A renamed block has the label that was asked for. It keeps its bytes, limit and parent, and its
  total changes as its own bytes do. The same label changes nothing. The refusals come in this
  order: `:other_heap`, `:freed`, `:is_root`, `:label_too_long`, `:over_limit` and `:no_room`.
- If a block's own bytes don't grow, its resize or rename isn't refused for a limit or for room, and
  returns the same handle. If they grow, it may return a handle that the heap has never given out
  before. The block's children then have that as their parent, and every other handle stays valid.
- Apart from that, no call changes another block's parent, label, bytes or limit. The only other
  totals that change are those of the block's ancestors, old and new.
- `report` is called once for each block that's freed, after its children, and for no other. Each
  view is as it was when the freeing began.
- `walk` visits each block of the branch once, after its parent, with its depth, and no other block.
  If it stops early, it fails. `view`, `walk` and `tree` refuse a freed handle.
- Given a handle from a heap with a different id, `has` is false, and every other call fails with
  `:other_heap`, whatever else is wrong. Nothing is changed, reported or visited.
- `has` says whether the block is there. `view` shows its true parent, label, bytes, own bytes,
  total and limit.
- `free_bytes` is the region's size, less what the blocks take of it.

**Handles, bytes and gaps** (proved.stet)
- A freed block's handle stays dead, whatever is called or written afterward. So does one that a
  resize or a rename has replaced.
- What you write by `bytes` is read back, and changes no other block.
- Until a block is freed, its label is the last one that was accepted for it, whatever is called or
  written afterward.
- A rename changes no block's bytes, and no other block's label.
- Allocating a block, and then at once resizing it to no larger a size, leaves the free space in no
  more pieces than before. If that's all that you do to a new heap, it stays in one piece.

**Running**
- `allocate`, `resize`, `rename`, `transfer`, `set_limit`, `free`, `free_children`, `walk` and
  `view` always end, and allocate nothing outside the region. They don't panic or run out of stack,
  however deep the branch. The one exception is that making a heap's 2^64th new handle panics.
- `tree` always ends. Every offset, index and sum in the package is in range.

### Where the proofs stop
- The order of siblings and all that `tree` prints, including its numbers, are only tested.
- The proofs don't cover what your `report` or `visit` does, or a heap whose `report` has panicked.
  Freeing and walking are proved with this project's own `report` and `visit` functions.
- They follow each block as far as a one-line helper that calls `report` or `visit`. That the helper
  does call it, and that nothing else does, is only tested.
- A handle from another heap with the same id can't corrupt this one, but is easily taken for one
  of its blocks.
- Running out of memory, in `new` or `tree`, isn't covered. Nor is how long a call takes.
- `stet add` reports 4 calls of `panic`, and 9 loops that may not terminate, since it doesn't use
  the claims. Three of those panics are never reached, and the fourth is the exception above. To
  have your own release prove that the loops end, write `claim terminates` on your function.
  `must terminate` doesn't use the claims either, and so rejects the package.
- Your first release takes two or three minutes longer, since it proves the package's offsets again.

## What's only tested
The order of siblings is checked against a plain model, after each of thousands of random calls:
- Newer siblings are reported before older ones.
- `walk` takes older siblings first, and finishes each one's branch before the next. A transferred
  block becomes the newest, and a resized or renamed one keeps its place.

The model also checks the proved rules about one heap, in case a claim is wrong, and examples give
each call another heap's handles.

The text of `tree` is checked by examples, and by generated labels that try to change a line's depth
and to imitate its numbers.

What a call costs, and when a growing block moves, are checked by counting and timing:
- Generated tests count the moves of buffers that grow in any order, among other calls.
  test/growing.stet counts them for thousands of large ones, and times one alone.
- test/refilling.stet times runs of allocations and resizes among gaps that are just too small.
- test/large.stet frees a chain two million deep, and times resizes and renames at its top.

## Changing the package
| Files | What they hold |
|-|-|
| ownedheap.stet, arena.stet | The calls with their claims, and the changes that they make |
| header.stet, family.stet, totals.stet | A block's layout, its links and its ancestors' totals |
| gaps.stet, gap_lists.stet | Cutting and merging the free space, and finding a gap in it |
| placement.stet | Where a growing block goes, and when it has headroom |
| rules.stet, proved.stet, facts.stet | The claims about a whole heap or several calls, and the words that claims use |
| tree.stet, chains.stet | Two models for the proofs: of who owns whom, and of the lists of siblings and gaps |
| The .tests files here and in tests/ | The examples and generated tests |
| test/ | The scripts that run large heaps |

`Arena.is_valid`, in proofs/arena.stet, says that the region agrees with the two models, which are
never compiled. To read a file without its proofs, run `stet doc FILE --code`.

After a change, run `stet prove --thorough` and `stet test --thorough --scripts`. Then run
slow/importer.sh from this folder. It adds the package to a new program, runs this page's examples
there, and releases the program.
