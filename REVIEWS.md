# Reviews

## 2027-01-06, at 6f6fda1
One bug, in speed. No wrong answer or lost byte was found.

### Bug: buffers that grow in turn are copied at nearly every step
**Input.** 2,000 connections each receive 1 MiB, and their packets of 1,024 bytes arrive in turn.
The heap is never as much as half full.

```stet
import ownedheap { Block, OwnedHeap }

fn main() {
  var heap = OwnedHeap.new(ownedheap.max_capacity), buffers = List<Block>(), moves = 0
  for _ in 0..2000 { buffers.push(heap.allocate(heap.root, 0, "buffer")) }
  for size in 1024..=(1 << 20) by 1024 {
    for edit buffer in buffers {
      grown = heap.resize(buffer, size)
      if grown != buffer { moves += 1 }
      buffer = grown
    }
  }

  Console.print("{moves} moves")
}
```

**The right answer.** Few of the resizes move their block, and it takes seconds. README.md shows a
resize for each packet, and says without conditions that "growing in small steps seldom copies it".
The ticket for `resize` only asked for that with no other activity, but SPEC.md's service has many
connections.

**What it did.** Built with `stet build`, it took **137 seconds**, and 1,993,108 of the 2,048,000
resizes moved their block. With the two loops swapped, the same resizes took 1.2 seconds and 2,000
moves. Doubling each buffer in turn, up to the same size, took 1.5 seconds.

It shows in a nearly empty heap too. In 1 GiB, 1,000 buffers grew in turn to 64 KiB, by 1,024 bytes,
and all 64,000 resizes moved their block. Nor does it need a strict order: 64 buffers that grew to
about 16 MiB each, picked at random, took 20 seconds and copied 126 GiB.

### Known gaps, for the owner to decide
README.md or NOTES.md names each of these. Each was tried, and could hurt a user.
- **A rename can be refused or kill the handle.** This is the open question in NOTES.md. A block at
  its limit was refused the name "peer ada@example.org". Naming 10,000 connections, as in the
  ticket, moved all 10,000. Freeing by a handle from before such a rename fails with `:freed` ("the
  block has been freed"), though the block is still there. A service that takes that for "already
  closed" leaks the connection.
- **A label can imitate a tree's numbers.** Only a line's depth is protected. A block of 900,000
  bytes with the label "eve: 64 own, 64 total", 200 spaces and "ada" prints unquoted, with its real
  numbers past column 220. That matters more now that peers' names are labels.
- **Heaps with the same id, which is the default, take each other's handles.** A rename by one
  heap's handle renamed a block of another. An earlier ticket accepted this, and the next two.
- **A refusal can be slow.** Among a million gaps that were just too small, each refused rename took
  73 ms.
- **So can depth.** Nesting 50,000 blocks from the top down took 9 seconds.

### What else was tried, and held
- 450,000 random calls on 1,500 heaps in a built program, against a separate model. After each, it
  compared the answer, reports, walk, a checksum of each block's bytes, totals and the tree's text.
  They had dead and foreign handles, tight limits, labels around 255 bytes and 10,276 moves. The
  model took `:no_room` on trust unless the heap had no other block.
- Every Unicode character in a label, read back and printed in a tree.
- A rename that filled the largest region to its last byte, resizes up to 2^56, and naming and
  printing a million connections.
- One buffer growing to 32 MiB among allocations and renames, which moved it at most 7 times.
- Keeping bytes or a view across a free, calling the heap from `report`, renaming during a walk,
  forging a handle and copying a heap. The compiler refused each.

### What's called proved
Each rule that README.md calls proved has claims that cover it. `stet prove --list-claims -v` says
that those of `free` and `free_children` would hold if the calls changed nothing. That seems to be a
false alarm: they require the branch to be gone, and their proofs failed in a copy where the calls
could return without freeing.

## 2027-01-07, at d2c1ee8
The code is the same as above, so that bug stands. This review looked at shrinking, at heaps that
have been in use for a while, and at the package as an importer sees it. It found one more bug, and
no wrong byte or total.

### Bug: shrinking new buffers leaves a nearly empty heap with no room, whatever the limits
**Input.** A service reads each message into a new buffer of 64 KiB, and shrinks it to the 100 bytes
that arrived. One peer, who is limited to 256 KiB of a 64 MiB heap, has 1,022 messages waiting.

```stet
import ownedheap { OwnedHeap }

fn main() {
  var heap = OwnedHeap.new(64 << 20)
  peer = heap.allocate(heap.root, 64, "peer")
  heap.set_limit(peer, 256 << 10)
  for _ in 0..1022 { _ = heap.resize(heap.allocate(peer, 65_536, "message"), 100) }

  Console.print("peer holds {heap.view(peer).total()}, and {heap.free_bytes()} are free")
  _ = heap.allocate(heap.root, 65_536, "neighbor") catch e { Console.print("refused: {e}") }
}
```

**The right answer.** The neighbor gets its buffer. Each message was shrunk before the next was
allocated, so the heap never held as much as 256 KiB. NOTES.md says that the space a block gives up
"is free at once", and that freed space "can all be used again" (rule 7). The ticket that mended
limits says that they're set "so that one connection can't starve the rest". With glibc's `malloc`
and `realloc`, the same loop takes 200 KiB in all.

**What it did.** It refused the neighbor, with **99.8% of the heap free**:

```text
peer holds 163648, and 66945152 are free
refused: no gap in the heap is large enough
```

No claim is broken, since `:no_room` only promises that no one gap is large enough, and README.md
says so. But the claims let blocks lie anywhere, and nothing warns that this everyday use spreads
them over the whole region. It takes no hostile peer, and no limit:
- In README.md's heap of 1 MiB, the 16th such message is refused. Over 6,000 fit if each is copied
  to a small block instead, or if its buffer is allocated empty and then grown to 64 KiB.
- The ticket for `resize` has buffers that shrink when they go idle. In 64 MiB, 1,022 connections
  each got a buffer of 64 KiB and shrank it to 0. The next one's buffer was refused.
- A queue of up to 2,000 messages, of 40 to 1,439 bytes, stuck at 1,023 in 64 MiB, with 1.2% of the
  heap in use. One of up to 500 was never refused, in 100,000 messages.

### Known gaps, for the owner to decide
- **The slow search also holds up allocations that succeed, and can add up to minutes.** The last
  review timed only a refusal. I filled 1 GiB with buffers of 4,096 bytes, with a 64-byte block
  after each. Every other buffer was labeled "read buffer", and the rest had no label. I freed the
  labeled ones, and then the rest, which left the heap 97% free. Allocating the 125,437 labeled
  ones again took **372 seconds**. In 256 MiB it took 14 seconds. README.md names this search, and an
  earlier ticket accepted it. Refilling a half-freed 1 GiB with random sizes took 0.3 seconds or less.

### What else was tried, and held
- Four cores shared one heap through a locked port, for a million random steps that allocated,
  resized, renamed and freed. Each block kept its bytes, and all the space came back.
- A `report` that panics, which README.md leaves out of the proofs. In a shared heap it ended the
  process, and an isolated task can't edit a heap that it captures. Neither left a half-freed heap
  in use. A `report` that slept past its task's deadline still saw every block, and all were freed.
- Freeing 20 million blocks, 10 million deep, changed the process's peak memory by 128 KiB.
- A block of 3 GiB grew to nearly 4 GiB, by a move that overlapped itself. Every byte was right.
- Joining 65,536 queued packets into one buffer, freeing each before or after the resize, took at
  most 145 moves and 0.13 seconds.
- Passing one block's bytes or label to a call that edits the heap, writing by `bytes` during a walk
  or after a free, keeping what `report` is shown, printing a view and encoding a handle as JSON.
  The compiler refused each.
- `stet add` reports the panics and loops that README.md says, and slow/importer.sh passes.

As its issue asked, this review didn't check README.md's account of what's proved again.
