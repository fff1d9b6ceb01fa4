# Reviews

## 2027-01-06, at 6f6fda1
One bug, in speed. No wrong answer or lost byte was found.

### Bug: buffers that grow in turn are copied at nearly every step
**Input.** 2,000 connections each receive 1 MiB, and their packets of 1,024 bytes arrive in turn.
The heap is never as much as half full.

```stet
import ownedheap { Block, OwnedHeap }

fn main() {
  var heap = OwnedHeap.new(ownedheap.max_capacity), buffers = List<Block>(), moves = 0
  for _ in 0..2000 { buffers.push(heap.allocate(heap.root, 0, "buffer")) }
  for size in 1024..=(1 << 20) by 1024 {
    for edit buffer in buffers {
      grown = heap.resize(buffer, size)
      if grown != buffer { moves += 1 }
      buffer = grown
    }
  }

  Console.print("{moves} moves")
}
```

**The right answer.** Few of the resizes move their block, and it takes seconds. README.md shows a
resize for each packet, and says without conditions that "growing in small steps seldom copies it".
The ticket for `resize` only asked for that with no other activity, but SPEC.md's service has many
connections.

**What it did.** Built with `stet build`, it took **137 seconds**, and 1,993,108 of the 2,048,000
resizes moved their block. With the two loops swapped, the same resizes took 1.2 seconds and 2,000
moves. Doubling each buffer in turn, up to the same size, took 1.5 seconds.

It shows in a nearly empty heap too. In 1 GiB, 1,000 buffers grew in turn to 64 KiB, by 1,024 bytes,
and all 64,000 resizes moved their block. Nor does it need a strict order: 64 buffers that grew to
about 16 MiB each, picked at random, took 20 seconds and copied 126 GiB.

### Known gaps, for the owner to decide
README.md or NOTES.md names each of these. Each was tried, and could hurt a user.
- **A rename can be refused or kill the handle.** This is the open question in NOTES.md. A block at
  its limit was refused the name "peer ada@example.org". Naming 10,000 connections, as in the
  ticket, moved all 10,000. Freeing by a handle from before such a rename fails with `:freed` ("the
  block has been freed"), though the block is still there. A service that takes that for "already
  closed" leaks the connection.
- **A label can imitate a tree's numbers.** Only a line's depth is protected. A block of 900,000
  bytes with the label "eve: 64 own, 64 total", 200 spaces and "ada" prints unquoted, with its real
  numbers past column 220. That matters more now that peers' names are labels.
- **Heaps with the same id, which is the default, take each other's handles.** A rename by one
  heap's handle renamed a block of another. An earlier ticket accepted this, and the next two.
- **A refusal can be slow.** Among a million gaps that were just too small, each refused rename took
  73 ms.
- **So can depth.** Nesting 50,000 blocks from the top down took 9 seconds.

### What else was tried, and held
- 450,000 random calls on 1,500 heaps in a built program, against a separate model. After each, it
  compared the answer, reports, walk, a checksum of each block's bytes, totals and the tree's text.
  They had dead and foreign handles, tight limits, labels around 255 bytes and 10,276 moves. The
  model took `:no_room` on trust unless the heap had no other block.
- Every Unicode character in a label, read back and printed in a tree.
- A rename that filled the largest region to its last byte, resizes up to 2^56, and naming and
  printing a million connections.
- One buffer growing to 32 MiB among allocations and renames, which moved it at most 7 times.
- Keeping bytes or a view across a free, calling the heap from `report`, renaming during a walk,
  forging a handle and copying a heap. The compiler refused each.

### What's called proved
Each rule that README.md calls proved has claims that cover it. `stet prove --list-claims -v` says
that those of `free` and `free_children` would hold if the calls changed nothing. That seems to be a
false alarm: they require the branch to be gone, and their proofs failed in a copy where the calls
could return without freeing.
