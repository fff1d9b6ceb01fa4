# Notes

## Rules that must always hold
1. No block ever becomes its own ancestor.
2. A branch never takes more of the region than its limit, whatever its blocks' sizes and labels.
3. A call is only refused for a reason that's true, and then changes nothing. So nothing that fits
   every limit is refused for one, and nothing that fits a gap is refused for room, however slow the
   search. A resize is refused only if the result wouldn't fit, or the handle is dead, another
   heap's or the root's.
4. A block's own bytes are all that it takes of the region, and a branch's total is always its own
   bytes plus its children's totals. The root's total plus `free_bytes()` is the region's size.
5. Freeing a block frees its whole branch and nothing else. Each block is reported once, after its
   children, and it takes no more memory however deep the branch is.
6. My bytes are mine alone: no other block overlaps them, no handle that their heap has freed or
   replaced reaches them, and whoever gets the space next can't read them. A handle never reads,
   changes, transfers or frees anything in a heap with a different id.
7. Space that's freed can all be used again. Allocating a block and shrinking it at once adds no
   piece to the free space, so if I do only that, it stays in one piece.
8. Whatever the labels are, a printed tree shows each block under its real owner, and each line
   shows where its label ends and its real numbers begin.
9. A block's label is exactly the last one that the heap accepted for it, and the bytes that it
   keeps are as I wrote them, whatever is written, resized, renamed or transferred. A resize or a
   rename changes nothing of another block but its ancestors' totals and its children's handle for
   their parent.

## Other rules
- A capacity is rounded down to a multiple of 16. A capacity or an id that's out of range panics.
- An allocation's refusals come in this order: `:other_heap`, `:freed`, `:label_too_long`,
  `:over_limit` and `:no_room`.
- In any call, `:over_limit` comes before `:no_room`, even for a size that no region could hold.
- A transfer isn't checked against the limits that the branch is already under.
- A block that's transferred to the parent that it has still becomes the newest child.
- A growing block only moves if the gap after it is too small. Its own space and the gaps on both
  sides of it count as one stretch of room.
- A block that moves to be renamed gets no headroom.
- `report` can't fail or call the heap.
