# Notes

## Rules that must always hold
1. No block ever becomes its own ancestor.
2. A branch never takes more of the region than its limit, whatever its blocks' sizes and labels.
   Nothing that fits every limit is refused for one.
3. A call that's refused changes nothing.
4. A branch's total is always its own bytes plus its children's totals. A block's own bytes are all
   that it takes of the region.
5. Freeing a block frees its whole branch and nothing else. Each block is reported once, after its
   children, and it takes no more memory however deep the branch is.
6. My bytes are mine alone: no other block overlaps them, no handle that their heap has freed or
   replaced reaches them, and whoever gets the space next can't read them. A handle never reads,
   changes, moves or frees anything in a heap with a different id.
7. Space that's freed can all be used again.
8. A printed tree shows each block under its real owner, whatever the labels are.
9. The root's total plus `free_bytes()` is always the region's size.
10. A resize never loses or changes a byte that the block keeps. It changes nothing of another block
    but its ancestors' totals and its children's handle for their parent.
11. A resize is refused only if the result wouldn't fit, or the handle is dead, another heap's or
    the root's.
12. A block's label is exactly the last one that the heap accepted for it, whatever I then write in
    the block, and however it's resized or transferred.
13. A rename never changes the bytes that I've stored in any block, nor another block's label.
14. If I only allocate blocks, and shrink each before I allocate the next, the heap's free space is
    all in one piece. In any heap, allocating a block and shrinking it at once adds no piece.
15. Whatever the labels are, each line of a tree shows where its label ends and its real numbers
    begin.

## Other rules
- The root is the one block with no parent. It can be limited or emptied, but not freed, moved,
  resized or renamed. It's always called "root".
- A limit covers the block's own bytes too, and a total may equal it.
- A limit below a branch's total is refused. To stop a branch from growing, limit it to its total.
- A transfer isn't checked against the limits that the branch is already under.
- `:over_limit` names the nearest limit that's in the way, and comes before `:no_room`, even for a
  size that no region could hold.
- `:no_room` means that no one gap is large enough. For a resize or a rename, the block's space and
  the gaps on both sides of it count as one. The region never grows.
- A block only moves when it's resized or renamed, its own bytes grow, and the gap after it is too
  small. It then gets a new handle, and the old one is dead for good.
- The room that a growing block is left to grow into is free. It counts toward no total or limit,
  and any block may have it rather than be refused. A rename leaves no such room.
- A resize or a rename checks only its growth against the limits, starting with the block's own. If
  the block's own bytes don't grow, it's never refused for a limit or for room.
- A label is part of its block's own bytes, so a longer one that doesn't fit is refused, and one
  that fits may move its block.
- A resized block keeps its label, limit, parent, children and place among its siblings. Its new
  bytes are zeros, and space that it gives up is free at once. The same size changes nothing.
- A renamed block keeps its size, bytes, limit, parent, children and place among its siblings. Space
  that it gives up is free at once. The same label changes nothing.
- A rename's refusals come in this order: `:other_heap`, `:freed`, `:is_root`, `:label_too_long`,
  `:over_limit` and `:no_room`.
- Nothing that fits a gap is refused for lack of room, even where the search is slow.
- Depth isn't limited. A service that lets a peer nest blocks has to bound that itself.
- A capacity is rounded down to a multiple of 16. A capacity or an id that's out of range panics.
- A transferred block becomes its parent's newest child, even if the parent is the same.
- Siblings are printed from the oldest, and freed from the newest.
- `report` sees each block as it was when the freeing began. It can't fail or call the heap.
- A label has at most 255 bytes.
- Past 32 levels, a tree stops indenting and prints each depth.
