# Notes

## Open questions
- **Should a limit count headers too?** SPEC.md speaks of a block's "own bytes", which is taken to
  mean the bytes that the caller asked for, so 100 bytes fit under a limit of 100. Headers, labels
  and padding aren't counted. A branch of very many tiny or empty blocks can therefore take much
  more of the region than its limit says.
- **May a limit be set below what a branch already holds?** It's refused, so that a total is never
  over its limit. To stop a branch from growing, set its limit to its total.

## Rules that must always hold
1. No block ever becomes its own ancestor.
2. No branch ever holds more than its limit, and nothing that fits every limit is refused for one.
3. A call that's refused changes nothing.
4. A branch's total is always its own bytes plus its children's totals.
5. Freeing a block frees its whole branch and nothing else. Each block is reported once, after its
   children, and it takes no more memory however deep the branch is.
6. My bytes are mine alone: no other block overlaps them, no handle of a freed block reaches them,
   and whoever gets the space next can't read them.
7. Space that's freed can all be used again.
