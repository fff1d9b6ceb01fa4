// The links between blocks. Nothing here recurses or keeps a stack, so depth costs no memory.

import ./header { get, set }
import ./spans { Offset, nowhere }

// Makes a block that has no parent the newest child of `parent`.
pub fn link(edit region: [u8], child: Offset, parent: Offset) {
  older = get(region, parent, :newest_child)
  set(edit region, child, :parent, parent)
  set(edit region, child, :older_sibling, older)
  set(edit region, child, :newer_sibling, nowhere)
  set(edit region, parent, :newest_child, child)
  if older != nowhere { set(edit region, older, :newer_sibling, child) }
}
