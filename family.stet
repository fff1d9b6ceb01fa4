// The links between blocks. Nothing here recurses or keeps a stack, so depth costs no memory.

import ./header { get, set }
import ./spans { Offset, nowhere }

// Makes a block that has no parent the newest child of `parent`.
pub fn link(edit region: [u8], child: Offset, parent: Offset) {
  older = get(region, parent, :newest_child)
  set(edit region, child, :parent, parent)
  set(edit region, child, :older_sibling, older)
  set(edit region, child, :newer_sibling, nowhere)
  set(edit region, parent, :newest_child, child)
  if older != nowhere { set(edit region, older, :newer_sibling, child) }
}

// Takes a block out of its parent's children.
pub fn unlink(edit region: [u8], child: Offset) {
  older = get(region, child, :older_sibling)
  newer = get(region, child, :newer_sibling)
  if older != nowhere { set(edit region, older, :newer_sibling, newer) }
  if newer != nowhere {
    set(edit region, newer, :older_sibling, older)
  } else {
    set(edit region, get(region, child, :parent), :newest_child, older)
  }
}

// Returns where a children-first walk of a branch starts.
pub fn newest_leaf(region: [u8], top: Offset) -> Offset {
  var at = top
  loop {
    child = get(region, at, :newest_child)
    if child == nowhere { return at }
    at = child
  }
}

// Returns the block after `at` in a children-first walk. It reads no block that came before `at`,
// so those may have been freed.
pub fn next_children_first(region: [u8], at: Offset) -> Offset {
  older = get(region, at, :older_sibling)
  if older == nowhere { get(region, at, :parent) } else { newest_leaf(region, older) }
}

// Visits each block of a branch with its depth below `top`: parents first, and the oldest first.
pub fn walk<E>(region: [u8], top: Offset, visit: fn(Offset, Size) fails E) fails E {
  var at = top, depth = 0
  loop {
    visit(at, depth)
    if oldest_child(region, at) is some(child) {
      at = child
      depth += 1
      continue
    }

    while at != top and get(region, at, :newer_sibling) == nowhere {
      at = get(region, at, :parent)
      depth -= 1
    }

    if at == top { return }
    at = get(region, at, :newer_sibling)
  }
}

fn oldest_child(region: [u8], parent: Offset) -> Offset? {
  var oldest: Offset? = none, at = get(region, parent, :newest_child)
  while at != nowhere {
    oldest = at
    at = get(region, at, :older_sibling)
  }

  oldest
}

// Returns the lowest block whose branch has both blocks, which may be one of the two.
pub fn common_ancestor(region: [u8], first: Offset, second: Offset) -> Offset {
  var left = first, right = second
  difference = depth_of(region, first) - depth_of(region, second)
  for _ in 0..difference { left = get(region, left, :parent) }
  for _ in 0..-difference { right = get(region, right, :parent) }
  while left != right {
    left = get(region, left, :parent)
    right = get(region, right, :parent)
  }

  left
}

fn depth_of(region: [u8], block: Offset) -> Int {
  var depth = 0, at = get(region, block, :parent)
  while at != nowhere {
    depth += 1
    at = get(region, at, :parent)
  }

  depth
}
