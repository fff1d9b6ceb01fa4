// How each change to a Tree changes its blocks' ancestors, and what its branches hold.

part of tree

// What a block's ancestors are, given its parent's.
pub proof fn step_up(tree: Tree, at: Offset) {
  require tree.is_valid()
  claim every top: Offset {
    tree.is_under(at, top) == (tree.has(at) and (at == top or tree.is_under(tree.parent(at), top)))
  }

  claim if tree.has(at) {
    tree.depth(at) >= 0 and tree.depth(at) == tree.depth(tree.parent(at)) + 1 and at != nowhere
  }

  claim if tree.has(at) {
    if at == tree.root { tree.parent(at) == nowhere } else { tree.has(tree.parent(at)) }
  }

  claim not tree.has(nowhere) and every top: Offset { not tree.is_under(nowhere, top) }
}

// A block's ancestors are there, and are higher than it. The root is one of them.
pub proof fn line_of(tree: Tree, at: Offset) {
  require tree.is_valid()
  decreases max(tree.depth(at) + 1, 0)
  claim every top: Offset {
    if tree.is_under(at, top) {
      tree.has(at) and tree.has(top) and (at == top or tree.depth(top) < tree.depth(at))
    }
  }

  claim if tree.has(at) { tree.is_under(at, at) and tree.is_under(at, tree.root) }

  if tree.has(at) { line_of(tree, tree.parent(at)) }
}

// The ancestors of `at` are those below `middle`, and then those of `middle`.
pub proof fn line_through(tree: Tree, at: Offset, middle: Offset) {
  require tree.is_valid(), tree.is_under(at, middle)
  decreases max(tree.depth(at) + 1, 0)
  claim every top: Offset {
    if tree.is_under(middle, top) { tree.is_under(at, top) }
  }

  claim every top: Offset {
    if tree.is_under(at, top) { tree.is_under(middle, top) or tree.is_under(top, middle) }
  }

  if at != middle { line_through(tree, tree.parent(at), middle) }
}

// The same as `line_of`, for every block.
pub proof fn is_ordered(tree: Tree) {
  require tree.is_valid()
  claim every at: Offset { tree.has(at) == tree.is_under(at, at) }
  claim every at: Offset {
    every top: Offset {
      if tree.is_under(at, top) {
        tree.has(at) and tree.has(top) and (at == top or tree.depth(top) < tree.depth(at))
      }
    }
  } by {
    line_of(tree, at)
  }
}

spec fn Tree.ancestors_before(self, at: Offset, end: Int) -> Int {
  claim 0 <= result <= max(end, 0)

  if not 0 < end <= offset_count { return 0 }
  @ancestors_before(at, end - 1) + if @is_under(at, end - 1) { 1 } else { 0 }
}

proof fn one_more_ancestor(tree: Tree, at: Offset, end: Int) {
  require tree.is_valid(), 0 <= end <= offset_count
  claim tree.ancestors_before(at, end)
    == if tree.has(at) {
      tree.ancestors_before(tree.parent(at), end) + (if at < end { 1 } else { 0 })
    } else {
      0
    }

  line_of(tree, tree.parent(at))
  if end > 0 { one_more_ancestor(tree, at, end - 1) }
}

// A block has one ancestor for each level, and there are only so many offsets.
pub proof fn depth_is_bounded(tree: Tree, at: Offset) {
  require tree.is_valid()
  decreases max(tree.depth(at) + 1, 0)
  claim tree.depth(at) + 1 == tree.ancestors_before(at, offset_count)
  claim -1 <= tree.depth(at) < offset_count

  one_more_ancestor(tree, at, offset_count)
  if tree.has(at) { depth_is_bounded(tree, tree.parent(at)) }
}

proof fn held_before_fits(tree: Tree, top: Offset, end: Int, size: Int) {
  require 0 <= end <= offset_count, size >= 0, tree.fits_in(offset_count)
  require every at: Offset {
    if at < end and tree.has(at) { at + tree.span(at) <= size }
  }

  claim tree.held_before(top, end) <= size

  if end > 0 {
    held_before_fits(tree, top, end - 1, if tree.has(end - 1) { end - 1 } else { size })
  }
}

// No branch holds more than the region does.
pub proof fn held_fits(tree: Tree, size: Span) {
  require tree.fits_in(size)
  claim every top: Offset { tree.held(top) <= size } by {
    held_before_fits(tree, top, offset_count, size)
  }
}

proof fn held_before_is_covered(tree: Tree, top: Offset, chunks: Chunks, end: Int) {
  require 0 <= end <= offset_count
  require every at: Offset {
    chunks.get(at) == if at < end and tree.is_under(at, top) { some(tree.span(at)) } else { none }
  }

  decreases end
  claim tree.held_before(top, end) == covered(chunks)

  if end > 0 {
    covered_without(chunks, end - 1)
    held_before_is_covered(tree, top, chunks.without(end - 1), end - 1)
  }
}

// A branch holds just what its blocks' chunks cover.
pub proof fn held_is_covered(tree: Tree, top: Offset, chunks: Chunks) {
  require every at: Offset {
    chunks.get(at) == if tree.is_under(at, top) { some(tree.span(at)) } else { none }
  }

  claim tree.held(top) == covered(chunks)

  held_before_is_covered(tree, top, chunks, offset_count)
}

pub proof fn leaf_line(tree: Tree, leaf: Offset, parent: Offset, span: Span, at: Offset) {
  require tree.is_valid(),
    tree.with_leaf(leaf, parent, span).is_valid(),
    tree.has(parent),
    not tree.has(leaf)
  decreases max(tree.with_leaf(leaf, parent, span).depth(at) + 1, 0)
  claim every top: Offset {
    tree.with_leaf(leaf, parent, span).is_under(at, top)
      == if at == leaf { top == leaf or tree.is_under(parent, top) } else { tree.is_under(at, top) }
  }

  now = tree.with_leaf(leaf, parent, span)
  if now.has(at) { leaf_line(tree, leaf, parent, span, now.parent(at)) }
}

proof fn leaf_held(tree: Tree, leaf: Offset, parent: Offset, span: Span, top: Offset, end: Int) {
  require tree.is_valid(),
    tree.with_leaf(leaf, parent, span).is_valid(),
    tree.has(parent),
    not tree.has(leaf)
  require 0 <= end <= offset_count
  claim tree.with_leaf(leaf, parent, span).held_before(top, end)
    == (if top == leaf { 0 } else { tree.held_before(top, end) })
      + if leaf < end and (top == leaf or tree.is_under(parent, top)) { span } else { 0 }

  if end > 0 {
    leaf_line(tree, leaf, parent, span, end - 1)
    line_of(tree, end - 1)
    leaf_held(tree, leaf, parent, span, top, end - 1)
  }
}

// A new block adds its span to its ancestors, and to no other branch.
pub proof fn adding(tree: Tree, leaf: Offset, parent: Offset, span: Span) {
  require tree.is_valid(), tree.has(parent), not tree.has(leaf), leaf != nowhere

  spec now = tree.with_leaf(leaf, parent, span)
  claim now.is_valid()
  claim now.held(leaf) == span by { leaf_held(tree, leaf, parent, span, leaf, offset_count) }
  claim every top: Offset {
    if top != leaf {
      now.held(top) == tree.held(top) + if tree.is_under(parent, top) { span } else { 0 }
    }
  } by {
    leaf_held(tree, leaf, parent, span, top, offset_count)
  }
}

proof fn pruned_line(tree: Tree, top: Offset, keeps_top: Bool, at: Offset) {
  require tree.is_valid(), tree.pruned(top, keeps_top).is_valid()
  decreases max(tree.depth(at) + 1, 0)
  claim every above: Offset {
    tree.pruned(top, keeps_top).is_under(at, above)
      == (tree.is_under(at, above) and not tree.is_freed(at, top, keeps_top))
  }

  if tree.has(at) { pruned_line(tree, top, keeps_top, tree.parent(at)) }
}

proof fn pruned_held(tree: Tree, top: Offset, keeps_top: Bool, above: Offset, end: Int) {
  require tree.is_valid(), tree.pruned(top, keeps_top).is_valid(), tree.has(top)
  require not tree.is_freed(above, top, keeps_top), 0 <= end <= offset_count

  spec gone = tree.held_before(top, end) - if keeps_top and top < end { tree.span(top) } else { 0 }
  claim tree.pruned(top, keeps_top).held_before(above, end)
    == tree.held_before(above, end) - if tree.is_under(top, above) { gone } else { 0 }

  if end > 0 {
    pruned_line(tree, top, keeps_top, end - 1)
    if tree.is_under(end - 1, top) { line_through(tree, end - 1, top) }
    pruned_held(tree, top, keeps_top, above, end - 1)
  }
}

// What's freed is taken from the ancestors of `top`, and from no other branch.
pub proof fn pruning(tree: Tree, top: Offset, keeps_top: Bool) {
  require tree.is_valid(), tree.has(top), keeps_top or top != tree.root

  spec now = tree.pruned(top, keeps_top)
  claim now.is_valid()
  claim tree.freed_bytes(top, keeps_top) >= 0

  claim every above: Offset {
    if not tree.is_freed(above, top, keeps_top) {
      now.held(above)
        == tree.held(above)
          - if tree.is_under(top, above) { tree.freed_bytes(top, keeps_top) } else { 0 }
    }
  } by {
    pruned_held(tree, top, keeps_top, above, offset_count)
  }

  prove every at: Offset {
    if tree.has(at) and tree.is_under(tree.parent(at), top) { tree.is_below(at, top) }
  } by {
    line_of(tree, tree.parent(at))
  }
}

proof fn transferred_line(tree: Tree, top: Offset, receiver: Offset, at: Offset) {
  require tree.is_valid(),
    tree.transferred(top, receiver).is_valid(),
    tree.has(receiver),
    not tree.is_under(receiver, top)
  decreases max(tree.transferred(top, receiver).depth(at) + 1, 0)
  claim every above: Offset {
    tree.transferred(top, receiver).is_under(at, above)
      == if tree.is_under(at, top) and not tree.is_under(above, top) {
        tree.is_under(receiver, above)
      } else {
        tree.is_under(at, above)
      }
  }

  now = tree.transferred(top, receiver)
  is_ordered(tree)
  prove every above: Offset {
    if tree.is_under(receiver, above) { not tree.is_under(above, top) }
  } by {
    line_through(tree, receiver, above)
  }

  if now.has(at) { transferred_line(tree, top, receiver, now.parent(at)) }
}

proof fn transferred_held(tree: Tree, top: Offset, receiver: Offset, above: Offset, end: Int) {
  require tree.is_valid(),
    tree.transferred(top, receiver).is_valid(),
    tree.has(receiver),
    not tree.is_under(receiver, top)
  require 0 <= end <= offset_count

  spec handed_over = tree.held_before(top, end)
  claim tree.transferred(top, receiver).held_before(above, end)
    == tree.held_before(above, end)
      - (if tree.is_below(top, above) { handed_over } else { 0 })
      + (if tree.is_under(receiver, above) { handed_over } else { 0 })

  line_of(tree, top)
  line_of(tree, above)
  if tree.is_under(receiver, above) { line_through(tree, receiver, above) }
  if end > 0 {
    transferred_line(tree, top, receiver, end - 1)
    if tree.is_under(end - 1, top) { line_through(tree, end - 1, top) }
    transferred_held(tree, top, receiver, above, end - 1)
  }
}

// A branch's bytes leave its old ancestors and come to its new ones.
pub proof fn transferring(tree: Tree, top: Offset, receiver: Offset) {
  require tree.is_valid(), tree.has(top), tree.has(receiver), not tree.is_under(receiver, top)

  spec now = tree.transferred(top, receiver)
  claim now.is_valid() and top != tree.root
  claim every at: Offset {
    now.has(at) == tree.has(at)
      and now.span(at) == tree.span(at)
      and now.parent(at) == if at == top { receiver } else { tree.parent(at) }
  }

  claim every above: Offset {
    now.held(above)
      == tree.held(above)
        - (if tree.is_below(top, above) { tree.held(top) } else { 0 })
        + (if tree.is_under(receiver, above) { tree.held(top) } else { 0 })
  } by {
    transferred_held(tree, top, receiver, above, offset_count)
  }

  line_of(tree, receiver)
  is_ordered(tree)
}

pub proof fn extent_line(tree: Tree, from: Offset, to: Offset, span: Span, at: Offset) {
  require tree.can_set_extent(from, to), tree.with_extent(from, to, span).is_valid()
  decreases max(tree.with_extent(from, to, span).depth(at) + 1, 0)
  claim every top: Offset {
    tree.with_extent(from, to, span).is_under(at, top)
      == tree.is_under(swapped(at, from, to), swapped(top, from, to))
  }

  now = tree.with_extent(from, to, span)
  if now.has(at) { extent_line(tree, from, to, span, now.parent(at)) }
}

proof fn extent_held(tree: Tree, from: Offset, to: Offset, span: Span, top: Offset, end: Int) {
  require tree.can_set_extent(from, to), tree.with_extent(from, to, span).is_valid()
  require 0 <= end <= offset_count

  spec old_top = swapped(top, from, to)
  spec growth = (if to < end { span } else { 0 }) - (if from < end { tree.span(from) } else { 0 })
  claim tree.with_extent(from, to, span).held_before(top, end)
    == tree.held_before(old_top, end) + if tree.is_under(from, old_top) { growth } else { 0 }

  if end > 0 {
    extent_line(tree, from, to, span, end - 1)
    extent_held(tree, from, to, span, top, end - 1)
  }
}

// A block's growth is added to its own branch and its ancestors', and to no other.
pub proof fn setting_extent(tree: Tree, from: Offset, to: Offset, span: Span) {
  require tree.can_set_extent(from, to)

  spec now = tree.with_extent(from, to, span)
  claim now.is_valid()
  claim every top: Offset {
    old_top = swapped(top, from, to)
    now.held(top)
      == tree.held(old_top) + if tree.is_under(from, old_top) { span - tree.span(from) } else { 0 }
  } by {
    extent_held(tree, from, to, span, top, offset_count)
  }
}

// The one child of `top` whose branch has `at`.
spec fn Tree.child_toward(self, at: Offset, top: Offset) -> Offset {
  decreases max(@depth(at), 0)

  parent = @parent(at)
  if parent != top and 0 <= @depth(parent) < @depth(at) { @child_toward(parent, top) } else { at }
}

proof fn one_child_leads_there(tree: Tree, at: Offset, top: Offset) {
  require tree.is_valid(), tree.has(top)
  decreases max(tree.depth(at) + 1, 0)
  claim every child: Offset {
    (tree.parent(child) == top and tree.is_under(at, child))
      == (tree.is_below(at, top) and child == tree.child_toward(at, top))
  }

  line_of(tree, tree.parent(at))
  if tree.has(at) { one_child_leads_there(tree, tree.parent(at), top) }
}

proof fn children_hold_the_rest(tree: Tree, top: Offset, children: [Offset], end: Int) {
  require tree.is_valid(), tree.has(top), tree.are_children(children, top), 0 <= end <= offset_count
  claim tree.held_before(top, end)
    == (if top < end { tree.span(top) } else { 0 })
      + children.sum(child => tree.held_before(child, end))

  if end > 0 {
    children_hold_the_rest(tree, top, children, end - 1)
    one_child_leads_there(tree, end - 1, top)
    one_more_block(
      tree,
      children,
      end - 1,
      tree.is_below(end - 1, top),
      tree.child_toward(end - 1, top),
    )
  }
}

proof fn one_more_block(tree: Tree, children: [Offset], at: Offset, is_held: Bool, holder: Offset) {
  require every child in children { tree.is_under(at, child) == (is_held and child == holder) }
  claim children.sum(child => tree.held_before(child, at + 1))
    == children.sum(child => tree.held_before(child, at))
      + if is_held { children.count_of(holder) * tree.span(at) } else { 0 }

  if children.size > 0 {
    one_more_block(tree, children[..children.size - 1], at, is_held, holder)
  }
}

// A branch holds its own bytes and what its children hold.
pub proof fn held_adds_up(tree: Tree, top: Offset, children: [Offset]) {
  require tree.is_valid(), tree.has(top), tree.are_children(children, top)
  claim tree.held(top) == tree.span(top) + children.sum(child => tree.held(child))

  children_hold_the_rest(tree, top, children, offset_count)
}

pub proof fn lone_root_holds_itself(root: Offset, span: Span) {
  require root != nowhere
  claim Tree.new(root, span).held(root) == span
}
