// A model of who owns whom, for proofs only. It has no links and keeps no totals: what a branch
// holds is defined as the spans of all the blocks in it.

import ./gaps { Chunks, covered, covered_without }
import ./spans { Offset, Span, nowhere, swapped }

part proofs/tree

// A block is one deeper than its parent, which is what rules out a cycle.
pub spec data Node { parent: Offset, depth: Int, span: Span }

// A block's node is at its offset.
pub spec type Tree { nodes: [Node?], pub readonly root: Offset }

const offset_count = 1 << 32

pub spec fn Tree.node(self, at: Int) -> Node? { @nodes.get(at) else none }
pub spec fn Tree.has(self, at: Int) -> Bool { @node(at) is not none }
pub spec fn Tree.parent(self, at: Int) -> Offset { @node(at)?.parent else nowhere }
pub spec fn Tree.depth(self, at: Int) -> Int { @node(at)?.depth else -1 }
pub spec fn Tree.span(self, at: Int) -> Span { @node(at)?.span else 0 }

pub spec fn Tree.is_valid(self) -> Bool {
  opaque

  @has(@root)
    and @parent(@root) == nowhere
    and not @has(nowhere)
    and @nodes.size == offset_count
    and every at: Offset {
      if @has(at) {
        @depth(at) >= 0
          and @depth(at) == @depth(@parent(at)) + 1
          and (at == @root or @has(@parent(at)))
      }
    }
}

// Whether `at` is in the branch of `top`, which includes `top` itself.
pub spec fn Tree.is_under(self, at: Offset, top: Offset) -> Bool {
  opaque

  decreases max(@depth(at), 0)

  parent = @parent(at)
  @has(at) and (at == top or (0 <= @depth(parent) < @depth(at) and @is_under(parent, top)))
}

pub spec fn Tree.is_below(self, at: Offset, top: Offset) -> Bool {
  at != top and @is_under(at, top)
}

// The bytes of all the blocks in a branch.
pub spec fn Tree.held(self, top: Offset) -> Int {
  opaque

  claim result >= 0

  @held_before(top, offset_count)
}

spec fn Tree.held_before(self, top: Offset, end: Int) -> Int {
  claim result >= 0

  if not 0 < end <= offset_count { return 0 }
  @held_before(top, end - 1) + if @is_under(end - 1, top) { @span(end - 1) } else { 0 }
}

// Each block ends before the next one starts.
pub spec fn Tree.fits_in(self, size: Int) -> Bool {
  (every at: Offset {
    if @has(at) { at + @span(at) <= size }
  })
    and every first: Offset {
      every second: Offset {
        if @has(first) and @has(second) and first < second { first + @span(first) <= second }
      }
    }
}

pub spec fn Tree.new(root: Offset, span: Span) -> Tree {
  opaque

  claim result.root == root
  claim if root != nowhere { result.is_valid() }
  claim every at: Offset {
    result.has(at) == (at == root)
      and result.parent(at) == nowhere
      and result.span(at) == if at == root { span } else { 0 }
  }

  node = Node { parent: nowhere, depth: 0, span }
  Tree {
    nodes: range_list(0, offset_count).map(at => if at == root { some(node) } else { none }),
    root,
  }
}

pub spec fn Tree.with_leaf(self, leaf: Offset, parent: Offset, span: Span) -> Tree {
  opaque

  claim result.root == @root and result.nodes.size == offset_count
  claim every at: Offset {
    result.node(at)
      == if at == leaf { some(Node { parent, depth: @depth(parent) + 1, span }) } else { @node(at) }
  }

  node = Node { parent, depth: @depth(parent) + 1, span }
  Tree {
    ..self,
    nodes: range_list(0, offset_count).map(at => if at == leaf { some(node) } else { @node(at) }),
  }
}

// Whether freeing the branch of `top`, or only what's below it, frees `at`.
pub spec fn Tree.is_freed(self, at: Offset, top: Offset, keeps_top: Bool) -> Bool {
  @is_under(at, top) and not (keeps_top and at == top)
}

pub spec fn Tree.pruned(self, top: Offset, keeps_top: Bool) -> Tree {
  opaque

  claim result.root == @root and result.nodes.size == offset_count
  claim every at: Offset {
    result.node(at) == if @is_freed(at, top, keeps_top) { none } else { @node(at) }
  }

  Tree {
    ..self,
    nodes: range_list(0, offset_count)
      .map(at => if @is_freed(at, top, keeps_top) { none } else { @node(at) }),
  }
}

pub spec fn Tree.transferred(self, top: Offset, receiver: Offset) -> Tree {
  opaque

  claim result.root == @root and result.nodes.size == offset_count
  claim every at: Offset { result.node(at) == @transferred_node(at, top, receiver) }

  Tree {
    ..self,
    nodes: range_list(0, offset_count).map(at => @transferred_node(at, top, receiver)),
  }
}

pub spec fn Tree.transferred_node(self, at: Offset, top: Offset, receiver: Offset) -> Node? {
  if not @is_under(at, top) { return @node(at) }
  Node {
    parent: if at == top { receiver } else { @parent(at) },
    depth: @depth(at) - @depth(top) + @depth(receiver) + 1,
    span: @span(at),
  }
}

// A block's extent is its offset and its span. The one at `from` is now at `to`, which may be the
// same place, and has that span.
pub spec fn Tree.with_extent(self, from: Offset, to: Offset, span: Span) -> Tree {
  opaque

  claim result.root == @root and result.nodes.size == offset_count
  claim every at: Offset { result.node(at) == @node_with_extent(at, from, to, span) }

  Tree {
    ..self,
    nodes: range_list(0, offset_count).map(at => @node_with_extent(at, from, to, span)),
  }
}

pub spec fn Tree.node_with_extent(self, at: Offset, from: Offset, to: Offset, span: Span) -> Node? {
  if at == to {
    return Node { parent: @parent(from), depth: @depth(from), span }
  }

  if at == from or not @has(at) { return none }
  Node {
    parent: if @parent(at) == from { to } else { @parent(at) },
    depth: @depth(at),
    span: @span(at),
  }
}

pub spec fn Tree.can_set_extent(self, from: Offset, to: Offset) -> Bool {
  @is_valid() and @has(from) and from != @root and to != nowhere and (to == from or not @has(to))
}

// The bytes that leave with the branch of `top`, or with what's below it.
pub spec fn Tree.freed_bytes(self, top: Offset, keeps_top: Bool) -> Int {
  @held(top) - if keeps_top { @span(top) } else { 0 }
}

// The list has each child of `top` once, and nothing else.
pub spec fn Tree.are_children(self, children: [Offset], top: Offset) -> Bool {
  every at: Offset {
    children.count_of(at) == if @parent(at) == top { 1 } else { 0 }
  }
}
