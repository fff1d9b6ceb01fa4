// The links between blocks. Nothing here recurses or keeps a stack, so depth costs no memory.

import ./chains { Chains }
import ./header { Field, are_apart, field_at, get, has_header, set, shows_parents }
import ./spans { Offset, Span, nowhere, swapped }
import ./tree { Tree, depth_is_bounded, is_ordered, line_of, line_through, setting_extent, step_up }
import ./words { word }

part proofs/family

// What the links stand for. Each block's children are the chain that has its offset.
pub spec data Family { tree: Tree, siblings: Chains }

// Makes a block that has no parent the newest child of `parent`.
pub fn link(edit region: [u8], child: Offset, parent: Offset, family: ProofOnly<Family>) {
  proved require family.is_linked(region) and family.tree.has(child) and family.tree.has(parent)
  proved require not family.siblings.has(child)
  claim Family { ..family, siblings: family.siblings.with_newest(child, parent) }.is_linked(region)
  claim field_at(region, child, :parent) == parent
  claim every place: Int {
    place == child + Field.parent.position
      or is_kept_or_link(family.tree, old region, region, place)
  }

  proof chains.joining_is_valid(family.siblings, child, parent)
  older = get(region, parent, :newest_child)
  set(edit region, child, :parent, parent)
  set(edit region, child, :older_sibling, older)
  set(edit region, child, :newer_sibling, nowhere)
  set(edit region, parent, :newest_child, child)
  if older != nowhere { set(edit region, older, :newer_sibling, child) }
}

// Takes a block out of its parent's children.
pub fn unlink(edit region: [u8], child: Offset, family: ProofOnly<Family>) {
  proved require family.is_linked(region) and family.siblings.has(child)
  proved require field_at(region, child, :parent) == family.siblings.link(child).chain
  claim Family { ..family, siblings: family.siblings.without(child) }.is_linked(region)
  claim every place: Int { is_kept_or_link(family.tree, old region, region, place) }

  proof chains.leaving_is_valid(family.siblings, child)
  older = get(region, child, :older_sibling)
  newer = get(region, child, :newer_sibling)
  if older != nowhere { set(edit region, older, :newer_sibling, newer) }
  if newer != nowhere {
    set(edit region, newer, :older_sibling, older)
  } else {
    set(edit region, get(region, child, :parent), :newest_child, older)
  }
}

// Points a block's parent, siblings and children at `to`, where its header has been moved.
pub fn follow(edit region: [u8], to: Offset, family: ProofOnly<Family>) {
  proved require family.is_shown_but_for(region, to)
  claim family.is_shown(region)
  claim every place: Int { is_kept_or_relative(family.tree, old region, region, place) }

  prove family.siblings.links_well(to)
  older = get(region, to, :older_sibling)
  newer = get(region, to, :newer_sibling)
  if older != nowhere { set(edit region, older, :newer_sibling, to) }
  if newer != nowhere {
    set(edit region, newer, :older_sibling, to)
  } else {
    set(edit region, get(region, to, :parent), :newest_child, to)
  }

  var child = get(region, to, :newest_child)
  while child != nowhere {
    invariant family.is_linked(region)
    invariant child == nowhere or family.siblings.link(child).chain == to

    // Only this child and the older ones still name the old place.
    invariant every at: Offset {
      if family.tree.has(at) and field_at(region, at, :parent) != family.tree.parent(at) {
        family.tree.parent(at) == to
          and child != nowhere
          and family.siblings.link(at).age <= family.siblings.link(child).age
      }
    }

    invariant every place: Int { is_kept_or_relative(family.tree, old region, region, place) }
    decreases if child == nowhere { 0 } else { family.siblings.link(child).age + 1 }

    prove family.siblings.links_well(child)
    set(edit region, child, :parent, to)
    child = get(region, child, :older_sibling)
  }
}

// Returns where a children-first walk of a branch starts.
pub fn newest_leaf(region: [u8], top: Offset, family: ProofOnly<Family>) -> Offset {
  proved require family.is_part_of_tree() and family.has(top)
  proved require every at: Offset {
    if family.has(at) and family.tree.is_under(at, top) {
      has_header(region, at) and field_at(region, at, :newest_child) == family.siblings.newest(at)
    }
  }

  claim family.is_newest_line(result, top) and family.siblings.newest(result) == nowhere

  var at = top
  loop {
    invariant family.is_newest_line(at, top)
    decreases (1 << 32) - family.tree.depth(at)

    proof depth_is_bounded(family.tree, at)
    child = get(region, at, :newest_child)
    if child == nowhere { return at }
    at = child
  }
}

// Returns the block after `at` in a children-first walk. It reads no block that came before `at`,
// so those may have been freed.
pub fn next_children_first(
  region: [u8],
  at: Offset,
  top: ProofOnly<Offset>,
  family: ProofOnly<Family>,
) -> Offset {
  proved require family.is_freed_up_to(region, top, at) and at != top
  claim family.without_link(at).is_freed_up_to(region, top, result)

  proof freeing_a_leaf(family, region, top, at)
  older = get(region, at, :older_sibling)
  if older == nowhere { return get(region, at, :parent) }
  next = newest_leaf(region, older, proof_only(family.without_link(at)))
  proof going_down(family, region, top, at, next)
  next
}

// Returns the block after `current` in a walk of the branch of `top` that has parents first, and
// the oldest first. With it comes its depth below `top`, given that of `current`.
pub fn next_parents_first(
  region: [u8],
  top: Offset,
  current: Offset,
  current_depth: Size,
  family: ProofOnly<Family>,
  unseen: ProofOnly<SpecSet<Offset>>,
) -> (Offset, Size)? {
  spec tree = family.tree

  proved require family.is_shown(region) and family.is_walked_up_to(unseen, top, current)
  proved require family.has_skipped_none(unseen, top, current)
  proved require current_depth == tree.depth(current) - tree.depth(top)
  claim if result is some((next, depth)) {
    family.is_walked_up_to(unseen.without(current), top, next)
      and family.has_skipped_none(unseen.without(current), top, next)
      and depth == tree.depth(next) - tree.depth(top)
  }

  claim if result is none {
    every other: Offset {
      if tree.is_under(other, top) { other == current or not unseen.has(other) }
    }
  }

  proof walk_is_inside(family, unseen, top, current)
  if oldest_child(region, current, family) is some(child) {
    proof walk_goes_down(family, unseen, top, current, child)
    proof going_down_skips_none(family, unseen, top, current, child)
    return (child, current_depth + 1)
  }

  proof is_ordered(family.tree)
  var at = current, depth = current_depth
  while at != top and get(region, at, :newer_sibling) == nowhere {
    invariant family.tree.is_under(current, at)
      and family.tree.is_under(at, top)
      and family.tree.has(at)
    invariant depth == family.tree.depth(at) - family.tree.depth(top)
    invariant family.is_done_below(unseen, current, at)
    decreases family.tree.depth(at)

    proof going_up_skips_none(family, unseen, top, current, at)
    proof step_up(family.tree, at)
    proof line_through(family.tree, current, at)
    at = get(region, at, :parent)
    depth -= 1
  }

  if at == top {
    prove every other: Offset {
      if tree.is_under(other, top) { other == current or not unseen.has(other) }
    } by {
      ending_skips_none(family, unseen, top, current, other)
    }

    return none
  }

  proof going_across_skips_none(family, unseen, top, current, at)
  proof walk_goes_across(family, unseen, top, current, at)
  (get(region, at, :newer_sibling), depth)
}

fn oldest_child(region: [u8], parent: Offset, family: ProofOnly<Family>) -> Offset? {
  proved require family.is_linked(region) and family.tree.has(parent)
  claim if result is some(child) {
    family.siblings.link(child).chain == parent and family.siblings.link(child).older == nowhere
  }

  claim (result is none) == (family.siblings.newest(parent) == nowhere)

  var oldest: Offset? = none, at = get(region, parent, :newest_child)
  while at != nowhere {
    invariant at == nowhere or family.siblings.link(at).chain == parent
    invariant if oldest is some(child) {
      family.siblings.link(child).chain == parent and family.siblings.link(child).older == at
    } else {
      at == family.siblings.newest(parent)
    }

    decreases if at == nowhere { 0 } else { family.siblings.link(at).age + 1 }

    oldest = at
    at = get(region, at, :older_sibling)
  }

  oldest
}

// Returns the lowest block whose branch has both blocks, which may be one of the two.
pub fn common_ancestor(
  region: [u8],
  first: Offset,
  second: Offset,
  tree: ProofOnly<Tree>,
) -> Offset {
  proved require shows_parents(region, tree) and tree.has(first) and tree.has(second)
  claim tree.has(result) and have_ancestors_of(tree, first, second, result, result)

  var left = first, right = second
  difference = depth_of(region, first, tree) - depth_of(region, second, tree)
  for step in 0..difference {
    invariant tree.has(left) and tree.depth(left) == tree.depth(first) - step

    // Going up from the deeper block passes no ancestor that the two share.
    invariant have_ancestors_of(tree, first, second, left, second)

    proof deeper_steps_up(tree, left, second)
    left = get(region, left, :parent)
  }

  for step in 0..-difference {
    invariant tree.has(right) and tree.depth(right) == tree.depth(second) - step

    proof deeper_steps_up(tree, right, left)
    right = get(region, right, :parent)
  }

  while left != right {
    invariant tree.has(left) and tree.has(right) and tree.depth(left) == tree.depth(right)
    invariant have_ancestors_of(tree, first, second, left, right)
    decreases tree.depth(left)

    proof deeper_steps_up(tree, left, right)
    proof deeper_steps_up(tree, right, tree.parent(left))
    left = get(region, left, :parent)
    right = get(region, right, :parent)
  }

  left
}

fn depth_of(region: [u8], block: Offset, tree: ProofOnly<Tree>) -> Int {
  proved require shows_parents(region, tree) and tree.has(block)
  claim result == tree.depth(block) and 0 <= result < 1 << 32

  proof depth_is_bounded(tree, block)
  var depth: Span = 0, at = get(region, block, :parent)
  while at != nowhere {
    invariant (at == nowhere or tree.has(at)) and depth == tree.depth(block) - tree.depth(at) - 1
    decreases tree.depth(at) + 1

    depth += 1
    at = get(region, at, :parent)
  }

  depth
}
