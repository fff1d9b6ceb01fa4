// What it means for the links to be right, including partway through a freeing or a walk.

part of family

// The links between siblings, and from each parent to its newest child, are those of `siblings`.
pub spec fn Family.is_linked(self, region: [u8]) -> Bool {
  opaque

  @siblings.is_valid() and are_apart(@tree, region.size) and every at: Offset {
    link = @siblings.link(at)
    (if @tree.has(at) { field_at(region, at, :newest_child) == @siblings.newest(at) })
      and if @siblings.has(at) {
        @tree.has(at)
          and @tree.has(link.chain)
          and field_at(region, at, :older_sibling) == link.older
          and field_at(region, at, :newer_sibling) == link.newer
      }
  }
}

// Each block is among its parent's children, and no others.
pub spec fn Family.is_whole(self) -> Bool {
  every at: Offset { @siblings.link(at).chain == @tree.parent(at) }
}

pub spec fn Family.is_shown(self, region: [u8]) -> Bool {
  @is_linked(region) and @is_whole() and shows_parents(region, @tree)
}

// The word at `place` is unchanged, unless it's a link to a child or a sibling.
pub spec fn is_kept_or_link(tree: Tree, before: [u8], after: [u8], place: Int) -> Bool {
  place % 4 != 0
    or word(after, place) == word(before, place)
    or tree.has(place - Field.newest_child.position)
    or tree.has(place - Field.older_sibling.position)
    or tree.has(place - Field.newer_sibling.position)
}

// The same, or it's a link to a parent.
pub spec fn is_kept_or_relative(tree: Tree, before: [u8], after: [u8], place: Int) -> Bool {
  is_kept_or_link(tree, before, after, place) or tree.has(place - Field.parent.position)
}

// A block has just been moved, and the only stale links are those that should lead to it.
pub spec fn Family.is_shown_but_for(self, region: [u8], moved: Offset) -> Bool {
  @tree.is_valid()
    and @siblings.is_valid()
    and @is_whole()
    and are_apart(@tree, region.size)
    and @siblings.has(moved)
    and every at: Offset {
      link = @siblings.link(at)
      if @tree.has(at) {
        (@tree.parent(at) == moved or field_at(region, at, :parent) == @tree.parent(at))
          and (@siblings.newest(at) == moved
            or field_at(region, at, :newest_child) == @siblings.newest(at))
          and if @siblings.has(at) {
            (link.older == moved or field_at(region, at, :older_sibling) == link.older)
              and (link.newer == moved or field_at(region, at, :newer_sibling) == link.newer)
          }
      }
    }
}

pub spec fn Family.relocated(self, from: Offset, to: Offset) -> Family {
  Family {
    tree: @tree.with_extent(from, to, @tree.span(from)),
    siblings: @siblings.with_swap(from, to),
  }
}

pub proof fn relocating(family: Family, before: [u8], after: [u8], from: Offset, to: Offset) {
  spec now = family.relocated(from, to)

  require family.is_shown(before),
    family.tree.can_set_extent(from, to),
    are_apart(now.tree, after.size)
  require every at: Offset {
    if now.tree.has(at) {
      header.is_same_header(before, swapped(at, from, to), after, at)
    }
  }

  claim now.is_shown_but_for(after, to)

  setting_extent(family.tree, from, to, family.tree.span(from))
  chains.swapping_is_valid(family.siblings, from, to)
  prove family.relocated(from, to).is_whole()
}

// The ancestors that `left` and `right` share are those that `first` and `second` do.
pub spec fn have_ancestors_of(
  tree: Tree,
  first: Offset,
  second: Offset,
  left: Offset,
  right: Offset,
) -> Bool {
  every above: Offset {
    (tree.is_under(first, above) and tree.is_under(second, above))
      == (tree.is_under(left, above) and tree.is_under(right, above))
  }
}

proof fn deeper_steps_up(tree: Tree, at: Offset, other: Offset) {
  require tree.is_valid(),
    tree.has(at),
    tree.has(other),
    at != other,
    tree.depth(at) >= tree.depth(other)
  claim tree.has(tree.parent(at))
    and tree.depth(tree.parent(at)) == tree.depth(at) - 1
    and tree.depth(at) > 0
  claim have_ancestors_of(tree, at, other, tree.parent(at), other)

  line_of(tree, other)
}

// While a branch is being freed, the tree stays as it was, and each block leaves `siblings` as it
// goes.
pub spec fn Family.has(self, at: Offset) -> Bool { at == @tree.root or @siblings.has(at) }

pub spec fn Family.without_link(self, at: Offset) -> Family {
  Family { ..self, siblings: @siblings.without(at) }
}

pub spec fn Family.is_part_of_tree(self) -> Bool {
  @tree.is_valid() and @siblings.is_valid() and every at: Offset {
    if @siblings.has(at) {
      @siblings.link(at).chain == @tree.parent(at) and @has(@tree.parent(at))
    }
  }
}

// Going down from `top` by the newest child each time leads to `at`.
pub spec fn Family.is_newest_line(self, at: Offset, top: Offset) -> Bool {
  @has(at) and @tree.is_under(at, top) and every above: Offset {
    if @tree.is_under(at, above) and not @tree.is_under(top, above) {
      @siblings.has(above) and @siblings.link(above).newer == nowhere
    }
  }
}

// `at` is the next to go. The only stale links are those that the blocks from there up to `top`
// have to what has gone already.
pub spec fn Family.is_freed_up_to(self, region: [u8], top: Offset, at: Offset) -> Bool {
  opaque

  @is_part_of_tree()
    and are_apart(@tree, region.size)
    and @has(top)
    and @is_newest_line(at, top)
    and @siblings.newest(at) == nowhere
    and every other: Offset {
      link = @siblings.link(other)
      is_stale = @tree.is_under(at, other) and not @tree.is_under(top, other)
      if @has(other) {
        field_at(region, other, :parent) == @tree.parent(other)
          and (is_stale
            or other == top
            or field_at(region, other, :newest_child) == @siblings.newest(other))
          and (other == @tree.root
            or (field_at(region, other, :older_sibling) == link.older
              and (is_stale or field_at(region, other, :newer_sibling) == link.newer)))
      } else {
        not @tree.has(other) or @tree.is_below(other, top)
      }
    }
}

// After a leaf, its parent is next, unless it has an older sibling.
proof fn freeing_a_leaf(family: Family, region: [u8], top: Offset, at: Offset) {
  require family.is_freed_up_to(region, top, at), at != top

  spec now = family.without_link(at)
  spec older = family.siblings.link(at).older
  claim now.is_part_of_tree() and has_header(region, at)
  claim field_at(region, at, :older_sibling) == older
    and field_at(region, at, :parent) == family.tree.parent(at)
  claim if older == nowhere {
    now.is_freed_up_to(region, top, family.tree.parent(at))
  } else {
    now.has(older)
  }

  claim every other: Offset {
    if now.has(other) and family.tree.is_under(other, older) {
      has_header(region, other)
        and field_at(region, other, :newest_child) == now.siblings.newest(other)
    }
  }

  tree = family.tree
  sibling = family.siblings.link(at).older
  step_up(tree, at)
  step_up(tree, sibling)
  step_up(tree, tree.root)
  is_ordered(tree)
  prove family.siblings.has(at) and family.siblings.link(at).newer == nowhere
  chains.leaving_is_valid(family.siblings, at)
  prove family.without_link(at).is_part_of_tree()
  prove every other: Offset {
    if tree.is_under(other, sibling) { not tree.is_under(at, other) }
  }
}

// In that case, the older sibling's newest leaf is next.
proof fn going_down(family: Family, region: [u8], top: Offset, at: Offset, next: Offset) {
  require family.is_freed_up_to(region, top, at),
    at != top,
    family.siblings.link(at).older != nowhere
  require family.without_link(at).is_newest_line(next, family.siblings.link(at).older)
  require family.without_link(at).siblings.newest(next) == nowhere
  claim family.without_link(at).is_freed_up_to(region, top, next)

  tree = family.tree
  older = family.siblings.link(at).older
  freeing_a_leaf(family, region, top, at)
  step_up(tree, at)
  step_up(tree, older)
  step_up(tree, tree.root)
  line_through(tree, next, older)
  is_ordered(tree)
  prove family.siblings.has(at) and family.siblings.link(at).newer == nowhere
  prove tree.parent(older) == tree.parent(at)
  prove family.without_link(at).is_newest_line(next, top)
}

// A parents-first walk is at `at`, and hasn't yet seen anything that it's still to come to.
pub spec fn Family.is_walked_up_to(self, unseen: SpecSet<Offset>, top: Offset, at: Offset) -> Bool {
  opaque

  @tree.is_under(at, top)
    and unseen.has(at)
    and (every other: Offset {
      if @tree.is_under(other, top) and unseen.has(@tree.parent(other)) and other != top {
        unseen.has(other)
      }
    })
    and (every above: Offset {
      if @tree.is_below(at, above) and @tree.is_under(above, top) { not unseen.has(above) }
    })
    and every above: Offset {
      every later: Offset {
        if @tree.is_under(at, above)
            and not @tree.is_under(top, above)
            and @is_newer_sibling(later, above) {
          unseen.has(later)
        }
      }
    }
}

// The walk has passed nothing by: an unseen block whose parent has been seen is `at`, or else a
// newer sibling of a block on the line down to `at`.
pub spec fn Family.has_skipped_none(
  self,
  unseen: SpecSet<Offset>,
  top: Offset,
  at: Offset,
) -> Bool {
  opaque

  (at == top or not unseen.has(top)) and every other: Offset {
    parent = @tree.parent(other)
    if @tree.is_below(other, top) and unseen.has(other) and not unseen.has(parent) and other != at {
      @tree.is_below(at, parent) and every above: Offset {
        if @tree.is_under(at, above) and @tree.parent(above) == parent {
          @is_newer_sibling(other, above)
        }
      }
    }
  }
}

// No block on the line from `current` up to `above` has a child left to see, but for `current`.
spec fn Family.is_done_below(
  self,
  unseen: SpecSet<Offset>,
  current: Offset,
  above: Offset,
) -> Bool {
  every other: Offset {
    parent = @tree.parent(other)
    if @tree.is_under(current, parent) and @tree.is_under(parent, above) and other != current {
      not unseen.has(other)
    }
  }
}

spec fn Family.is_newer_sibling(self, newer: Offset, older: Offset) -> Bool {
  @tree.parent(newer) == @tree.parent(older)
    and @siblings.link(newer).age > @siblings.link(older).age
}

pub proof fn walk_starts(family: Family, unseen: SpecSet<Offset>, top: Offset) {
  require family.tree.is_valid(), family.tree.has(top), every at: Offset { unseen.has(at) }
  claim family.is_walked_up_to(unseen, top, top) and family.has_skipped_none(unseen, top, top)

  is_ordered(family.tree)
}

pub proof fn walk_is_inside(family: Family, unseen: SpecSet<Offset>, top: Offset, at: Offset) {
  spec tree = family.tree

  require tree.is_valid(), family.is_walked_up_to(unseen, top, at)

  claim tree.has(at) and tree.is_under(at, at) and tree.is_under(at, top) and unseen.has(at)
  claim 0 <= tree.depth(top) <= tree.depth(at) < 1 << 32
  claim at == top or not unseen.has(tree.parent(at))

  line_of(family.tree, at)
  depth_is_bounded(family.tree, at)
}

proof fn walk_goes_down(
  family: Family,
  unseen: SpecSet<Offset>,
  top: Offset,
  at: Offset,
  child: Offset,
) {
  require family.tree.is_valid(), family.is_walked_up_to(unseen, top, at)
  require family.tree.parent(child) == at
  claim family.is_walked_up_to(unseen.without(at), top, child)
  claim family.tree.depth(child) == family.tree.depth(at) + 1

  tree = family.tree
  is_ordered(tree)
  step_up(tree, at)
}

proof fn walk_goes_across(
  family: Family,
  unseen: SpecSet<Offset>,
  top: Offset,
  at: Offset,
  above: Offset,
) {
  require family.tree.is_valid(), family.siblings.is_valid(), family.is_whole()
  require family.is_walked_up_to(unseen, top, at)
  require family.tree.is_under(at, above),
    family.tree.is_below(above, top),
    family.siblings.link(above).newer != nowhere

  spec next = family.siblings.link(above).newer
  claim family.is_walked_up_to(unseen.without(at), top, next)
  claim family.tree.depth(next) == family.tree.depth(above)

  tree = family.tree
  newer = family.siblings.link(above).newer
  is_ordered(tree)
  step_up(tree, above)
  step_up(tree, newer)
  step_up(tree, at)
  line_through(tree, at, above)
  prove family.is_newer_sibling(newer, above)
}

proof fn going_down_skips_none(
  family: Family,
  unseen: SpecSet<Offset>,
  top: Offset,
  at: Offset,
  child: Offset,
) {
  require family.tree.is_valid(), family.siblings.is_valid(), family.is_whole()
  require family.tree.is_under(at, top), family.has_skipped_none(unseen, top, at)
  require family.tree.parent(child) == at, family.siblings.link(child).older == nowhere
  claim family.has_skipped_none(unseen.without(at), top, child)

  tree = family.tree
  is_ordered(tree)
}

proof fn going_up_skips_none(
  family: Family,
  unseen: SpecSet<Offset>,
  top: Offset,
  at: Offset,
  above: Offset,
) {
  require family.tree.is_valid(), family.siblings.is_valid(), family.is_whole()
  require family.is_walked_up_to(unseen, top, at), family.has_skipped_none(unseen, top, at)
  require family.tree.is_under(at, above), family.tree.is_below(above, top)
  require family.is_done_below(unseen, at, above), family.siblings.link(above).newer == nowhere
  claim family.is_done_below(unseen, at, family.tree.parent(above))

  tree = family.tree
  is_ordered(tree)
  line_through(tree, at, above)
}

proof fn going_across_skips_none(
  family: Family,
  unseen: SpecSet<Offset>,
  top: Offset,
  at: Offset,
  above: Offset,
) {
  require family.tree.is_valid(), family.siblings.is_valid(), family.is_whole()
  require family.has_skipped_none(unseen, top, at), family.is_done_below(unseen, at, above)
  require family.tree.is_under(at, above),
    family.tree.is_below(above, top),
    family.siblings.link(above).newer != nowhere
  claim family.has_skipped_none(unseen.without(at), top, family.siblings.link(above).newer)

  tree = family.tree
  newer = family.siblings.link(above).newer
  is_ordered(tree)
  step_up(tree, above)
  step_up(tree, newer)
  line_through(tree, at, above)
  prove family.is_newer_sibling(newer, above)
}

// Once the walk is back at its top, it has seen the whole branch.
proof fn ending_skips_none(
  family: Family,
  unseen: SpecSet<Offset>,
  top: Offset,
  at: Offset,
  other: Offset,
) {
  require family.tree.is_valid(), family.tree.is_under(at, top), family.tree.is_under(other, top)
  require family.has_skipped_none(unseen, top, at), family.is_done_below(unseen, at, top)
  decreases max(family.tree.depth(other), 0)
  claim other == at or not unseen.has(other)

  if other != top {
    ending_skips_none(family, unseen, top, at, family.tree.parent(other))
  }
}

pub proof fn freeing_starts(family: Family, region: [u8]) {
  require family.is_shown(region)
  claim family.is_part_of_tree()
  claim every at: Offset { family.has(at) == family.tree.has(at) }
  claim every at: Offset {
    if family.has(at) {
      has_header(region, at) and field_at(region, at, :newest_child) == family.siblings.newest(at)
    }
  }
}

pub spec fn have_same_links(before: [u8], after: [u8], at: Offset) -> Bool {
  field_at(after, at, :newest_child) == field_at(before, at, :newest_child)
    and field_at(after, at, :older_sibling) == field_at(before, at, :older_sibling)
    and field_at(after, at, :newer_sibling) == field_at(before, at, :newer_sibling)
}

// Once the top is next, everything below it has gone.
pub proof fn descendants_are_gone(family: Family, top: Offset, at: Offset) {
  require family.is_part_of_tree(),
    family.siblings.newest(top) == nowhere,
    family.tree.is_below(at, top)
  decreases max(family.tree.depth(at), 0)
  claim not family.has(at)

  if family.tree.parent(at) != top { descendants_are_gone(family, top, family.tree.parent(at)) }
}
