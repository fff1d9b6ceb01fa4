// Keeps the totals along a path, which runs from `first` up through its ancestors, and ends just
// below `stop`. If `stop` is `nowhere`, the path includes the root.

import ./header { Field, field_at, get, limit_at, set, shows_parents }
import ./spans { Offset, nowhere }
import ./tree { Tree, line_of }
import ./words { word }

pub fn add(edit region: [u8], first: Offset, stop: Offset, change: Int, tree: ProofOnly<Tree>) {
  proved require shows_parents(region, tree) and is_path(tree, first, stop)
  proved require every at: Offset {
    if is_on_path(tree, first, stop, at) { 0 <= field_at(region, at, :total) + change < 1 << 32 }
  }

  claim every at: Offset {
    if tree.has(at) {
      field_at(region, at, :total)
        == field_at(old region, at, :total)
          + if is_on_path(tree, first, stop, at) { change } else { 0 }
    }
  }

  claim every place: Int {
    place % 4 != 0
      or word(region, place) == word(old region, place)
      or tree.has(place - Field.total.position)
  }

  proof line_of(tree, first)
  var at = first
  while at != stop {
    invariant every above: Offset {
      if tree.is_under(at, above) { tree.is_under(first, above) }
    }

    invariant every place: Int {
      if place % 4 == 0 {
        word(region, place)
          == word(old region, place)
            + if is_total_on_path(tree, first, stop, place)
                and not is_total_on_path(tree, at, stop, place) {
                  change
                } else {
                  0
                }
      }
    }

    decreases tree.depth(at) + 1

    proof path_goes_on(tree, at, stop)
    prove not tree.has(at - 4) and field_at(old region, at, :parent) == tree.parent(at)
    prove not is_total_on_path(tree, first, stop, at + Field.parent.position)
    prove field_at(region, at, :parent) == tree.parent(at)
    set(edit region, at, :total, get(region, at, :total) + change)
    at = get(region, at, :parent)
  }
}

// Returns the lowest block on the path that `extra` more bytes would put over its limit.
pub fn first_over_limit(
  region: [u8],
  first: Offset,
  stop: Offset,
  extra: Int,
  tree: ProofOnly<Tree>,
) -> Offset? {
  proved require shows_parents(region, tree) and is_path(tree, first, stop)
  claim if result is some(full) {
    is_on_path(tree, first, stop, full) and is_too_full(region, full, extra)
  }

  claim every above: Offset {
    if is_on_path(tree, first, stop, above) and is_too_full(region, above, extra) {
      result is some(full) and tree.is_under(full, above)
    }
  }

  var at = first
  while at != stop {
    invariant is_path(tree, at, stop)
    invariant every above: Offset {
      if tree.is_under(at, above) { tree.is_under(first, above) }
    }

    // No block that's been passed was too full.
    invariant every above: Offset {
      if is_on_path(tree, first, stop, above) and is_too_full(region, above, extra) {
        tree.is_under(at, above)
      }
    }

    decreases tree.depth(at) + 1

    proof path_goes_on(tree, at, stop)
    if header.limit_of(region, at) is some(limit) and extra > limit - get(region, at, :total) {
      return at
    }

    at = get(region, at, :parent)
  }

  none
}

pub spec fn is_path(tree: Tree, first: Offset, stop: Offset) -> Bool {
  if stop == nowhere { first == nowhere or tree.has(first) } else { tree.is_under(first, stop) }
}

pub spec fn is_on_path(tree: Tree, first: Offset, stop: Offset, at: Int) -> Bool {
  0 <= at <= nowhere and tree.is_under(first, at) and not tree.is_under(stop, at)
}

pub spec fn is_total_on_path(tree: Tree, first: Offset, stop: Offset, place: Int) -> Bool {
  is_on_path(tree, first, stop, place - Field.total.position)
}

pub spec fn is_too_full(region: [u8], at: Offset, extra: Int) -> Bool {
  limit_at(region, at) is some(limit) and field_at(region, at, :total) + extra > limit
}

proof fn path_goes_on(tree: Tree, at: Offset, stop: Offset) {
  require tree.is_valid(), is_path(tree, at, stop), at != stop

  spec parent = tree.parent(at)
  claim tree.has(at) and is_path(tree, parent, stop) and -1 <= tree.depth(parent) < tree.depth(at)
  claim not tree.is_under(stop, at) and not tree.is_under(parent, at)
  claim every above: Offset {
    tree.is_under(at, above) == (above == at or tree.is_under(parent, above))
  }

  claim every above: Offset {
    if tree.is_under(at, above) { tree.has(above) }
  }

  line_of(tree, stop)
  line_of(tree, tree.parent(at))
}
