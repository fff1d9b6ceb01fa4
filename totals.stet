// Keeps the totals along a path, which runs from `first` up through its ancestors, and ends just
// below `stop`. If `stop` is `nowhere`, the path includes the root.

import ./header { get, set }
import ./spans { Offset }

pub fn add(edit region: [u8], first: Offset, stop: Offset, change: Int) {
  var at = first
  while at != stop {
    set(edit region, at, :total, get(region, at, :total) + change)
    at = get(region, at, :parent)
  }
}

// Returns the lowest block on the path that `extra` more bytes would put over its limit.
pub fn first_over_limit(region: [u8], first: Offset, stop: Offset, extra: Size) -> Offset? {
  var at = first
  while at != stop {
    if header.limit_of(region, at) is some(limit) and get(region, at, :total) + extra > limit {
      return at
    }

    at = get(region, at, :parent)
  }

  none
}
