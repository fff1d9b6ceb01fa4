// A model of doubly linked lists of offsets, for proofs only. The children of a block are one such
// chain, and a size class has two, for its ordinary gaps and its headroom. Each chain runs from its
// newest member to its oldest.

import ./spans { Offset, nowhere, swapped }

// A member's age says when it joined its chain, so a newer one has a larger age.
pub spec data Link { chain: Offset, age: Int, older: Offset, newer: Offset }

pub spec type Chains { links: [Link], heads: [Offset], clock: Int }
  claim @links.size == 1 << 32 and @heads.size == 1 << 32

spec fn unlinked() -> Link {
  Link { chain: nowhere, age: 0, older: nowhere, newer: nowhere }
}

pub spec fn Chains.link(self, at: Offset) -> Link { @links[at] }
pub spec fn Chains.newest(self, chain: Offset) -> Offset { @heads[chain] }
pub spec fn Chains.has(self, at: Offset) -> Bool { @link(at).chain != nowhere }

pub spec fn Chains.is_valid(self) -> Bool {
  opaque

  @clock >= 0
    and not @has(nowhere)
    and (every chain: Offset { @starts_well(chain) })
    and (every at: Offset {
      if @has(at) { @links_well(at) and @link(at).age < @clock }
    })
    and every first: Offset {
      every second: Offset { @skips_neither(first, second) }
    }
}

pub spec fn Chains.starts_well(self, chain: Offset) -> Bool {
  head = @newest(chain)
  head == nowhere or (@has(head) and @link(head).chain == chain and @link(head).newer == nowhere)
}

pub spec fn Chains.links_well(self, at: Offset) -> Bool {
  link = @link(at)
  older = @link(link.older)
  newer = @link(link.newer)
  head = @newest(link.chain)
  at != nowhere
    and 0 <= link.age <= @link(head).age
    and head != nowhere
    and (link.older == nowhere
      or (older.chain == link.chain and older.age < link.age and older.newer == at))
    and if link.newer == nowhere {
      head == at
    } else {
      newer.chain == link.chain and newer.age > link.age and newer.older == at
    }
}

// Following the links from the newer of two members leads to the other.
pub spec fn Chains.skips_neither(self, first: Offset, second: Offset) -> Bool {
  link = @link(first)
  other = @link(second)
  if @has(first) and other.chain == link.chain and second != first and other.age <= link.age {
    link.older != nowhere and other.age <= @link(link.older).age
  } else {
    true
  }
}

pub spec fn Chains.new() -> Chains {
  opaque

  claim result.is_valid()
  claim every at: Offset { not result.has(at) }
  claim every chain: Offset { result.newest(chain) == nowhere }

  offsets = range_list(0, 1 << 32)
  Chains { links: offsets.map(_ => unlinked()), heads: offsets.map(_ => nowhere), clock: 0 }
}

// Makes `at` the newest member of a chain.
pub spec fn Chains.with_newest(self, at: Offset, chain: Offset) -> Chains {
  head = @newest(chain)
  links = @links
    .with_item_at(head, Link { ..@link(head), newer: at })
    .with_item_at(at, Link { chain, age: @clock, older: head, newer: nowhere })
  Chains { links, heads: @heads.with_item_at(chain, at), clock: @clock + 1 }
}

pub spec fn Chains.without(self, at: Offset) -> Chains {
  gone = @link(at)
  links = @links
    .with_item_at(gone.older, Link { ..@link(gone.older), newer: gone.newer })
    .with_item_at(gone.newer, Link { ..@link(gone.newer), older: gone.older })
    .with_item_at(at, unlinked())
  head = if gone.newer == nowhere { gone.older } else { @newest(gone.chain) }
  Chains { links, heads: @heads.with_item_at(gone.chain, head), clock: @clock }
}

// Exchanges two offsets wherever they stand, as members and as the names of chains.
pub spec fn Chains.with_swap(self, from: Offset, to: Offset) -> Chains {
  opaque

  claim result.clock == @clock
  claim every at: Offset { result.link(at) == @swapped_link(at, from, to) }
  claim every chain: Offset {
    result.newest(chain) == swapped(@newest(swapped(chain, from, to)), from, to)
  }

  offsets = range_list(0, 1 << 32)
  Chains {
    links: offsets.map(at => @swapped_link(at, from, to)),
    heads: offsets.map(chain => swapped(@newest(swapped(chain, from, to)), from, to)),
    clock: @clock,
  }
}

pub spec fn Chains.swapped_link(self, at: Offset, from: Offset, to: Offset) -> Link {
  link = @link(swapped(at, from, to))
  Link {
    chain: swapped(link.chain, from, to),
    age: link.age,
    older: swapped(link.older, from, to),
    newer: swapped(link.newer, from, to),
  }
}

pub proof fn joining_is_valid(chains: Chains, at: Offset, chain: Offset) {
  require chains.is_valid(), not chains.has(at), at != nowhere, chain != nowhere
  claim chains.with_newest(at, chain).is_valid()
}

pub proof fn leaving_is_valid(chains: Chains, at: Offset) {
  require chains.is_valid(), chains.has(at)
  claim chains.without(at).is_valid()
}

pub proof fn swapping_is_valid(chains: Chains, from: Offset, to: Offset) {
  require chains.is_valid(), from != nowhere, to != nowhere
  claim chains.with_swap(from, to).is_valid()

  now = chains.with_swap(from, to)
  prove every chain: Offset { now.starts_well(chain) } by {
    prove chains.starts_well(swapped(chain, from, to))
  }

  prove every at: Offset {
    if now.has(at) { now.links_well(at) }
  } by {
    prove chains.links_well(swapped(at, from, to))
  }

  prove every first: Offset {
    every second: Offset { now.skips_neither(first, second) }
  } by {
    prove chains.skips_neither(swapped(first, from, to), swapped(second, from, to))
  }
}
