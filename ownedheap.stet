// A hierarchical allocator. Every block has a parent, whole branches are freed or handed over
// together, and any branch can carry a byte limit. A branch is a block and everything under it.

pub module
